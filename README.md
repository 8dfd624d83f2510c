# The Kite Catching Tree

Prune one tree over sixty years to snag the kites that a town loses. It's a terminal game that
reads and prints whole lines, 80 columns wide.

    stet build
    tmp/main             # a new hill
    tmp/main --seed 7    # the same kites and winds as last time

Each winter shows the tree, its numbered branches, your collection, and a forecast of the year. You
may make three cuts and two ties, and the forecast follows each one.

| Command | What it does |
|-|-|
| `cut 2` | removes branch 2 and all that's on it, and wakes buds farther down |
| `tie 3 down` | bends branch 3 by a notch: `left`, `right`, `up` or `down` |
| `undo` | takes back this winter's last move |
| `next`, `next 5` | lets one year pass, or five |
| `map`, `look`, `kites` | shows the branches' numbers on the tree, the winter's page, or the collection |
| `help`, `quit` | gives the rules, or ends the game |

In the picture, `*` is a twig that can catch a kite, dots are the paths of this spring's kites, and
`<> >< vv [] &&` are kites that you've caught. A kite scores when it's caught, and again at each
festival, every tenth year, if it's still hanging. But it shades the leaves, and the autumn wind
pulls on it. A tree that's left alone scores about 450, and one that's well planned can pass 1,200.

## What's proved
- A cut removes the named branch and everything that grows from it, with their buds and kites. Every
  other branch and kite stays as it was. A cut on the tree fails only for the trunk or a missing branch.
- After a cut, a bud between the wound and the ground is awake. If any there were asleep, the cut
  woke at least one.
- Each summer's shoots come from buds that the tree already had, and the new wood costs no more than
  that summer's sugar. Working out the sugar from light, and which buds get it, is only tested.
- A kite is caught only at a cell of its path that a young, empty branch fills, and gets away only if
  it meets no free twig. Working out which cells a branch fills is only tested.
- Every branch but the trunk grows from a joint of older wood that's still on the tree.
- A tie changes the heading of one branch, and no other branch, bud or kite.
- A cut or a tie that's refused changes nothing, one that's made uses up one of the winter's
  allowance, and a game never runs past sixty years.

## What's only tested
The kites' paths, the wind, the score, the forecast, undo, reading commands, and all that's printed.
Random games check that kites snag just where the picture shows twigs. It isn't proved that the game
can't crash: indexes and arithmetic are checked as it runs.

## The code
src/tree.stet holds the tree and the rules about its shape. light, summer, kites and storm are the
seasons, and game puts them in order. session answers each line, by way of commands, report and
picture, and only main does input and output.
