# The Kite Catching Tree

Prune one tree over sixty years to snag the kites that a town loses. It's a terminal game that
reads and prints whole lines, 80 columns wide.

    stet build
    tmp/main             # a new hill
    tmp/main --seed 7    # the same kites and winds as last time

Each winter shows the tree, its numbered branches, your collection, and a forecast of the year. You
may make three cuts and two ties, and the forecast follows each one. It tells which branches will
sprout, why a woken bud stays shut, and what next spring would catch. One bud opens for each 28 sugar,
so a bud can have `too little sugar` while some goes unspent. You're then told what another would need.

| Command | What it does |
|-|-|
| `cut 2` | removes branch 2 and all that's on it, and wakes buds farther down |
| `snip 3` | takes the last step off branch 3, and wakes buds from its new end down |
| `tie 3 down` | bends branch 3 by a notch: `left`, `right`, `up` or `down` |
| `undo` | takes back this winter's last move |
| `next`, `next 5` | lets one year pass, or five |
| `buds 2` | lists branch 2's buds, with what each will grow this summer or why it stays shut |
| `ahead` | shows next winter as it will be if you do nothing more |
| `map`, `look`, `kites` | shows the branches' numbers on the tree, the winter's page, or the collection |
| `help`, `quit` | gives the rules, or ends the game |

A command's first letter will do, as in `b 2`, or `n` for one year. But `next 5` and `quit` have to be
typed in full, since `undo` can't bring years back, and a game isn't saved.

A snip uses one of the three cuts, and can duck a heavy kite or wake a twig's own buds. It takes any
bud or kite on the last step, and leaves those nearer the foot. You can't snip the trunk, a branch of
one step, or a step that another branch grows from. In that last case, you're told which branch to cut.

In the picture, `*` is a twig that can catch a kite, `+` is a shoot that this summer will grow, too
late for this spring's kites, dots are the paths of those kites, and `<> >< vv [] &&` are kites that
you've caught.

A tie can lay one twig along another. Where free twigs share a cell, the oldest catches, or the lowest
number among those of one age. Each still holds its own kite, so what looks like one twig may catch two.

A kite scores when it's caught, and again at each festival, every tenth year, if it's still hanging.
But it shades the leaves, and the autumn wind pulls on it. A tree that's left alone scores about 450,
and one that's well planned can pass 1,200.

## What's proved
**Moves**
- A command that's typed as one letter never passes more than a year, and never quits.
- Once a command has been read, the cut, snip or tie that's made is the one that it names.
- A cut removes the named branch and everything that grows from it, with their buds and kites. Every
  other branch and kite stays as it was, and no other bud comes or goes.
- A snip takes the last step of the named branch, with any bud or kite on it, and no other wood.
  Nothing that's left moves, and no other bud or kite comes or goes.
- After a cut or a snip, a bud between the wound and the ground is awake. It wakes the nearest two
  there that were asleep, or all of them if there were fewer, and none elsewhere. A snip's wound is
  the branch's new end.
- A tie turns one branch one notch the way that it's pulled. What grows from it is carried along
  without turning, and all of it ends up above the ground and inside the picture. No branch, bud or
  kite comes or goes. The branch's own kite may slide along it.
- While the winter's three cuts last, any branch but the trunk can be cut. It can be snipped instead
  if it has more than one step and nothing grows from the last. While the winter's two ties last,
  any branch but the trunk can be tied if it's under ten years old, bends that way and has room.
  Every other cut, snip or tie is refused, and changes nothing.
- If a snip is refused because of another branch, that branch does grow from its last step. That it's
  the only one there, and that its number is then printed, are only tested.
- Each cut or snip uses up one of the same three cuts, and each tie one of the two ties. `undo` puts
  back the game as it was before the move, but never reaches an earlier year.

**Years**
- A year is one spring, one summer and one autumn, and nothing else happens to the tree in it. The
  game is over after exactly sixty.
- A kite is caught only on a free twig, at the first cell of its path that one fills, and gets away
  only if it meets none. This includes working out which cells each branch fills. Where free twigs
  share that cell, the oldest catches, or the lowest number among those of one age.
- Each shoot comes from a bud that the tree had that winter, and is 2 to 4 steps long. The new wood
  costs no more than that summer's sugar. No bud appears on old wood, or stays awake past the summer.
  Working out the sugar from light, and sharing it among the shoots, are only tested.
- The wind snaps only a branch that can't hold its kites, the youngest first, until all that are left
  can hold theirs. The trunk always holds. The wind takes just those limbs, and wakes no buds.
- The kites and the wind depend only on the seed and the year, and a festival's wind is a breeze.
  Which kites fly, their paths, and how often each wind blows are only tested.
- A year adds to the score the points of the kites that it caught, and in every tenth year, those of
  all the kites that hang on the tree that spring.
- Every branch but the trunk grows from a joint of older wood that's still on the tree.

**Looking**
- `buds`, `ahead`, `look`, `map`, `kites` and `help` change nothing: not the tree, the weather, the
  allowance, or what `undo` takes back. `buds` is refused only for a branch that isn't there, and the
  others never are.

**Why a bud stays shut**
- The summer gives a bud a reason for staying shut just when no shoot grows from it.
- If the reason is `too far from the roots`, `too deeply asleep`, `too shaded` or `held back`, it's the
  first of those that's true. A bud is held back only if it's below the unspent end bud of a twig.
  Working out the sap's reach, the light, the bud's sleep, and which twig holds it back and how hard,
  is only tested.
- The reason is `too little sugar` or `hemmed in` only if the bud stirs and the sap reaches it. With
  `too little sugar`, the summer opens one bud for each 28 sugar, and none is weaker than this one.
  That a bud that's `hemmed in` had its turn and found no room is only tested.

The proofs stop at the game's state. They don't cover reading a line, beyond the rule on one letter,
or anything that's printed, so it's only tested that `buds` and the forecast show the summer's own
reasons and light. Nor do they cover where on its branch a caught kite is drawn and casts its shade.
They take as given the tables of headings, of kites' points and drag, and of the winds' force. They're
about calls that return, so it isn't proved that the game can't crash or hang. Indexes and arithmetic
are checked as it runs.

## What's only tested
Besides those named above: reading commands, that `next` does nothing but pass years, the forecast
and `ahead`, the list of kites in the collection, and all that's printed.
Most of these tests play whole games with random cuts and ties, both with and without snips.
- The forecast and each year's story are compared with what then happens, and the score that's shown
  with the sum of the points in the stories.
- Each `+` is a cell that new wood then fills, and each such cell has one unless a kite hides it.
  Next spring's catch is what a second idle year then brings, and `ahead` prints what `next` then does.
- Each bud's fate, with its reason, matches a slow model. `help`'s advice on a bud that's held back,
  too deeply asleep or hemmed in covers the move that the tree allows, or what's in the way.
- The figures that follow `too little sugar` agree with the year that then comes.
- Kites snag just where the picture shows twigs, and each branch's number is on that branch in the
  map, or else named under it. Each kite's letter is on its own path.
- The sugar matches a slow model. Each shoot has its own bud, and grows into clear air in the picture.
- The numbers that are tuned for balance are pinned by the totals of eight games, in src/game.tests.
  Those have to be renewed if the game is retuned.

## The code
src/tree.stet holds the tree and the rules about its shape. light, summer, kites and storm are the
seasons, and game puts them in order. session answers each line, by way of commands, report and
picture, and only main does input and output.
