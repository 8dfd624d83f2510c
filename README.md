# The Kite Catching Tree

This is a game about pruning one tree for sixty years, so that it snags the kites that a town loses.
You play it in a terminal, where it reads and prints whole lines, 80 columns wide.

Only twigs catch kites. A branch is a twig for its first four years, and holds one kite. Every cut
wakes buds farther down, and those grow new twigs, so the aim is to keep young wood where the kites fly.

A kite scores when it's caught, and again at each festival, every tenth year, if it's still hanging.
But it shades the leaves, and the autumn wind pulls on it. A tree that's left alone scores about 450,
and one that's well planned can pass 1,200.

## How to play
Build the game and start it. A seed gives you the same kites and winds each time.

    stet build
    tmp/main             # a new hill
    tmp/main --seed 7    # the hill in the example below

You move in winter, when you may make three cuts and two ties. Then you let the year pass. In spring
the kites fly, and any festival follows. In summer the leaves make sugar, which the buds spend on new
shoots. In autumn the wind snaps any branch that can't hold its kites.

Each winter shows the tree, its numbered branches, your collection, and a forecast of the year. You
get a new forecast after each move, so you can try one and take it back.

| Command | What it does |
|-|-|
| `cut 2` | removes branch 2 and all that's on it, and wakes buds farther down |
| `snip 3` | takes the last step off branch 3, and wakes buds from its new end down |
| `tie 3 down` | bends branch 3 by a notch: `left`, `right`, `up` or `down` |
| `undo` | takes back this winter's last move |
| `next`, `next 5` | lets one year pass, or five |
| `buds 2` | lists branch 2's buds, with what each will grow this summer or why it stays shut |
| `ahead` | shows next winter as it will be if you do nothing more |
| `map`, `look`, `kites` | shows the branches' numbers on the tree, the winter's page, or the collection |
| `help`, `quit` | gives the rules, or ends the game |

A command's first letter will do, as in `b 2`, or `n` for one year. But `next 5` and `quit` have to be
typed in full, since `undo` can't bring years back, and a game isn't saved.

A snip uses one of the three cuts, and can duck a heavy kite or wake a twig's own buds. It takes any
bud or kite on the last step, and leaves those nearer the foot. You can't snip the trunk, a branch of
one step, or a step that another branch grows from. In that last case, you're told which branch to cut.

In the picture, `*` is a twig that can catch a kite, `+` is a shoot that this summer will grow, too
late for this spring's kites, dots are the paths of those kites, and `<> >< vv [] &&` are kites that
you've caught. The letter on a path is that kite's letter in the forecast.

The forecast tells which kites will snag, which branches will sprout, why a woken bud stays shut, what
the wind will do, and what next spring would catch. One bud opens for each 28 sugar, so a bud can have
`too little sugar` while some goes unspent. You're then told what another would need.

A tie can lay one twig along another. Where free twigs share a cell, the oldest catches, or the lowest
number among those of one age. Each still holds its own kite, so what looks like one twig may catch two.

## An example
Here you cut off the sapling's left twig. That wakes buds on the trunk, and one of them grows a new
twig, which catches a swallow the next spring. Type the lines that are marked with `>`, without the
mark. Each `...` stands for lines that are left out.

```
$ tmp/main --seed 7
THE KITE CATCHING TREE (seed 7)
...
You have 3 cuts and 2 ties left this winter.
> cut 2
...
 8                           .                           b .
                           .   ++         *            .
 6 c . . . .           . . . . . ++      *         . .
             . . . . c .         . ++. c*        .
 4                   .               ++|     . .
                   .                   |   .
 2               .                     | .
             a .                     b |
   .,.'.,,.".,..'.,..,".,.'.,,.'.,."._/|\_.,.'.,,.".,..'.,..,".,.'.,,.'.,.".
You cut branch 2. Buds wake on 1.
If you do nothing more:
  a: Kofi's silver swallow (5 points) gets away.
  b: Hugo's paper fish (4 points) gets away.
  c: Lotte's silver diamond (2 points) snags on twig 3.
  Summer's 50 sugar grows 1 shoot (+), on 1.
  Bud 3 on branch 1 is awake, but stays shut: too little sugar.
  One bud opens for each 28 sugar: another would need 56, and there's 50.
  Autumn's breeze does no harm.
  Next spring would catch 1 of 3 kites (5 points).
You have 2 cuts and 2 ties left this winter.
> next 2
Year 1: Caught Lotte's silver diamond on twig 3 (+2). 1 shoot grew on 40 of 50
  sugar.
Year 2: Caught Rosa's red swallow on twig 2 (+5). 2 shoots grew on 50 of 58
  sugar.
...
> quit
...
Final score: 7 points, with seed 7.
```

## What's proved
`stet prove` shows that these rules hold for every seed and any moves. The next two sections say
where the proofs stop.

**Moves**
- A command that's typed as one letter never passes more than a year, and never quits.
- Once a command has been read, the cut, snip or tie that's made is the one that it names.
- A cut removes the named branch and everything that grows from it, with their buds and kites. Every
  other branch and kite stays as it was, and no other bud comes or goes.
- A snip takes the last step of the named branch, with any bud or kite on it, and no other wood.
  Nothing that's left moves, and no other bud or kite comes or goes.
- After a cut or a snip, a bud between the wound and the ground is awake. It wakes the nearest two
  there that were asleep, or all of them if there were fewer, and none elsewhere. A snip's wound is
  the branch's new end.
- A tie turns one branch one notch the way that it's pulled. What grows from it is carried along
  without turning, and all of it ends up above the ground and inside the picture. No branch, bud or
  kite comes or goes. The branch's own kite may slide along it.
- While the winter's three cuts last, any branch but the trunk can be cut. It can be snipped instead
  if it has more than one step and nothing grows from the last. While the winter's two ties last,
  any branch but the trunk can be tied if it's under ten years old, bends that way and has room.
  Every other cut, snip or tie is refused, and changes nothing.
- If a snip is refused because of another branch, that branch does grow from its last step.
- Each cut or snip uses up one of the same three cuts, and each tie one of the two ties. `undo` puts
  back the game as it was before the move, but never reaches an earlier year.

**Years**
- A year is one spring, one summer and one autumn, and nothing else happens to the tree in it. The
  game is over after exactly sixty.
- A kite is caught only on a free twig, at the first cell of its path that one fills, and gets away
  only if it meets none. This includes working out which cells each branch fills. Where free twigs
  share that cell, the oldest catches, or the lowest number among those of one age.
- Each shoot comes from a bud that the tree had that winter, and is 2 to 4 steps long. The new wood
  costs no more than that summer's sugar. No bud appears on old wood, or stays awake past the summer.
- The wind snaps only a branch that can't hold its kites, the youngest first, until all that are left
  can hold theirs. The trunk always holds. The wind takes just those limbs, and wakes no buds.
- The kites and the wind depend only on the seed and the year, and a festival's wind is a breeze.
- A year adds to the score the points of the kites that it caught, and in every tenth year, those of
  all the kites that hang on the tree that spring.
- Every branch but the trunk grows from a joint of older wood that's still on the tree.

**Looking**
- `buds`, `ahead`, `look`, `map`, `kites` and `help` change nothing: not the tree, the weather, the
  allowance, or what `undo` takes back. `buds` is refused only for a branch that isn't there, and the
  others never are.

**Why a bud stays shut**
- The summer gives a bud a reason for staying shut just when no shoot grows from it.
- If the reason is `too far from the roots`, `too deeply asleep`, `too shaded` or `held back`, it's the
  first of those that's true. A bud is held back only if it's below the unspent end bud of a twig.
- The reason is `too little sugar` or `hemmed in` only if the bud stirs and the sap reaches it. With
  `too little sugar`, the summer opens one bud for each 28 sugar, and none is weaker than this one.

## What the proofs take as given
The proofs rely on the picture's size, and on the tables of headings, of kites' points and drag, and of
the winds' force. They're about calls that return, so it isn't proved that the game can't crash or
hang. Indexes and arithmetic are checked as it runs.

## What's only tested
The proofs stop at the game's state, and leave out some of the work that feeds it. `stet test --scripts`
checks the parts below. Many of its tests play whole games with random cuts and ties, both with and
without snips.

**Commands and moves**
- Reading a line is only tested, beyond the rule on one letter. So is the rule that `next` does
  nothing but pass years.
- When a branch is in a snip's way, it's only tested that no other is, and that its number is printed.

**Years**
- Which kites fly, their paths, and how often each wind blows are only tested.
- So is where on its branch a caught kite is drawn and casts its shade.
- So are working out the sugar from light, which matches a slow model, and sharing it among the shoots.
  Each shoot has its own bud, and grows into clear air in the picture.
- The numbers that are tuned for balance are pinned by the totals of eight games, in src/game.tests.
  Those have to be renewed if the game is retuned.

**Why a bud stays shut**
- Working out the sap's reach, the light, the bud's sleep, and which twig holds it back and how hard,
  is only tested. So is the rule that a bud that's `hemmed in` had its turn and found no room. Each
  bud's fate, with its reason, matches a slow model.

**All that's printed**

Nothing that's printed is proved, including the forecast, `ahead` and the list of kites in the
collection. The tests check these things, among others.
- The forecast and each year's story agree with what then happens, and the score that's shown is the
  sum of the points in the stories.
- `buds` and the forecast show the summer's own reasons and light. The figures that follow
  `too little sugar` agree with the year that then comes.
- Each `+` is a cell that new wood then fills, and each such cell has one unless a kite hides it.
  Next spring's catch is what a second idle year then brings, and `ahead` prints what `next` then does.
- Kites snag just where the picture shows twigs, and each branch's number is on that branch in the
  map, or else named under it. Each kite's letter is on its own path.
- `help`'s advice on a bud that's held back, too deeply asleep or hemmed in covers the move that the
  tree allows, or what's in the way.
- The example on this page runs as it's shown.

## The code
NOTES.md has the rules that must always hold, and the finer ones that this page leaves out. The code
is in src/, and this is a good order to read it in.

| Module | What it has |
|-|-|
| grid | the picture's cells, and the ways that a branch can point |
| tree | what a tree is, with parts in tree/ for its shape, growth, cuts, snips, waking buds, ties and catches |
| kites, light, summer, storm | the seasons |
| game | each winter's allowance, the order of a year, and the score |
| commands | reading a line |
| session | obeying a line, and `undo` |
| picture | the drawings |
| report | the words, with parts in report/ for moves, the forecast, buds and `help` |
| main | all of the input and output |

A file's tests are at its end, or in the .tests file of the same name, and tree.tests covers all of
the tree's parts. samples.tests has the trees and helpers that tests share. To type lines into a game,
a test calls `play`, from session.tests. test/run.sh plays the built program.
