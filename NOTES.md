# Notes

## Rules that must always hold
1. A cut takes the branch that I named, with everything growing or hanging from it, and nothing else.
   A snip takes one step from the branch that I named, and no other wood.
2. Every cut or snip wakes a bud farther down, between the wound and the ground, unless all of those
   are awake already.
3. Cuts and snips together never come to more than three in a winter.
4. A new shoot only comes from a bud that was already there.
5. A summer's growth never costs more sugar than the tree has.
6. No branch ever floats: each one grows from older wood that's still on the tree.
7. A kite is caught only where its path meets a twig. Where free twigs share a cell, the oldest one
   catches it, or the lowest number among those of one age.
8. Looking, or a move that's refused, changes nothing: not the tree, the weather, my allowance, or
   what `undo` takes back.
9. The shoots and catches that I'm shown are exactly those that come if I do nothing more.
10. The reason given for a shut bud is true.
11. The branch that a refused snip tells me to cut is the one that grows from its last step.
12. A command that's typed as one letter never passes more than a year, and never quits.
13. The game is over after sixty years.

## Other rules
These are the ones that neither SPEC.md nor README.md gives.

**Moves**
- Cuts and ties that aren't used don't carry over.
- A cut or a snip that finds every bud below it awake already wakes none, and says so.
- A snip is refused for the first of these that's true: no cuts are left, there's no such branch, it's
  the trunk, it has only one step, or another branch grows from its last step.
- A tie lasts, and may take its limb across other wood.
- A kite stays the same number of characters from its branch's foot, so a tie may slide it along, even
  onto the step that a snip then takes.

**Growth**
- Sugar comes from the roots, and from leaves on twigs and on the ends of limbs. All wood costs
  upkeep, at 1 sugar for every 2 steps. A shoot costs 10 a step, and sugar that isn't spent is lost.
- The roots lift sap one step farther every four years, which limits how far out shoots can grow.
- A shoot has a bud at each joint, and uses up the bud that it came from, except that a branch's
  lowest bud always leaves a spare.
- A growing tip is the bud at the end of a twig that nothing grows from. A twig with a side shoot
  holds no buds back, and nor does a stub whose end bud is spent. A bud that a snip leaves at the end
  is an end bud like any other. On a branch of one step it's also the lowest, so it leaves a spare.
- Buds sleep more deeply as they and the tree age, so an uncut tree stops growing. A tree with
  little wood left sprouts by itself.
- Buds take their turns strongest first, and each that opens claims all the room that it could use.
  That can leave a weaker bud `hemmed in`, even if the shoot then doesn't fill the room.
- A bud that stays shut gives the first of these reasons that's true. A woken one always stirs, so it
  can only give one of the last two or, if a snip woke it, the first.
  1. `too far from the roots`: sap can't reach even the shortest shoot.
  2. `too deeply asleep`: it wouldn't stir even in full light, with no tip holding it back.
  3. `too shaded`: it wouldn't stir in its own light, even with no tip holding it back.
  4. `held back by 7`: only tips stop it stirring. That's the twig that holds it hardest, or the
     lowest number on a tie.
  5. `too little sugar`: the summer has opened all the buds that it can pay for before this one's turn.
  6. `hemmed in`: its turn comes, and there's no room.
- The number of a branch that's gone is given to a later shoot.

**Kites and wind**
- Three kites fly each spring, higher as the years go by, and a dragon as well in a festival year.
- The trunk is never a twig, however young it is.
- A branch snaps if the drag of the kites that it carries, times the wind's force, is more than its
  strength, which is 12 + 2 × age + age² / 4. That's its age in autumn, a year more than the winter's
  list shows.
- Outside festival years, half of the autumns have a breeze (force 1), a third a gale (2) and a sixth
  a storm (3).
- A kite that's cut, snipped or blown off keeps its catch points and its place in the collection, but
  earns nothing at later festivals.

**The picture**
- A winter's picture shows each cell of this summer's shoots as `+`, even if autumn will snap them. A
  `+` covers a path's dot, but never wood, a twig or a kite. `map` and the closing picture have none.
- In the picture, a free twig or another kite can cover a kite. The list of branches shows them all.
- A kite's letter goes on a dot of its path, so one that snags as it enters the picture, or whose
  few dots are all covered, may have none.

**The forecast, `buds` and `ahead`**
- The forecast names the branches that sprout, in rising order, each once, and then each awake bud that
  stays shut, by branch and then bud. Except in year 60, it ends with next spring's catch, which
  supposes no more moves this winter or next, and leaves out festival points.
- `buds` numbers a bud by its step from the branch's foot, so spent buds leave gaps. The light that it
  shows is this summer's, under this spring's catches.
- If any bud that the forecast or `buds` shows has `too little sugar`, one line follows the last line
  on buds, indented as they are. It gives the least sugar that would pay for one more bud than this
  summer opens, and then this summer's sugar.
- `ahead` shows the picture, branch list and forecast that `next` would, except in year 60, which has
  no winter after it.

**Input**
- `n` with anything after it, and `q` alone, only say to type the command in full. `q` with anything
  after it isn't a command.
- A blank line does nothing, and the end of the input is the same as `quit`.
- The same seed and the same lines replay a game exactly.
