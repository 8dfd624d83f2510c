# Notes

## Open questions
None.

## Rules that must always hold
1. A cut takes the branch that I named, with everything growing or hanging from it, and nothing else.
2. Every cut wakes a bud farther down, between the wound and the ground, unless all of those are
   awake already.
3. A new shoot only comes from a bud that was already there.
4. A summer's growth never costs more sugar than the tree has.
5. A kite is caught only where its path meets a twig.
6. No branch ever floats: each one grows from older wood that's still on the tree.
7. A move that's refused costs me nothing, and the game is over after sixty years.
8. The shoots and catches that I'm shown are exactly those that come if I do nothing more.
9. The reason given for a shut bud is true.
10. Looking changes nothing: not the tree, the weather, my allowance, or what `undo` takes back.
11. A snip takes one step from the branch that I named, and no other wood.
12. Cuts and snips together never come to more than three in a winter.
13. A command that's typed as one letter never passes more than a year, and never quits.
14. The branch that a refused snip tells me to cut is the one that grows from its last step.
15. Where free twigs share a cell, the oldest one catches the kite, or the lowest number among those
    of one age.

## Other rules
- A year runs winter (the player's moves), spring (kites, then any festival), summer, autumn (wind).
- Cuts and ties that aren't used don't carry over. The trunk can't be cut, snipped, tied or snapped,
  and is never a twig.
- A branch is a twig for 4 years, and holds one kite. A kite passes old wood and twigs that are taken.
- A branch can be tied for 10 years. A tie lasts, and carries what grows from the branch without
  turning it. It may cross other wood, but can't push any into the ground or out of the picture.
- A kite stays the same number of characters from its branch's foot, so a tie may slide it along.
- A cut wakes the two nearest sleeping buds below it, for one summer. A break in the wind wakes none.
  A cut is allowed when every bud below is awake already, and then wakes none and says so.
- A snip takes a branch's last step, at any age, with any bud or kite on that step, even a kite that a
  tie slid there. It uses a cut, and wakes buds as one does, starting with any at the new end.
- A snip is refused for the first of these that's true: no cuts are left, there's no such branch, it's
  the trunk, it has only one step, or another branch grows from its last step.
- A shoot has a bud at each joint, and uses up the bud that it came from, except that a branch's
  lowest bud always leaves a spare.
- A growing tip is the bud at the end of a twig that nothing grows from. A twig with a side shoot
  holds no buds back, and nor does a stub whose end bud is spent. A bud that a snip leaves at the end
  is an end bud like any other. On a branch of one step it's also the lowest, so it leaves a spare.
- A shoot is 2 to 4 steps long, at 10 sugar a step, and one bud opens for each 28 sugar. Even a woken
  bud stays shut if it's hemmed in, or if stronger buds take the sugar.
- Buds take their turns strongest first, and each that opens claims all the room that it could use.
  That can leave a weaker bud `hemmed in`, even if the shoot then doesn't fill the room.
- A bud that stays shut gives the first of these reasons that's true. A woken one always stirs, so it
  can only give one of the last two or, if a snip woke it, the first.
  1. `too far from the roots`: sap can't reach even the shortest shoot.
  2. `too deeply asleep`: it wouldn't stir even in full light, with no tip holding it back.
  3. `too shaded`: it wouldn't stir in its own light, even with no tip holding it back.
  4. `held back by 7`: only tips stop it stirring. That's the twig that holds it hardest, or the
     lowest number on a tie.
  5. `too little sugar`: the summer has opened all the buds that it can pay for before this one's turn.
  6. `hemmed in`: its turn comes, and there's no room.
- Sugar comes from the roots, and from leaves on twigs and on the ends of limbs. All wood costs
  upkeep, at 1 sugar for every 2 steps, and sugar that isn't spent is lost.
- The roots lift sap one step farther every four years, which limits how far out shoots can grow.
- Buds sleep more deeply as they and the tree age, so an uncut tree stops growing. A tree with
  little wood left sprouts by itself.
- Three kites fly each spring, higher as the years go by, and a dragon as well in a festival year.
  The kites and the wind depend on the seed alone.
- A branch snaps if the drag of the kites that it carries, times the wind's force, is more than its
  strength, which is 12 + 2 × age + age² / 4. That's its age in autumn, a year more than the winter's
  list shows. The youngest goes first.
- Half of the autumns have a breeze (force 1), a third a gale (2) and a sixth a storm (3). A festival
  year's wind is always a breeze.
- A kite that's cut, snipped or blown off keeps its catch points and its place in the collection, but
  earns nothing at later festivals.
- A winter's picture shows each cell of this summer's shoots as `+`, even if autumn will snap them. A
  `+` covers a path's dot, but never wood, a twig or a kite. `map` and the closing picture have none.
- The forecast names the branches that sprout, in rising order, each once, and then each awake bud that
  stays shut, by branch and then bud. Except in year 60, it ends with next spring's catch, which
  supposes no more moves this winter or next, and leaves out festival points.
- `buds` numbers a bud by its step from the branch's foot, so spent buds leave gaps. The light that it
  shows is this summer's, under this spring's catches.
- If any bud that the forecast or `buds` shows has `too little sugar`, one line follows the last line
  on buds, indented as they are. It gives the least sugar that would pay for one more bud than this
  summer opens, and then this summer's sugar.
- `ahead` shows the picture, branch list and forecast that `next` would, except in year 60, which has
  no winter after it. Both `ahead` and `buds` are free, and work with no cuts or ties left.
- In the picture, a free twig or another kite can cover a kite. The list of branches shows them all.
- A kite's letter goes on a dot of its path, so one that snags as it enters the picture, or whose
  few dots are all covered, may have none.
- If `map` has no room to write a number in full on its branch, it says so under the picture.
- The number of a branch that's gone is given to a later shoot.
- `n` with anything after it, and `q` alone, only say to type the command in full. `q` with anything
  after it isn't a command.
- A blank line does nothing, and the end of the input is the same as `quit`.
- A game isn't saved. The same seed and the same lines replay it exactly.
