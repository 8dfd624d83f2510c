# Notes

## Open questions
- Must a cut wake a bud even when none below it is asleep? SPEC.md says that every cut wakes buds.
  Here, if the winter's earlier cuts woke them all, the cut is made, wakes none and says so. It could
  instead be refused, or make a new bud at the wound.
- Is a twig's end bud still a growing tip once the twig has a side shoot? Here it isn't, so it holds
  no buds back. It could instead do so until the twig is old.
- Should a kite keep its place on a branch that's tied? Here it stays the same number of characters
  from the branch's foot, so a tie from steep to slanting slides it from the tip to the middle, which
  moves its shade. It could instead stay at the same joint.
- Does a kite keep its points once it's cut down or blown off? SPEC.md doesn't say. Here it keeps
  them, and stays in the collection, but earns nothing at later festivals.
- Should a game be saved? SPEC.md doesn't ask for it, so it isn't. The same seed and the same lines
  replay a game exactly.

## Rules that must always hold
1. A cut takes the branch that I named, with everything growing or hanging from it, and nothing else.
2. Every cut wakes a bud farther down, between the wound and the ground, unless all of those are
   awake already.
3. A new shoot only comes from a bud that was already there.
4. A summer's growth never costs more sugar than the tree has.
5. A kite is caught only where its path meets a twig.
6. No branch ever floats: each one grows from older wood that's still on the tree.
7. A move that's refused costs me nothing, and the game is over after sixty years.

## Other rules
- A year runs winter (the player's moves), spring (kites, then any festival), summer, autumn (wind).
- Cuts and ties that aren't used don't carry over. The trunk can't be cut, tied or snapped, and is
  never a twig.
- A branch is a twig for 4 years, and holds one kite. A kite passes old wood and twigs that are taken.
- A branch can be tied for 10 years. A tie lasts, and carries what grows from the branch without
  turning it. It may cross other wood, but can't push any into the ground or out of the picture.
- A cut wakes the two nearest sleeping buds below it, for one summer. A break in the wind wakes none.
- A shoot has a bud at each joint, and uses up the bud that it came from, except that a branch's
  lowest bud always leaves a spare.
- A growing tip is the bud at the end of a twig that nothing grows from. A stub whose end bud is
  spent holds no buds back.
- A shoot is 2 to 4 steps long, at 10 sugar a step, and one bud opens for each 28 sugar. Even a woken
  bud stays shut if it's hemmed in, or if stronger buds take the sugar.
- Sugar comes from the roots, and from leaves on twigs and on the ends of limbs. All wood costs
  upkeep, at 1 sugar for every 2 steps, and sugar that isn't spent is lost.
- The roots lift sap one step farther every four years, which limits how far out shoots can grow.
- Buds sleep more deeply as they and the tree age, so an uncut tree stops growing. A tree with
  little wood left sprouts by itself.
- Three kites fly each spring, higher as the years go by, and a dragon as well in a festival year.
  The kites and the wind depend on the seed alone.
- A branch snaps if the drag of the kites that it carries, times the wind's force, is more than its
  strength, which is 12 + 2 × age + age² / 4. That's its age in autumn, a year more than the winter's
  list shows. The youngest goes first.
- Half of the autumns have a breeze (force 1), a third a gale (2) and a sixth a storm (3). A festival
  year's wind is always a breeze.
- In the picture, a free twig or another kite can cover a kite. The list of branches shows them all.
- A kite's letter goes on a dot of its path, so one that snags as it enters the picture may have none.
- If `map` has no room to write a number in full on its branch, it says so under the picture.
- The number of a branch that's gone is given to a later shoot.
- A blank line does nothing, and the end of the input is the same as `quit`.
