// The autumn wind, which pulls on the kites and snaps the wood that can't hold them.
import random { Rng }
import ./tree { Branch, Fallen, Number, Tree, trunk }

pub table Wind | force: Size {
  breeze       | 1
  gale         | 2
  storm        | 3
}

const climate: List<Wind> = [:breeze, :breeze, :breeze, :gale, :gale, :storm]

pub fn pick_wind(edit rng: Rng) -> Wind { climate[rng.below(climate.size)] }

// The drag of all the kites that a branch carries, on itself and on what grows from it.
pub fn load(tree: Tree, number: Number) -> Int {
  tree.limb(number).sum(other => tree.branches[other].snag?.kite.kind.drag else 0)
}

// Wood adds a ring every summer, and each ring is larger than the last.
pub fn strength(tree: Tree, branch: Branch) -> Int {
  age = tree.age_of(branch)
  12 + 2 * age + age * age / 4
}

// The youngest wood gives way first, which may save the limb that it grew on. The trunk always
// holds.
fn next_to_snap(tree: Tree, wind: Wind) -> Number? {
  overloaded = tree.branches.keys().filter(number => {
    number != trunk and load(tree, number) * wind.force > strength(tree, tree.branches[number])
  })

  overloaded.max_by(number => tree.branches[number].born)
}

pub data Break { branch: Number, fallen: Fallen }

pub fn blow(edit tree: Tree, wind: Wind) -> List<Break> {
  var breaks = List<Break>()
  while next_to_snap(tree, wind) is some(branch) {
    breaks.push(Break { branch, fallen: tree.snap(branch) })
  }

  breaks
}
