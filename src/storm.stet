// The autumn wind, which pulls on the kites and snaps the wood that can't hold them.
import random { Rng }
import ./tree { Branch, Bud, Fallen, Number, Tree, grows_from, trunk }

pub table Wind | force: Size {
  breeze       | 1
  gale         | 2
  storm        | 3
}

const climate: List<Wind> = [:breeze, :breeze, :breeze, :gale, :gale, :storm]

pub fn pick_wind(edit rng: Rng) -> Wind { climate[rng.below(climate.size)] }

spec fn drag_on(tree: Tree, root: Number) -> Int {
  tree.branches.keys()
    .filter(number => grows_from(tree, number, root))
    .sum(number => tree.branches.get(number)?.snag?.kite.kind.drag else 0)
}

// Says whether the wind pulls harder on a branch than it can bear.
pub spec fn is_overloaded(tree: Tree, number: Number, wind: Wind) -> Bool {
  branch = tree.branches.get(number) else return false
  age = tree.age - branch.born
  number != trunk and drag_on(tree, number) * wind.force > 12 + 2 * age + age * age / 4
}

pub spec fn withstands(tree: Tree, wind: Wind) -> Bool {
  every number, _ in tree.branches { not is_overloaded(tree, number, wind) }
}

// The drag of all the kites that a branch carries, on itself and on what grows from it.
pub fn load(tree: Tree, number: Number) -> Int {
  claim result == drag_on(tree, number)

  tree.limb(number).sum(other => tree.branches[other].snag?.kite.kind.drag else 0)
}

// Wood adds a ring every summer, and each ring is larger than the last.
pub fn strength(tree: Tree, branch: Branch) -> Int {
  age = tree.age_of(branch)
  12 + 2 * age + age * age / 4
}

// The trunk always holds.
fn gives_way(tree: Tree, number: Number, wind: Wind) -> Bool {
  claim result == is_overloaded(tree, number, wind)

  number != trunk and load(tree, number) * wind.force > strength(tree, tree.branches[number])
}

pub spec fn is_next_to_snap(tree: Tree, number: Number, wind: Wind) -> Bool {
  is_overloaded(tree, number, wind) and every other, branch in tree.branches {
    if is_overloaded(tree, other, wind) { branch.born <= tree.branches[number].born }
  }
}

// The youngest wood gives way first, which may save the limb that it grew on.
fn next_to_snap(tree: Tree, wind: Wind) -> Number? {
  claim if result is some(number) {
    is_next_to_snap(tree, number, wind)
  } else {
    withstands(tree, wind)
  }

  overloaded = tree.branches.keys().filter(number => gives_way(tree, number, wind))
  prove every number: Number { overloaded.has(number) == is_overloaded(tree, number, wind) }
  overloaded.max_by(number => tree.branches[number].born)
}

pub data Break { branch: Number, fallen: Fallen }

pub spec fn is_broken_off(breaks: [Break], number: Number) -> Bool {
  any broken in breaks { broken.fallen.branches.has(number) }
}

// Says that `after` is `before` without the branches that the breaks name, and without their buds.
pub spec fn is_without_breaks(after: Tree, before: Tree, breaks: [Break]) -> Bool {
  after.age == before.age
    and (every number: Number {
      after.branches.get(number)
        == if is_broken_off(breaks, number) { none } else { before.branches.get(number) }
    })
    and every bud: Bud {
      after.buds.has(bud) == (before.buds.has(bud) and not is_broken_off(breaks, bud.joint.branch))
    }
}

// Says that something broke only if something was overloaded, and that all that's left holds.
pub spec fn has_blown(after: Tree, before: Tree, wind: Wind, breaks: [Break]) -> Bool {
  is_without_breaks(after, before, breaks)
    and breaks.is_empty() == withstands(before, wind)
    and withstands(after, wind)
}

pub fn blow(edit tree: Tree, wind: Wind) -> List<Break> {
  claim before Tree.snap(standing, number) { is_next_to_snap(standing, number, wind) }
  claim has_blown(tree, old tree, wind, result)

  var breaks = List<Break>()
  while next_to_snap(tree, wind) is some(branch) {
    invariant if breaks.is_empty() {
      identical(tree, old tree)
    } else {
      not withstands(old tree, wind)
    }

    invariant is_without_breaks(tree, old tree, breaks)

    breaks.push(Break { branch, fallen: tree.snap(branch) })
  }

  breaks
}
