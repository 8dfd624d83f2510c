// The tree itself. Only this module can change one, so the rules about its shape are all here.
// This file says what a tree is, and its parts in tree/ have what can happen to one.
import ./grid { Cell, Heading, Point, Pull, along, cells_in, is_in_picture, point_of }
import ./kites { Flight, Kite }

part tree/shape, tree/growth, tree/cuts, tree/snips, tree/waking, tree/ties, tree/catches

// The number that the player knows a branch by.
pub type Number = Int

pub const trunk: Number = 1

// A branch is a twig, with leaves and bark rough enough to snag a kite, for this many years.
pub const twig_years = 4

// Wood can be bent by a tie for this many years.
pub const supple_years = 10

// A place on a branch, counted in steps from its foot.
pub data Joint { branch: Number, step: Int }

// A kite that hangs on a branch. `at` counts the branch's cells from its foot.
pub data Snag { kite: Kite, at: Int }

// A straight piece of wood that grew in one summer. Its position isn't stored, but follows from the
// wood that it grows on.
pub data Branch {
  base: Joint?,  // Only the trunk has none.
  heading: Heading,
  length: Int,  // in steps
  born: Int,    // the tree's age when it grew
  snag: Snag? = none,
}

pub data Bud { joint: Joint, is_awake: Bool = false }

pub type Tree {
  pub readonly branches: Map<Number, Branch>,
  pub readonly buds: List<Bud>,
  pub readonly age: Size,  // in summers
}
  claim @branches.get(trunk) is some(branch) and branch.base is none
  claim every _, branch in @branches { branch.length >= 1 and 0 <= branch.born <= @age }

  // No branch floats. Each but the trunk grows from a joint of older wood that's still there.
  claim every number, branch in @branches {
    match branch.base {
      none => number == trunk
      some(base) => has_joint(@branches, base) and @branches[base.branch].born < branch.born
    }
  }

  // No bud floats either, and each branch has one at its lowest joint.
  claim every bud in @buds { has_joint(@branches, bud.joint) }
  claim every number, _ in @branches { has_bud(@buds, Joint { branch: number, step: 1 }) }

spec fn has_joint(branches: Map<Number, Branch>, joint: Joint) -> Bool {
  branches.get(joint.branch) is some(branch) and 1 <= joint.step <= branch.length
}

pub spec fn has_bud(buds: [Bud], joint: Joint) -> Bool {
  any bud in buds { bud.joint == joint }
}

// A trunk with two side shoots, and a bud at every joint.
pub fn Tree.sapling() -> Tree {
  fork = Joint { branch: trunk, step: 3 }
  branches = Map.of_pairs([
    (trunk, Branch { base: none, heading: :upright, length: 3, born: 0 }),
    (2, Branch { base: fork, heading: :steep_left, length: 2, born: 1 }),
    (3, Branch { base: fork, heading: :steep_right, length: 3, born: 1 }),
  ])

  Tree { branches, buds: buds_along(trunk, 3) + buds_along(2, 2) + buds_along(3, 3), age: 1 }
}

pub fn Tree.age_of(self, branch: Branch) -> Int { @age - branch.born }

pub fn Tree.is_twig(self, branch: Branch) -> Bool {
  branch.base is not none and @age_of(branch) < twig_years
}

pub fn Tree.is_supple(self, branch: Branch) -> Bool { @age_of(branch) < supple_years }

// All of the tree's wood, in steps.
pub fn Tree.wood(self) -> Int { @branches.values().sum(branch => branch.length) }

pub spec fn total_length(branches: Map<Number, Branch>) -> Int {
  branches.values().sum(branch => branch.length)
}

// Why the tree won't take a cut, a snip or a tie.
pub type Refusal =
  | no_such_branch
  | is_trunk
  | too_stiff
  | wont_bend
  | out_of_picture
  | too_short
  | end_bears_branch(Number)

// Returns the joint that a branch grows from. It refuses the trunk, and a branch that isn't there.
fn Tree.base_of(self, number: Number) -> Joint {
  claim fails == (number == trunk or not @branches.has(number))
  claim if succeeds { @branches[number].base == result }

  branch = @branches.get(number) else fail Refusal.no_such_branch
  branch.base else fail Refusal.is_trunk
}

fn Tree.refuse_if_trunk_or_missing(self, number: Number) { _ = @base_of(number) }
