// The tree itself. Only this module can change one, so the rules about its shape are all here.
import ./grid { Cell, Heading, Point, Pull, along, cells_in, is_in_picture, point_of }
import ./kites { Flight, Kite }

part tree/shape, tree/growth, tree/cuts, tree/snips, tree/waking

// The number that the player knows a branch by.
pub type Number = Int

pub const trunk: Number = 1

// A branch is a twig, with leaves and bark rough enough to snag a kite, for this many years.
pub const twig_years = 4

// Wood can be bent by a tie for this many years.
pub const supple_years = 10

// A place on a branch, counted in steps from its foot.
pub data Joint { branch: Number, step: Int }

// A kite that hangs on a branch. `at` counts the branch's cells from its foot.
pub data Snag { kite: Kite, at: Int }

// A straight piece of wood that grew in one summer. Its position isn't stored, but follows from the
// wood that it grows on.
pub data Branch {
  base: Joint?,  // Only the trunk has none.
  heading: Heading,
  length: Int,  // in steps
  born: Int,    // the tree's age when it grew
  snag: Snag? = none,
}

pub data Bud { joint: Joint, is_awake: Bool = false }

pub type Tree {
  pub readonly branches: Map<Number, Branch>,
  pub readonly buds: List<Bud>,
  pub readonly age: Size,  // in summers
}
  claim @branches.get(trunk) is some(branch) and branch.base is none
  claim every _, branch in @branches { branch.length >= 1 and 0 <= branch.born <= @age }

  // No branch floats. Each but the trunk grows from a joint of older wood that's still there.
  claim every number, branch in @branches {
    match branch.base {
      none => number == trunk
      some(base) => has_joint(@branches, base) and @branches[base.branch].born < branch.born
    }
  }

  // No bud floats either, and each branch has one at its lowest joint.
  claim every bud in @buds { has_joint(@branches, bud.joint) }
  claim every number, _ in @branches { has_bud(@buds, Joint { branch: number, step: 1 }) }

spec fn has_joint(branches: Map<Number, Branch>, joint: Joint) -> Bool {
  branches.get(joint.branch) is some(branch) and 1 <= joint.step <= branch.length
}

pub spec fn has_bud(buds: [Bud], joint: Joint) -> Bool {
  any bud in buds { bud.joint == joint }
}

// A trunk with two side shoots, and a bud at every joint.
pub fn Tree.sapling() -> Tree {
  fork = Joint { branch: trunk, step: 3 }
  branches = Map.of_pairs([
    (trunk, Branch { base: none, heading: :upright, length: 3, born: 0 }),
    (2, Branch { base: fork, heading: :steep_left, length: 2, born: 1 }),
    (3, Branch { base: fork, heading: :steep_right, length: 3, born: 1 }),
  ])

  Tree { branches, buds: buds_along(trunk, 3) + buds_along(2, 2) + buds_along(3, 3), age: 1 }
}

pub fn Tree.age_of(self, branch: Branch) -> Int { @age - branch.born }

pub fn Tree.is_twig(self, branch: Branch) -> Bool {
  branch.base is not none and @age_of(branch) < twig_years
}

pub fn Tree.is_supple(self, branch: Branch) -> Bool { @age_of(branch) < supple_years }

// Says that two trees have the same branches, apart from what hangs on them.
pub spec fn has_same_wood(one: Tree, other: Tree) -> Bool {
  every number: Number {
    match (one.branches.get(number), other.branches.get(number)) {
      (none, none) => true
      (some(a), some(b)) => a == Branch { ..b, snag: a.snag }
      else => false
    }
  }
}

pub proof fn kites_move_no_joint(one: Tree, other: Tree, joint: Joint) {
  require has_same_wood(one, other)
  claim place_of(one.branches, joint) == place_of(other.branches, joint)
  decreases one.branches.get(joint.branch)?.born else 0

  if one.branches.get(joint.branch)?.base is some(base) { kites_move_no_joint(one, other, base) }
}

// All of the tree's wood, in steps.
pub fn Tree.wood(self) -> Int { @branches.values().sum(branch => branch.length) }

pub spec fn total_length(branches: Map<Number, Branch>) -> Int {
  branches.values().sum(branch => branch.length)
}

pub type Refusal =
  | no_such_branch
  | is_trunk
  | too_stiff
  | wont_bend
  | out_of_sky
  | too_short
  | end_bears_branch(Number)

// Returns the joint that a branch grows from, if it's one that the player may work on.
fn Tree.base_of(self, number: Number) -> Joint {
  claim fails == (number == trunk or not @branches.has(number))
  claim if succeeds { @branches[number].base == result }

  branch = @branches.get(number) else fail Refusal.no_such_branch
  branch.base else fail Refusal.is_trunk
}

// Says that all of a branch is above the ground and inside the picture.
pub spec fn is_in_view(branches: Map<Number, Branch>, number: Number) -> Bool {
  branches.get(number) is some(branch) and every at in 0..cells_in(branch.heading, branch.length) {
    is_in_picture(along(place_of(branches, Joint { branch: number, step: 0 }), branch.heading, at))
  }
}

pub spec fn is_limb_in_view(tree: Tree, root: Number) -> Bool {
  every number: Number {
    if grows_from(tree, number, root) { is_in_view(tree.branches, number) }
  }
}

// Says that `after` is `before` with one branch pointing a new way, and nothing else changed.
pub spec fn is_bent(after: Tree, before: Tree, number: Number, heading: Heading) -> Bool {
  after.age == before.age
    and after.buds == before.buds
    and before.branches.get(number) is some(branch)
    and after.branches.get(number) == Branch { ..branch, heading }
    and every other: Number {
      other == number or after.branches.get(other) == before.branches.get(other)
    }
}

// Says that `after` is `before` with one branch a notch nearer the pull, and its limb still in
// view.
pub spec fn is_tied(after: Tree, before: Tree, number: Number, pull: Pull) -> Bool {
  before.branches.get(number)?.heading.pulled(pull) is some(heading)
    and is_bent(after, before, number, heading)
    and is_limb_in_view(after, number)
}

// Wood that's under ten years old can be tied, if it will bend that way and its limb has room.
pub spec fn can_tie(tree: Tree, number: Number, pull: Pull) -> Bool {
  tree.branches.get(number) is some(branch)
    and number != trunk
    and tree.age - branch.born < 10
    and branch.heading.pulled(pull) is some(heading)
    and is_limb_in_view(tree.bent(number, heading), number)
}

fn Tree.bent(self, number: Number, heading: Heading) -> Tree {
  require @branches.has(number)
  claim is_bent(result, self, number, heading)

  var bent = copy self
  bent.branches[number].heading = heading
  bent
}

fn Tree.is_limb_in_sky(self, root: Number) -> Bool {
  claim result == is_limb_in_view(self, root)

  @limb(root).all(number => @is_in_sky(number))
}

fn Tree.is_in_sky(self, number: Number) -> Bool {
  claim result == is_in_view(@branches, number)

  @cells_of(number).all(cell => cell.is_in_sky())
}

// Bends a branch by one notch. What grows from it is carried along, and keeps its own heading.
pub fn Tree.tie(edit self, number: Number, pull: Pull) {
  claim succeeds == can_tie(old self, number, pull)
  claim if fails { identical(self, old self) } else { is_tied(self, old self, number, pull) }

  _ = @base_of(number)
  if not @is_supple(@branches[number]) { fail Refusal.too_stiff }

  heading = @branches[number].heading.pulled(pull) else fail Refusal.wont_bend
  bent = @bent(number, heading)
  if not bent.is_limb_in_sky(number) { fail Refusal.out_of_sky }
  self = bent
}

// A twig holds one kite.
pub fn Tree.can_snag(self, branch: Branch) -> Bool { @is_twig(branch) and branch.snag is none }

// This spells out the rule's four years, so that a change to `twig_years` can't pass unnoticed.
pub spec fn is_free_twig(tree: Tree, number: Number) -> Bool {
  tree.branches.get(number) is some(branch)
    and number != trunk
    and tree.age - branch.born < 4
    and branch.snag is none
}

pub spec fn has_no_free_twig_at(tree: Tree, cell: Cell) -> Bool {
  every number: Number, at: Int {
    not (is_free_twig(tree, number) and is_cell_of(tree.branches, number, at, point_of(cell)))
  }
}

// Of two twigs in one cell, the older catches first, or the lower number if they're of one age.
pub spec fn catches_before(tree: Tree, one: Number, other: Number) -> Bool {
  tree.branches.get(one) is some(a)
    and tree.branches.get(other) is some(b)
    and (a.born < b.born or (a.born == b.born and one < other))
}

spec fn is_first_twig_at(tree: Tree, twig: Number, cell: Cell) -> Bool {
  every other: Number, at: Int {
    if is_free_twig(tree, other) and is_cell_of(tree.branches, other, at, point_of(cell)) {
      not catches_before(tree, other, twig)
    }
  }
}

// One of a branch's cells, counted from its foot.
data Spot { branch: Number, at: Int }

fn Tree.free_twig_at(self, cell: Cell) -> Spot? {
  claim if result is some(spot) {
    is_free_twig(self, spot.branch)
      and is_cell_of(@branches, spot.branch, spot.at, point_of(cell))
      and is_first_twig_at(self, spot.branch, cell)
  } else {
    has_no_free_twig_at(self, cell)
  }

  spots = @branches.filter_map((number, branch) => {
    if not @can_snag(branch) { return none }
    Spot { branch: number, at: try @cells_of(number).find(cell) }
  })

  spots.min_by(spot => (@branches[spot.branch].born, spot.branch))
}

// Hangs the kite on the first free twig in its path, and returns that twig's number.
pub fn Tree.fly(edit self, flight: Flight) -> Number? {
  // A kite is caught only on a free twig, at the first cell of its path that one fills. If several
  // fill it, the oldest catches.
  claim if result is some(twig) {
    is_free_twig(old self, twig)
      and @branches.get(twig)?.snag is some(snag)
      and snag.kite == flight.kite
      and @branches[twig] == Branch { ..(old @branches)[twig], snag }
      and any flown, cell in flight.path {
        is_cell_of(old @branches, twig, snag.at, point_of(cell))
          and is_first_twig_at(old self, twig, cell)
          and every earlier in flight.path[..flown] { has_no_free_twig_at(old self, earlier) }
      }
  }

  // It gets away only if its path meets no free twig.
  claim if result is none {
    every cell in flight.path { has_no_free_twig_at(old self, cell) }
  }

  claim @buds == old @buds and @age == old @age
  claim every other: Number {
    result == other or @branches.get(other) == (old @branches).get(other)
  }

  for flown, cell in flight.path {
    invariant every earlier in flight.path[..flown] { has_no_free_twig_at(old self, earlier) }

    spot = @free_twig_at(cell) else continue
    @branches[spot.branch].snag = Snag { kite: flight.kite, at: spot.at }
    return spot.branch
  }

  none
}

// Returns where a branch's kite hangs. A tie can change how many cells a branch fills, so the kite
// may have slid to the last of them.
pub fn Tree.kite_cell(self, number: Number, snag: Snag) -> Cell {
  cells = @cells_of(number)
  cells[min(snag.at, cells.size - 1)]
}

pub fn Tree.kites(self) -> List<Kite> { @branches.filter_map((_, branch) => branch.snag?.kite) }
