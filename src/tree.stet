// The tree itself. Only this module can change one, so the rules about its shape are all here.
import ./grid { Cell, Heading, Point, Pull, along, cells_in, is_in_picture, point_of }
import ./kites { Flight, Kite }

part tree/shape, tree/growth

// The number that the player knows a branch by.
pub type Number = Int

pub const trunk: Number = 1

// A branch is a twig, with leaves and bark rough enough to snag a kite, for this many years.
pub const twig_years = 4

// Wood can be bent by a tie for this many years.
pub const supple_years = 10

const buds_woken_by_a_cut = 2

// A place on a branch, counted in steps from its foot.
pub data Joint { branch: Number, step: Int }

// A kite that hangs on a branch. `at` counts the branch's cells from its foot.
pub data Snag { kite: Kite, at: Int }

// A straight piece of wood that grew in one summer. Its position isn't stored, but follows from the
// wood that it grows on.
pub data Branch {
  base: Joint?,  // Only the trunk has none.
  heading: Heading,
  length: Int,  // in steps
  born: Int,    // the tree's age when it grew
  snag: Snag? = none,
}

pub data Bud { joint: Joint, is_awake: Bool = false }

pub type Tree {
  pub readonly branches: Map<Number, Branch>,
  pub readonly buds: List<Bud>,
  pub readonly age: Size,  // in summers
}
  claim @branches.get(trunk) is some(branch) and branch.base is none
  claim every _, branch in @branches { branch.length >= 1 and 0 <= branch.born <= @age }

  // No branch floats. Each but the trunk grows from a joint of older wood that's still there.
  claim every number, branch in @branches {
    match branch.base {
      none => number == trunk
      some(base) => has_joint(@branches, base) and @branches[base.branch].born < branch.born
    }
  }

  // No bud floats either, and each branch has one at its lowest joint.
  claim every bud in @buds { has_joint(@branches, bud.joint) }
  claim every number, _ in @branches { has_bud(@buds, Joint { branch: number, step: 1 }) }

spec fn has_joint(branches: Map<Number, Branch>, joint: Joint) -> Bool {
  branches.get(joint.branch) is some(branch) and 1 <= joint.step <= branch.length
}

pub spec fn has_bud(buds: [Bud], joint: Joint) -> Bool {
  any bud in buds { bud.joint == joint }
}

// A trunk with two side shoots, and a bud at every joint.
pub fn Tree.sapling() -> Tree {
  fork = Joint { branch: trunk, step: 3 }
  branches = Map.of_pairs([
    (trunk, Branch { base: none, heading: :upright, length: 3, born: 0 }),
    (2, Branch { base: fork, heading: :steep_left, length: 2, born: 1 }),
    (3, Branch { base: fork, heading: :steep_right, length: 3, born: 1 }),
  ])

  Tree { branches, buds: buds_along(trunk, 3) + buds_along(2, 2) + buds_along(3, 3), age: 1 }
}

pub fn Tree.age_of(self, branch: Branch) -> Int { @age - branch.born }

pub fn Tree.is_twig(self, branch: Branch) -> Bool {
  branch.base is not none and @age_of(branch) < twig_years
}

pub fn Tree.is_supple(self, branch: Branch) -> Bool { @age_of(branch) < supple_years }

// Says that two trees have the same branches, apart from what hangs on them.
pub spec fn has_same_wood(one: Tree, other: Tree) -> Bool {
  every number: Number {
    match (one.branches.get(number), other.branches.get(number)) {
      (none, none) => true
      (some(a), some(b)) => a == Branch { ..b, snag: a.snag }
      else => false
    }
  }
}

pub proof fn kites_move_no_joint(one: Tree, other: Tree, joint: Joint) {
  require has_same_wood(one, other)
  claim place_of(one.branches, joint) == place_of(other.branches, joint)
  decreases one.branches.get(joint.branch)?.born else 0

  if one.branches.get(joint.branch)?.base is some(base) { kites_move_no_joint(one, other, base) }
}

// All of the tree's wood, in steps.
pub fn Tree.wood(self) -> Int { @branches.values().sum(branch => branch.length) }

pub spec fn total_length(branches: Map<Number, Branch>) -> Int {
  branches.values().sum(branch => branch.length)
}

pub type Refusal =
  | no_such_branch
  | is_trunk
  | too_stiff
  | wont_bend
  | out_of_sky
  | too_short
  | end_bears_branch(Number)

// Returns the joint that a branch grows from, if it's one that the player may work on.
fn Tree.base_of(self, number: Number) -> Joint {
  claim fails == (number == trunk or not @branches.has(number))
  claim if succeeds { @branches[number].base == result }

  branch = @branches.get(number) else fail Refusal.no_such_branch
  branch.base else fail Refusal.is_trunk
}

// What came down with a limb.
pub data Fallen { branches: List<Number>, kites: List<Kite> }

// Says that `fallen` names the limb that started at `root`, and the kites that hung on it.
pub spec fn is_limb(fallen: Fallen, tree: Tree, root: Number) -> Bool {
  (every number: Number {
    fallen.branches.has(number) == grows_from(tree, number, root)
  }) and fallen.kites == fallen.branches.filter_map(number => tree.branches.get(number)?.snag?.kite)
}

pub data Cut { fallen: Fallen, woken: List<Joint> }

// Says that the buds on a limb went with it, and that no others came or went.
pub spec fn keeps_other_buds(after: Tree, before: Tree, root: Number) -> Bool {
  every joint: Joint {
    has_bud(after.buds, joint)
      == (has_bud(before.buds, joint) and not grows_from(before, joint.branch, root))
  }
}

// Says that a bud below the wound is awake, and that unless they all were already, it's one of
// `woken`. Those were asleep below the wound, and no other bud has woken or fallen asleep.
pub spec fn has_woken(after: Tree, before: Tree, wound: Joint, woken: [Joint]) -> Bool {
  had_sleeper = any bud in before.buds {
    not bud.is_awake and is_below(after.branches, bud.joint, wound)
  }

  (any bud in after.buds { bud.is_awake and is_below(after.branches, bud.joint, wound) })
    and (if had_sleeper { not woken.is_empty() })
    and are_nearest_two(after, wound, woken)
    and (every joint in woken {
      is_below(after.branches, joint, wound)
        and before.buds.has(Bud { joint, is_awake: false })
        and after.buds.has(Bud { joint, is_awake: true })
    })
    and every bud in after.buds {
      if woken.has(bud.joint) { bud.is_awake } else { before.buds.has(bud) }
    }
}

// Says that a cut woke at most two buds, and left one asleep below the wound only if it woke two
// nearer ones.
spec fn are_nearest_two(after: Tree, wound: Joint, woken: [Joint]) -> Bool {
  woken.size <= 2 and every bud in after.buds {
    if not bud.is_awake and is_below(after.branches, bud.joint, wound) {
      woken.size == 2
        and is_lower(after.branches, woken[1], woken[0])
        and is_lower(after.branches, bud.joint, woken[1])
    }
  }
}

pub fn Tree.cut(edit self, number: Number) -> Cut {
  claim fails == (number == trunk or not (old @branches).has(number))
  claim if fails { identical(self, old self) } else { is_without_limb(self, old self, number) }
  claim if succeeds { is_limb(result.fallen, old self, number) }

  claim if succeeds { keeps_other_buds(self, old self, number) }
  claim if succeeds and (old @branches)[number].base is some(wound) {
    has_woken(self, old self, wound, result.woken)
  }

  wound = @base_of(number)
  fallen = @remove_limb(number)
  prove every bud in old @buds {
    if is_below(@branches, bud.joint, wound) { @buds.has(bud) }
  }

  woken = @wake_below(wound)
  Cut { fallen, woken }
}

// The kite that came down with a branch's last step, if any, and the buds that woke.
pub data Snip { kite: Kite?, woken: List<Joint> }

// Any branch but the trunk can be snipped, if it has a step to spare and none grows from its last.
pub spec fn can_snip(tree: Tree, number: Number) -> Bool {
  tree.branches.get(number) is some(branch)
    and number != trunk
    and branch.length >= 2
    and every _, other in tree.branches {
      other.base != Joint { branch: number, step: branch.length }
    }
}

pub spec fn grows_from_last_step(tree: Tree, other: Number, number: Number) -> Bool {
  tree.branches.get(number) is some(branch)
    and tree.branches.get(other)?.base == Joint { branch: number, step: branch.length }
}

// Says that `after` is `before` without one branch's last step, and any bud or kite on that step.
// The other branches are just as they were, there are no new ones, and no time has passed.
pub spec fn is_snipped(after: Tree, before: Tree, number: Number) -> Bool {
  whole = before.branches.get(number) else return false
  rest = after.branches.get(number) else return false
  keeps_kite = whole.snag is some(snag) and snag.at < cells_in(whole.heading, whole.length - 1)
  after.age == before.age
    and rest == Branch { ..whole, length: rest.length, snag: rest.snag }
    and rest.length == whole.length - 1
    and rest.snag == (if keeps_kite { whole.snag } else { none })
    and (every other: Number {
      other == number or after.branches.get(other) == before.branches.get(other)
    })
    and every joint: Joint {
      has_bud(after.buds, joint)
        == (has_bud(before.buds, joint) and joint != Joint { branch: number, step: whole.length })
    }
}

// Says that `snip` names the kite that the branch lost, and the buds that woke from its new end
// down.
pub spec fn is_outcome(snip: Snip, after: Tree, before: Tree, number: Number) -> Bool {
  after.branches.get(number) is some(rest)
    and snip.kite
      == (if rest.snag is none { before.branches.get(number)?.snag?.kite } else { none })
    and has_woken(after, before, Joint { branch: number, step: rest.length }, snip.woken)
}

proof fn snip_moves_no_joint(after: Tree, before: Tree, number: Number, joint: Joint) {
  require is_snipped(after, before, number)
  claim place_of(after.branches, joint) == place_of(before.branches, joint)
  decreases before.branches.get(joint.branch)?.born else 0

  if before.branches.get(joint.branch)?.base is some(base) {
    snip_moves_no_joint(after, before, number, base)
  }
}

// Takes the last step off a branch, unless that would leave another branch floating.
pub fn Tree.snip(edit self, number: Number) -> Snip {
  claim succeeds == can_snip(old self, number)
  claim if fails { identical(self, old self) } else { is_snipped(self, old self, number) }
  claim if succeeds { is_outcome(result, self, old self, number) }
  claim if fails :end_bears_branch(other) { grows_from_last_step(old self, other, number) }

  // The tree loses just one step of wood, and none of the rest moves.
  claim if succeeds { total_length(@branches) == total_length(old @branches) - 1 }
  claim every joint: Joint { place_of(@branches, joint) == place_of(old @branches, joint) } by {
    if succeeds { snip_moves_no_joint(self, old self, number, joint) }
  }

  _ = @base_of(number)
  end = Joint { branch: number, step: @branches[number].length }
  if end.step == 1 { fail Refusal.too_short }
  in_the_way = @branches.keys().first_where(other => @branches[other].base == end)
  if in_the_way is some(other) { fail Refusal.end_bears_branch(other) }

  @branches[number].length -= 1
  @buds.retain(bud => bud.joint != end)
  kite = @drop_kite_past_end(number)
  wound = Joint { ..end, step: end.step - 1 }
  prove every bud: Bud {
    @buds.has(bud) == ((old @buds).has(bud) and bud.joint != end)
  }

  prove not is_below(@branches, end, wound)

  woken = @wake_below(wound)
  Snip { kite, woken }
}

fn Tree.drop_kite_past_end(edit self, number: Number) -> Kite? {
  snag = try @branches[number].snag
  if snag.at < @cells_of(number).size { return none }
  @branches[number].snag = none
  snag.kite
}

// The wind takes a limb just as a cut does, but its ragged break wakes no buds.
pub fn Tree.snap(edit self, number: Number) -> Fallen {
  require number != trunk
  claim is_without_limb(self, old self, number) and is_limb(result, old self, number)
  claim every bud: Bud {
    @buds.has(bud) == ((old @buds).has(bud) and not grows_from(old self, bud.joint.branch, number))
  }

  @remove_limb(number)
}

// Says that `after` is `before` without the limb that starts at `root`. The other branches are just
// as they were, with their kites, there are no new ones, and no time has passed.
pub spec fn is_without_limb(after: Tree, before: Tree, root: Number) -> Bool {
  after.age == before.age and every number: Number {
    after.branches.get(number)
      == if grows_from(before, number, root) { none } else { before.branches.get(number) }
  }
}

fn Tree.remove_limb(edit self, number: Number) -> Fallen {
  proved require number != trunk
  claim keeps_other_buds(self, old self, number)
  claim is_without_limb(self, old self, number) and is_limb(result, old self, number)
  claim every bud: Bud {
    @buds.has(bud) == ((old @buds).has(bud) and not grows_from(old self, bud.joint.branch, number))
  }

  limb = @limb(number)
  prove not grows_from(self, trunk, number)
  prove every other, branch in @branches {
    if branch.base is some(base) and limb.has(base.branch) { limb.has(other) }
  } by {
    unfold grows_from(self, other, number) 1
  }

  kites = limb.filter_map(other => @branches[other].snag?.kite)
  @branches.retain((other, _) => not limb.has(other))
  @buds.retain(bud => not limb.has(bud.joint.branch))
  prove every other: Number {
    @branches.get(other) == if limb.has(other) { none } else { (old @branches).get(other) }
  }

  prove every _, branch in @branches {
    if branch.base is some(base) {
      not limb.has(base.branch) and (old @branches).has(base.branch)
    }
  }

  Fallen { branches: limb, kites }
}

// Wakes the nearest sleeping buds between the wound and the ground.
fn Tree.wake_below(edit self, wound: Joint) -> List<Joint> {
  require @branches.has(wound.branch)
  claim identical(@branches, old @branches) and @age == old @age
  claim every joint: Joint { has_bud(@buds, joint) == has_bud(old @buds, joint) }
  claim if wound.step >= 1 { has_woken(self, old self, wound, result) }

  sleeping = @joints_below(wound).filter(joint => @buds.has(Bud { joint, is_awake: false }))
  woken = copy sleeping.first_items(buds_woken_by_a_cut)
  @buds = @buds.map(bud => Bud { ..bud, is_awake: bud.is_awake or woken.has(bud.joint) })

  // If no other bud is below the wound, the lowest one on its branch is.
  spec lowest = Joint { ..wound, step: 1 }
  prove has_bud(@buds, lowest) and if wound.step >= 1 { is_below(@branches, lowest, wound) }
  prove if woken.size > 0 { @buds.has(Bud { joint: woken[0], is_awake: true }) }
  woken
}

// Says that all of a branch is above the ground and inside the picture.
pub spec fn is_in_view(branches: Map<Number, Branch>, number: Number) -> Bool {
  branches.get(number) is some(branch) and every at in 0..cells_in(branch.heading, branch.length) {
    is_in_picture(along(place_of(branches, Joint { branch: number, step: 0 }), branch.heading, at))
  }
}

pub spec fn is_limb_in_view(tree: Tree, root: Number) -> Bool {
  every number: Number {
    if grows_from(tree, number, root) { is_in_view(tree.branches, number) }
  }
}

// Says that `after` is `before` with one branch pointing a new way, and nothing else changed.
pub spec fn is_bent(after: Tree, before: Tree, number: Number, heading: Heading) -> Bool {
  after.age == before.age
    and after.buds == before.buds
    and before.branches.get(number) is some(branch)
    and after.branches.get(number) == Branch { ..branch, heading }
    and every other: Number {
      other == number or after.branches.get(other) == before.branches.get(other)
    }
}

// Says that `after` is `before` with one branch a notch nearer the pull, and its limb still in
// view.
pub spec fn is_tied(after: Tree, before: Tree, number: Number, pull: Pull) -> Bool {
  before.branches.get(number)?.heading.pulled(pull) is some(heading)
    and is_bent(after, before, number, heading)
    and is_limb_in_view(after, number)
}

// Wood that's under ten years old can be tied, if it will bend that way and its limb has room.
pub spec fn can_tie(tree: Tree, number: Number, pull: Pull) -> Bool {
  tree.branches.get(number) is some(branch)
    and number != trunk
    and tree.age - branch.born < 10
    and branch.heading.pulled(pull) is some(heading)
    and is_limb_in_view(tree.bent(number, heading), number)
}

fn Tree.bent(self, number: Number, heading: Heading) -> Tree {
  require @branches.has(number)
  claim is_bent(result, self, number, heading)

  var bent = copy self
  bent.branches[number].heading = heading
  bent
}

fn Tree.is_limb_in_sky(self, root: Number) -> Bool {
  claim result == is_limb_in_view(self, root)

  @limb(root).all(number => @is_in_sky(number))
}

fn Tree.is_in_sky(self, number: Number) -> Bool {
  claim result == is_in_view(@branches, number)

  @cells_of(number).all(cell => cell.is_in_sky())
}

// Bends a branch by one notch. What grows from it is carried along, and keeps its own heading.
pub fn Tree.tie(edit self, number: Number, pull: Pull) {
  claim succeeds == can_tie(old self, number, pull)
  claim if fails { identical(self, old self) } else { is_tied(self, old self, number, pull) }

  _ = @base_of(number)
  if not @is_supple(@branches[number]) { fail Refusal.too_stiff }

  heading = @branches[number].heading.pulled(pull) else fail Refusal.wont_bend
  bent = @bent(number, heading)
  if not bent.is_limb_in_sky(number) { fail Refusal.out_of_sky }
  self = bent
}

// A twig holds one kite.
pub fn Tree.can_snag(self, branch: Branch) -> Bool { @is_twig(branch) and branch.snag is none }

// This spells out the rule's four years, so that a change to `twig_years` can't pass unnoticed.
pub spec fn is_free_twig(tree: Tree, number: Number) -> Bool {
  tree.branches.get(number) is some(branch)
    and number != trunk
    and tree.age - branch.born < 4
    and branch.snag is none
}

pub spec fn has_no_free_twig_at(tree: Tree, cell: Cell) -> Bool {
  every number: Number, at: Int {
    not (is_free_twig(tree, number) and is_cell_of(tree.branches, number, at, point_of(cell)))
  }
}

// Of two twigs in one cell, the older catches first, or the lower number if they're of one age.
pub spec fn catches_before(tree: Tree, one: Number, other: Number) -> Bool {
  tree.branches.get(one) is some(a)
    and tree.branches.get(other) is some(b)
    and (a.born < b.born or (a.born == b.born and one < other))
}

spec fn is_first_twig_at(tree: Tree, twig: Number, cell: Cell) -> Bool {
  every other: Number, at: Int {
    if is_free_twig(tree, other) and is_cell_of(tree.branches, other, at, point_of(cell)) {
      not catches_before(tree, other, twig)
    }
  }
}

// One of a branch's cells, counted from its foot.
data Spot { branch: Number, at: Int }

fn Tree.free_twig_at(self, cell: Cell) -> Spot? {
  claim if result is some(spot) {
    is_free_twig(self, spot.branch)
      and is_cell_of(@branches, spot.branch, spot.at, point_of(cell))
      and is_first_twig_at(self, spot.branch, cell)
  } else {
    has_no_free_twig_at(self, cell)
  }

  spots = @branches.filter_map((number, branch) => {
    if not @can_snag(branch) { return none }
    Spot { branch: number, at: try @cells_of(number).find(cell) }
  })

  spots.min_by(spot => (@branches[spot.branch].born, spot.branch))
}

// Hangs the kite on the first free twig in its path, and returns that twig's number.
pub fn Tree.fly(edit self, flight: Flight) -> Number? {
  // A kite is caught only on a free twig, at the first cell of its path that one fills. If several
  // fill it, the oldest catches.
  claim if result is some(twig) {
    is_free_twig(old self, twig)
      and @branches.get(twig)?.snag is some(snag)
      and snag.kite == flight.kite
      and @branches[twig] == Branch { ..(old @branches)[twig], snag }
      and any flown, cell in flight.path {
        is_cell_of(old @branches, twig, snag.at, point_of(cell))
          and is_first_twig_at(old self, twig, cell)
          and every earlier in flight.path[..flown] { has_no_free_twig_at(old self, earlier) }
      }
  }

  // It gets away only if its path meets no free twig.
  claim if result is none {
    every cell in flight.path { has_no_free_twig_at(old self, cell) }
  }

  claim @buds == old @buds and @age == old @age
  claim every other: Number {
    result == other or @branches.get(other) == (old @branches).get(other)
  }

  for flown, cell in flight.path {
    invariant every earlier in flight.path[..flown] { has_no_free_twig_at(old self, earlier) }

    spot = @free_twig_at(cell) else continue
    @branches[spot.branch].snag = Snag { kite: flight.kite, at: spot.at }
    return spot.branch
  }

  none
}

// Returns where a branch's kite hangs. A tie can change how many cells a branch fills, so the kite
// may have slid to the last of them.
pub fn Tree.kite_cell(self, number: Number, snag: Snag) -> Cell {
  cells = @cells_of(number)
  cells[min(snag.at, cells.size - 1)]
}

pub fn Tree.kites(self) -> List<Kite> { @branches.filter_map((_, branch) => branch.snag?.kite) }
