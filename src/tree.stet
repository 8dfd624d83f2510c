// The tree itself. Only this module can change one, so the rules about its shape are all here.
import ./grid { Cell, Heading, Pull }
import ./kites { Flight, Kite }

// The number that the player knows a branch by.
pub type Number = Int

pub const trunk: Number = 1
const trunk_foot = Cell { x: 0, y: 1 }

// A branch is a twig, with leaves and bark rough enough to snag a kite, for this many years.
pub const twig_years = 4

// Wood can be bent by a tie for this many years.
pub const supple_years = 10

const buds_woken_by_a_cut = 2

// A place on a branch, counted in steps from its foot.
pub data Joint { branch: Number, step: Int }

// A kite that hangs on a branch. `at` counts the branch's cells from its foot.
pub data Snag { kite: Kite, at: Int }

// A straight piece of wood that grew in one summer. Its position isn't stored, but follows from the
// wood that it grows on.
pub data Branch {
  base: Joint?,  // Only the trunk has none.
  heading: Heading,
  length: Int,  // in steps
  born: Int,    // the tree's age when it grew
  snag: Snag? = none,
}

pub data Bud { joint: Joint, is_awake: Bool = false }

pub type Tree {
  pub readonly branches: Map<Number, Branch>,
  pub readonly buds: List<Bud>,
  pub readonly age: Int,  // in summers
}

// A trunk with two side shoots, and a bud at every joint.
pub fn Tree.sapling() -> Tree {
  fork = Joint { branch: trunk, step: 3 }
  branches = Map.of_pairs([
    (trunk, Branch { base: none, heading: :upright, length: 3, born: 0 }),
    (2, Branch { base: fork, heading: :steep_left, length: 2, born: 1 }),
    (3, Branch { base: fork, heading: :steep_right, length: 3, born: 1 }),
  ])

  var buds = List<Bud>()
  for number, branch in branches { buds.append(buds_along(number, branch.length)) }
  Tree { branches, buds, age: 1 }
}

fn buds_along(branch: Number, length: Int) -> List<Bud> {
  List.filled_by(length, at => Bud { joint: Joint { branch, step: at + 1 } })
}

pub fn Tree.age_of(self, branch: Branch) -> Int { @age - branch.born }

pub fn Tree.is_twig(self, branch: Branch) -> Bool {
  branch.base is not none and @age_of(branch) < twig_years
}

pub fn Tree.is_supple(self, branch: Branch) -> Bool { @age_of(branch) < supple_years }

// Returns the joint, and then each one that carries it, down to the trunk.
fn Tree.way_down(self, from: Joint) -> List<Joint> {
  var joints: List<Joint> = [from], joint = from
  while @branches[joint.branch].base is some(base) {
    joints.push(base)
    joint = base
  }

  joints
}

// Returns the joint, and then every joint between it and the ground.
pub fn Tree.joints_below(self, from: Joint) -> List<Joint> {
  @way_down(from).flat_map(top => {
    List.filled_by(top.step, down => Joint { ..top, step: top.step - down })
  })
}

pub fn Tree.cell_at(self, joint: Joint) -> Cell {
  var cell = trunk_foot
  for below in @way_down(joint) {
    cell = cell.moved(@branches[below.branch].heading, below.step)
  }

  cell
}

// Returns the cells that a branch fills, from its foot outward.
pub fn Tree.cells_of(self, number: Number) -> List<Cell> {
  branch = @branches[number]
  grid.line(@cell_at(Joint { branch: number, step: 0 }), branch.heading, branch.length)
}

// Says whether nothing grows from the branch.
pub fn Tree.is_end(self, number: Number) -> Bool {
  not @branches.any((_, branch) => branch.base is some(base) and base.branch == number)
}

// All of the tree's wood, in steps.
pub fn Tree.wood(self) -> Int { @branches.values().sum(branch => branch.length) }

pub data Shoot { from: Joint, heading: Heading, length: Int }

// Ends a summer: the shoots grow, the tree ages, and the buds that didn't sprout fall asleep.
pub fn Tree.grow(edit self, shoots: [Shoot]) {
  @age += 1
  for edit bud in @buds { bud.is_awake = false }
  for shoot in shoots { @sprout(shoot) }
}

fn Tree.sprout(edit self, shoot: Shoot) {
  // A shoot uses up its bud, but the lowest bud of a branch always leaves a spare. So however old
  // the wood is, a cut has a bud below it to wake.
  if shoot.from.step > 1 { @buds.retain(bud => bud.joint != shoot.from) }

  number = @unused_number()
  @branches[number] = Branch {
    base: shoot.from,
    heading: shoot.heading,
    length: shoot.length,
    born: @age,
  }

  @buds.append(buds_along(number, shoot.length))
}

// Numbers are used again, so that they stay short enough to fit in the picture.
fn Tree.unused_number(self) -> Number {
  var number = trunk + 1
  while @branches.has(number) { number += 1 }
  number
}

// Returns the branch and everything that grows from it.
pub fn Tree.limb(self, number: Number) -> List<Number> {
  @branches.keys().filter(other => {
    @way_down(Joint { branch: other, step: 0 }).any(joint => joint.branch == number)
  })
}

pub type Refusal = no_such_branch | is_trunk | too_stiff | wont_bend | out_of_sky

// Returns the joint that a branch grows from, if it's one that the player may work on.
fn Tree.base_of(self, number: Number) -> Joint {
  branch = @branches.get(number) else fail Refusal.no_such_branch
  branch.base else fail Refusal.is_trunk
}

// What came down with a limb.
pub data Fallen { branches: List<Number>, kites: List<Kite> }

pub data Cut { fallen: Fallen, woken: List<Joint> }

pub fn Tree.cut(edit self, number: Number) -> Cut {
  wound = @base_of(number)
  fallen = @remove_limb(number)
  Cut { fallen, woken: @wake_below(wound) }
}

// The wind takes a limb just as a cut does, but its ragged break wakes no buds.
pub fn Tree.snap(edit self, number: Number) -> Fallen {
  require number != trunk

  @remove_limb(number)
}

fn Tree.remove_limb(edit self, number: Number) -> Fallen {
  limb = @limb(number)
  kites = limb.filter_map(other => @branches[other].snag?.kite)
  @branches.retain((other, _) => not limb.has(other))
  @buds.retain(bud => not limb.has(bud.joint.branch))
  Fallen { branches: limb, kites }
}

// Wakes the nearest sleeping buds between the wound and the ground.
fn Tree.wake_below(edit self, wound: Joint) -> List<Joint> {
  sleeping = @joints_below(wound).filter(joint => @buds.has(Bud { joint, is_awake: false }))
  woken = copy sleeping.first_items(buds_woken_by_a_cut)
  for edit bud in @buds {
    if woken.has(bud.joint) { bud.is_awake = true }
  }

  woken
}

// Bends a branch by one notch. What grows from it is carried along, and keeps its own heading.
pub fn Tree.tie(edit self, number: Number, pull: Pull) {
  _ = @base_of(number)
  if not @is_supple(@branches[number]) { fail Refusal.too_stiff }

  var bent = copy self
  bent.branches[number].heading = @branches[number].heading.pulled(pull) else fail Refusal.wont_bend
  cells = bent.limb(number).flat_map(moved => bent.cells_of(moved))
  if not cells.all(cell => cell.is_in_sky()) { fail Refusal.out_of_sky }
  self = bent
}

// A twig holds one kite.
pub fn Tree.can_snag(self, branch: Branch) -> Bool { @is_twig(branch) and branch.snag is none }

// Hangs the kite on the first free twig in its path, and returns that twig's number.
pub fn Tree.fly(edit self, flight: Flight) -> Number? {
  for cell in flight.path {
    for number in @branches.keys() {
      if not @can_snag(@branches[number]) { continue }
      at = @cells_of(number).find(cell) else continue
      @branches[number].snag = Snag { kite: flight.kite, at }
      return number
    }
  }

  none
}

// Returns where a branch's kite hangs. A tie can change how many cells a branch fills, so the kite
// may have slid to the last of them.
pub fn Tree.kite_cell(self, number: Number, snag: Snag) -> Cell {
  cells = @cells_of(number)
  cells[min(snag.at, cells.size - 1)]
}

pub fn Tree.kites(self) -> List<Kite> { @branches.filter_map((_, branch) => branch.snag?.kite) }
