// The tree's shape: what grows from what, the way down to the ground, and where the wood is.
part of tree

const trunk_foot = Cell { x: 0, y: 1 }

// Says whether a branch is `root`, or grows from it by way of any number of others.
pub spec fn grows_from(tree: Tree, number: Number, root: Number) -> Bool {
  decreases tree.branches.get(number)?.born else 0

  branch = tree.branches.get(number) else return false
  number == root or (branch.base is some(base) and grows_from(tree, base.branch, root))
}

fn Tree.is_on_limb(self, number: Number, root: Number) -> Bool {
  require @branches.has(number)
  claim result == grows_from(self, number, root)

  var below = number
  while below != root {
    invariant @branches.has(below)
      and grows_from(self, below, root) == grows_from(self, number, root)

    decreases @branches[below].born

    base = @branches[below].base else return false
    below = base.branch
  }

  true
}

// Returns the branch and everything that grows from it.
pub fn Tree.limb(self, root: Number) -> List<Number> {
  claim every number: Number { result.has(number) == grows_from(self, number, root) }
  claim result == @branches.keys().filter(number => grows_from(self, number, root))

  @branches.keys().filter(number => @is_on_limb(number, root))
}

// Says whether nothing grows from the branch.
pub fn Tree.is_end(self, number: Number) -> Bool {
  not @branches.any((_, branch) => branch.base is some(base) and base.branch == number)
}

// Says whether `low` is on the way from `high` down to the ground. That includes `high` itself.
pub spec fn is_below(branches: Map<Number, Branch>, low: Joint, high: Joint) -> Bool {
  claim if result { branches.has(low.branch) }
  claim if result { low == high or is_lower(branches, low, high) }
  decreases max(branches.get(high.branch)?.born else 0, 0)

  branch = branches.get(high.branch) else return false
  if low.branch == high.branch and 1 <= low.step <= high.step { return true }
  base = branch.base else return false
  parent = branches.get(base.branch) else return false
  0 <= parent.born < branch.born and is_below(branches, low, base)
}

// Says that, of two joints on one way down to the ground, the first is nearer the ground.
spec fn is_lower(branches: Map<Number, Branch>, low: Joint, high: Joint) -> Bool {
  if low.branch == high.branch { return low.step < high.step }
  (branches.get(low.branch)?.born else 0) < (branches.get(high.branch)?.born else 0)
}

spec fn runs_downward(branches: Map<Number, Branch>, joints: [Joint]) -> Bool {
  every later in 0..joints.size {
    every sooner in 0..later { is_lower(branches, joints[later], joints[sooner]) }
  }
}

// Returns the joint, and then every joint between it and the ground.
pub fn Tree.joints_below(self, from: Joint) -> List<Joint> {
  require @branches.has(from.branch)
  claim every joint: Joint { result.has(joint) == is_below(@branches, joint, from) }
  claim runs_downward(@branches, result)
  claim if from.step >= 1 { result.first() == from }

  var joints = List<Joint>(), top = from
  loop {
    invariant every joint: Joint {
      is_below(@branches, joint, from) == (joints.has(joint) or is_below(@branches, joint, top))
    }

    invariant if from.step >= 1 { (joints.first() else top) == from }
    invariant runs_downward(@branches, joints) and @branches.has(top.branch)
    invariant every joint in joints {
      @branches[top.branch].born < (@branches.get(joint.branch)?.born else 0)
    }

    joints.append(joints_down(top))
    top = @branches[top.branch].base else return joints
  }
}

// Returns the joint, and then the ones below it on the same branch.
fn joints_down(top: Joint) -> List<Joint> {
  claim every joint: Joint {
    result.has(joint) == (joint.branch == top.branch and 1 <= joint.step <= top.step)
  }

  claim every at, joint in result { joint.branch == top.branch and joint.step == top.step - at }
  claim result.size == max(top.step, 0)

  var joints = List<Joint>(), step = top.step
  while step >= 1 {
    invariant every joint: Joint {
      joints.has(joint) == (joint.branch == top.branch and step < joint.step <= top.step)
    }

    joints.push(Joint { ..top, step })
    step -= 1
  }

  joints
}

// Where a joint is: so many steps along its branch, from the joint that the branch grows on. The
// trunk starts just above the grass.
pub spec fn place_of(branches: Map<Number, Branch>, joint: Joint) -> Point {
  decreases max(branches.get(joint.branch)?.born else 0, 0)

  ground = Point { x: 0, y: 1 }
  branch = branches.get(joint.branch) else return ground
  foot = if branch.base is some(base)
      and branches.get(base.branch) is some(parent)
      and 0 <= parent.born < branch.born {
    place_of(branches, base)
  } else {
    ground
  }

  Point {
    x: foot.x + joint.step * branch.heading.across,
    y: foot.y + joint.step * branch.heading.rise,
  }
}

// Says whether a point is the branch's cell `at`, counted from its foot.
pub spec fn is_cell_of(
  branches: Map<Number, Branch>,
  number: Number,
  at: Int,
  point: Point,
) -> Bool {
  branches.get(number) is some(branch)
    and 0 <= at < cells_in(branch.heading, branch.length)
    and point == along(place_of(branches, Joint { branch: number, step: 0 }), branch.heading, at)
}

pub fn Tree.cell_at(self, joint: Joint) -> Cell {
  claim point_of(result) == place_of(@branches, joint)

  var cell = trunk_foot, top = joint
  loop {
    invariant cell.x + place_of(@branches, top).x == place_of(@branches, joint).x
    invariant cell.y + place_of(@branches, top).y == place_of(@branches, joint).y + 1

    branch = @branches[top.branch]
    cell = cell.moved(branch.heading, top.step)
    top = branch.base else return cell
  }
}

// Returns the cells that a branch fills, from its foot outward.
pub fn Tree.cells_of(self, number: Number) -> List<Cell> {
  claim result.size == cells_in(@branches[number].heading, @branches[number].length)
  claim every at, cell in result { is_cell_of(@branches, number, at, point_of(cell)) }

  branch = @branches[number]
  grid.line(@cell_at(Joint { branch: number, step: 0 }), branch.heading, branch.length)
}
