// The hilltop, seen from the side as a grid of characters. The town lies to the west, on the left.

// The picture is all the room that wood and kites have. It starts just above the grass.
pub const half_width = 36
pub const picture_height = 22

// The foot of the tree is at x = 0, and the grass is at y = 0.
pub data Cell { x: Int, y: Int }

pub fn Cell.is_in_picture(self) -> Bool {
  -half_width <= @x <= half_width and 1 <= @y <= picture_height
}

// The ways that a branch can point, in clockwise order, and how far one step takes it. A character
// is twice as tall as it's wide, so the flatter headings cover two columns with each step.
pub table Heading | across: Int | rise: Int {
  drooping_left   | -2          | -1
  level_left      | -2          | 0
  slanting_left   | -2          | 1
  steep_left      | -1          | 1
  upright         | 0           | 1
  steep_right     | 1           | 1
  slanting_right  | 2           | 1
  level_right     | 2           | 0
  drooping_right  | 2           | -1
}

// Turns clockwise, or the other way if `notches` is negative.
pub fn Heading.turned(self, notches: Int) -> Heading? { Heading.all.get(Int(self) + notches) }

pub type Pull = left | right | up | down

// Returns the heading one notch toward the pull, or none if a rope can't bend it that way.
pub fn Heading.pulled(self, pull: Pull) -> Heading? {
  spec notch = Int(self)
  spec tilt = (notch - Int(Heading.upright)).abs()
  claim (result is none) == match pull {
    :left => self == :drooping_left
    :right => self == :drooping_right
    :up => self == :upright
    :down => self is :upright | :drooping_left | :drooping_right
  }

  claim if result is some(bent) {
    (Int(bent) - notch).abs() == 1 and match pull {
      :left => Int(bent) < notch
      :right => Int(bent) > notch
      :up => (Int(bent) - Int(Heading.upright)).abs() < tilt
      :down => (Int(bent) - Int(Heading.upright)).abs() > tilt
    }
  }

  outward = @across.sign()
  notches = match pull {
    :left => -1
    :right => 1
    :up => -outward
    :down => outward
  }

  if notches == 0 { none } else { @turned(notches) }
}

pub fn Cell.moved(self, heading: Heading, steps: Int) -> Cell {
  Cell { x: @x + steps * heading.across, y: @y + steps * heading.rise }
}

// A cell as claims see it, with no limit on its numbers.
pub spec data Point { x: Int, y: Int }

pub spec fn point_of(cell: Cell) -> Point { Point { x: cell.x, y: cell.y } }

pub spec fn is_in_picture(point: Point) -> Bool {
  point.x.abs() <= half_width and 0 < point.y <= picture_height
}

pub spec fn cells_in(heading: Heading, steps: Int) -> Int {
  if heading.across.abs() == 2 { 2 * steps } else { steps }
}

// The cell `at` places along a straight piece of wood. Unless the wood is upright, each cell is in
// the next column, and each step is in one row.
pub spec fn along(foot: Point, heading: Heading, at: Int) -> Point {
  step = if heading.across.abs() == 2 { at / 2 + 1 } else { at + 1 }
  Point { x: foot.x + (at + 1) * heading.across.sign(), y: foot.y + step * heading.rise }
}

// Returns the cells of a straight piece of wood, from its foot outward, without the foot itself.
pub fn line(foot: Cell, heading: Heading, steps: Int) -> List<Cell> {
  claim result.size == cells_in(heading, max(steps, 0))
  claim every at, cell in result { point_of(cell) == along(point_of(foot), heading, at) }

  var cells = List<Cell>()
  for step in 1..=steps {
    end = foot.moved(heading, step)
    if heading.across.abs() == 2 { cells.push(Cell { ..end, x: end.x - heading.across.sign() }) }
    cells.push(end)
  }

  cells
}

test "a line has no gaps, whichever way it points" {
  foot = Cell { x: 0, y: 5 }
  var previous = foot
  heading = each(Heading.all)
  for cell in line(foot, heading, 3) {
    expect max((cell.x - previous.x).abs(), (cell.y - previous.y).abs()) == 1
    previous = cell
  }

  expect previous == foot.moved(heading, 3)
}

test "up and down mean the same on both sides, and nothing to an upright branch" {
  expect Heading.steep_left.pulled(:down) == :slanting_left
  expect Heading.steep_right.pulled(:down) == :slanting_right
  expect Heading.steep_left.pulled(:up) == :upright and Heading.steep_right.pulled(:up) == :upright
  expect Heading.upright.pulled(:left) == :steep_left
  expect Heading.upright.pulled(each(:up, :down)) is none
  expect Heading.drooping_right.pulled(each(:right, :down)) is none
}
