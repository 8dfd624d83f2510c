// Draws the tree's silhouette.
import ./game { Pass }
import ./grid { Cell, Heading, half_width, picture_height }
import ./tree { Shoot, Tree }

const dots_between_letters = 9

// The picture, and one more column for the second half of a kite that hangs at its right edge.
const canvas_width = 2 * half_width + 2

// The rows run upward from the grass, which is row 0.
type Canvas { rows: List<List<u8>> }

fn Canvas.new() -> Canvas {
  Canvas { rows: List.filled(picture_height + 1, List.filled(canvas_width, u8(' '))) }
}

// Writes rightward from the cell. All of the text has to fit.
fn Canvas.write(edit self, from: Cell, text: Str) {
  for at, byte in text.bytes { @rows[from.y][from.x + half_width + at] = byte }
}

fn Canvas.mark_at(self, cell: Cell) -> u8 { @rows[cell.y][cell.x + half_width] }

// Leaves out the empty rows above the highest mark, and numbers the heights down the left side.
fn Canvas.lines(self) -> List<Text> {
  var lines = List<Text>()
  for height, row in reverse @rows {
    marks = row.utf8_lossy()
    if lines.is_empty() and marks.is_blank() { continue }
    scale = if height > 0 and height % 2 == 0 { "{height}" } else { "" }
    lines.push("{scale.pad_start(2)} {marks}".trim_end())
  }

  lines
}

// The characters for the cells of one step of old wood, from the foot outward.
table strokes(heading: Heading) -> Str {
  :drooping_left              => "/_"
  :level_left or :level_right => "--"
  :slanting_left              => `_\`
  :steep_left                 => `\`
  :upright                    => "|"
  :steep_right                => "/"
  :slanting_right             => "_/"
  :drooping_right             => `\_`
}

fn Canvas.draw_hill(edit self) {
  grass = `.,.'.,,.".,..'.,..,".,.'.,,.'.,.".`
  @write(Cell { x: -half_width, y: 0 }, grass + `_/|\_` + grass)
  @write(Cell { x: 0, y: 1 }, "|")
}

fn Canvas.draw_shoots(edit self, tree: Tree, shoots: [Shoot]) {
  for shoot in shoots {
    for cell in grid.line(tree.cell_at(shoot.from), shoot.heading, shoot.length) {
      @write(cell, "+")
    }
  }
}

fn Canvas.draw_wood(edit self, tree: Tree) {
  for number, branch in tree.branches {
    pattern = strokes(branch.heading)
    for at, cell in tree.cells_of(number) {
      stroke = at % pattern.size
      @write(cell, pattern[stroke..stroke + 1])
    }
  }
}

fn Canvas.draw_kites(edit self, tree: Tree) {
  for number, branch in tree.branches {
    if branch.snag is some(snag) { @write(tree.kite_cell(number, snag), snag.kite.kind.glyph) }
  }
}

fn Canvas.draw_free_twigs(edit self, tree: Tree) {
  for number, branch in tree.branches {
    if not tree.can_snag(branch) { continue }
    for cell in tree.cells_of(number) { @write(cell, "*") }
  }
}

// The letter by which the picture and the forecast name a year's kite.
pub fn letter(at: Int) -> Text { "{Char(u8('a') + u8(at))}" }

// Returns a cell in every other column of a path, as far as the kite gets.
fn dots_along(tree: Tree, pass: Pass) -> List<Cell> {
  twig_cells = if pass.twig is some(twig) { tree.cells_of(twig) } else { [] }
  var dots = List<Cell>()
  for cell in pass.flight.path {
    if twig_cells.has(cell) { break }
    if cell.x % 2 == 0 and dots.last()?.x != cell.x { dots.push(cell) }
  }

  dots
}

// Writes a kite's letter now and then along its path, on dots that nothing has covered.
fn Canvas.name_path(edit self, dots: [Cell], name: Str) {
  for stretch in dots.chunks(dots_between_letters) {
    if stretch.first_where(cell => @mark_at(cell) == '.') is some(dot) { @write(dot, name) }
  }
}

// Nothing is drawn over a free twig, so that the picture shows every cell that could catch a kite.
// The shoots are yet to grow, so they cover only dots.
pub fn silhouette(tree: Tree, passes: [Pass], shoots: [Shoot] = []) -> List<Text> {
  paths = passes.map(pass => dots_along(tree, pass))
  var canvas = Canvas()
  canvas.draw_hill()
  for dots in paths {
    for dot in dots { canvas.write(dot, ".") }
  }

  canvas.draw_shoots(tree, shoots)
  canvas.draw_wood(tree)
  canvas.draw_kites(tree)
  canvas.draw_free_twigs(tree)
  for at, dots in paths { canvas.name_path(dots, letter(at)) }
  canvas.lines()
}

// Returns where a label can start so that it covers one of a branch's cells. It runs to the right
// of that cell if it can, and otherwise to the left.
fn place_label(cells: [Cell], width: Int, labeled: Set<Cell>) -> Cell? {
  for shift in 0..width {
    for _, cell in reverse cells {
      start = Cell { ..cell, x: cell.x - shift }

      // A label needs a gap on each side, or it would run into the next one. And if the picture's
      // edge cut it short, it would read as another branch's number.
      is_crowded = labeled.any(near => near.y == start.y and -1 <= near.x - start.x <= width)
      if not is_crowded and -half_width <= start.x <= half_width + 1 - width { return start }
    }
  }

  none
}

// The bare tree, with each branch's number written on it, or else named underneath.
pub fn map(tree: Tree) -> List<Text> {
  var canvas = Canvas(), labeled = Set<Cell>(), left_out = List<Text>()
  canvas.draw_hill()
  canvas.draw_wood(tree)

  // Short branches choose first, since they have the fewest places to put a label.
  for number in tree.branches.keys().sorted_by(branch => tree.cells_of(branch).size) {
    label = "{number}"
    if place_label(tree.cells_of(number), label.size, labeled) is some(start) {
      canvas.write(start, label)
      for at in 0..label.size { labeled.add(Cell { ..start, x: start.x + at }) }
    } else {
      left_out.push("No room to number branch {number}, so type look to find it in the list.")
    }
  }

  canvas.lines() + left_out
}
