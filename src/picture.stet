// Draws the tree's silhouette.
import ./game { Pass }
import ./grid { Cell, Heading, half_width, sky_height }
import ./tree { Tree }

const dots_between_letters = 9

// The rows run upward from the grass, which is row 0.
type Canvas { rows: List<List<u8>> }

fn Canvas.new() -> Canvas {
  Canvas { rows: List.filled(sky_height + 1, List.filled(2 * half_width + 1, u8(' '))) }
}

// Writes rightward from the cell. Whatever falls outside the picture is left out.
fn Canvas.write(edit self, from: Cell, text: Str) {
  for at, byte in text.bytes {
    if edit @rows.get(from.y) is some(row)
        and edit row.get(from.x + half_width + at) is some(spot) {
      spot = byte
    }
  }
}

// Leaves out the empty sky above the highest mark, and numbers the heights down the left side.
fn Canvas.lines(self) -> List<Text> {
  var lines = List<Text>()
  for height, row in reverse @rows {
    marks = row.utf8_lossy()
    if lines.is_empty() and marks.is_blank() { continue }
    scale = if height > 0 and height % 2 == 0 { "{height}" } else { "" }
    lines.push("{scale.pad_start(2)} {marks}".trim_end())
  }

  lines
}

// The characters for the cells of one step of old wood, from the foot outward.
table strokes(heading: Heading) -> Str {
  :drooping_left              => "/_"
  :level_left or :level_right => "--"
  :slanting_left              => `_\`
  :steep_left                 => `\`
  :upright                    => "|"
  :steep_right                => "/"
  :slanting_right             => "_/"
  :drooping_right             => `\_`
}

fn Canvas.draw_hill(edit self) {
  grass = `.,.'.,,.".,..'.,..,".,.'.,,.'.,.".`
  @write(Cell { x: -half_width, y: 0 }, grass + `_/|\_` + grass)
  @write(Cell { x: 0, y: 1 }, "|")
}

fn Canvas.draw_wood(edit self, tree: Tree) {
  for number, branch in tree.branches {
    pattern = strokes(branch.heading)
    for at, cell in tree.cells_of(number) {
      stroke = at % pattern.size
      @write(cell, pattern[stroke..stroke + 1])
    }
  }
}

fn Canvas.draw_kites(edit self, tree: Tree) {
  for number, branch in tree.branches {
    if branch.snag is some(snag) { @write(tree.kite_cell(number, snag), snag.kite.kind.glyph) }
  }
}

fn Canvas.draw_free_twigs(edit self, tree: Tree) {
  for number, branch in tree.branches {
    if not tree.can_snag(branch) { continue }
    for cell in tree.cells_of(number) { @write(cell, "*") }
  }
}

// The letter by which the picture and the forecast name a year's kite.
pub fn letter(at: Int) -> Text { "{Char(u8('a') + u8(at))}" }

// Dots every other column of a path, as far as the kite gets, with its letter now and then.
fn Canvas.draw_path(edit self, tree: Tree, pass: Pass, name: Str) {
  twig_cells = if pass.twig is some(twig) { tree.cells_of(twig) } else { [] }
  var columns = Set<Int>()
  for cell in pass.flight.path {
    if twig_cells.has(cell) { break }
    if cell.x % 2 != 0 or columns.has(cell.x) { continue }
    @write(cell, if columns.size % dots_between_letters == 0 { name } else { "." })
    columns.add(cell.x)
  }
}

// Free twigs are drawn last, so that the picture shows every cell that could catch a kite.
pub fn silhouette(tree: Tree, passes: [Pass]) -> List<Text> {
  var canvas = Canvas()
  canvas.draw_hill()
  for at, pass in passes { canvas.draw_path(tree, pass, letter(at)) }
  canvas.draw_wood(tree)
  canvas.draw_kites(tree)
  canvas.draw_free_twigs(tree)
  canvas.lines()
}

// The bare tree, with each branch's number written on it.
pub fn map(tree: Tree) -> List<Text> {
  var canvas = Canvas(), labeled = Set<Cell>()
  canvas.draw_hill()
  canvas.draw_wood(tree)
  for number, _ in tree.branches {
    label = "{number}"

    // A label needs a gap on each side, or it would run into the next one. And if the picture's
    // edge cut it short, it would read as another branch's number.
    cells = tree.cells_of(number)
    spot = cells.last_where(cell => {
      cell.x + label.size - 1 <= half_width
        and not labeled.any(near => near.y == cell.y and -1 <= near.x - cell.x <= label.size)
    }) else continue

    canvas.write(spot, label)
    for at in 0..label.size { labeled.add(Cell { ..spot, x: spot.x + at }) }
  }

  canvas.lines()
}
