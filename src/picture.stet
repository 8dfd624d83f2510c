// Draws the tree's silhouette.
import ./grid { Cell, Heading, half_width, sky_height }
import ./tree { Tree }

// The rows run upward from the grass, which is row 0.
type Canvas { rows: List<List<u8>> }

fn Canvas.new() -> Canvas {
  Canvas { rows: List.filled(sky_height + 1, List.filled(2 * half_width + 1, u8(' '))) }
}

// Writes rightward from the cell. Whatever falls outside the picture is left out.
fn Canvas.write(edit self, from: Cell, text: Str) {
  for at, byte in text.bytes {
    if edit @rows.get(from.y) is some(row)
        and edit row.get(from.x + half_width + at) is some(spot) {
      spot = byte
    }
  }
}

// Leaves out the empty sky above the highest mark, and numbers the heights down the left side.
fn Canvas.lines(self) -> List<Text> {
  var lines = List<Text>()
  for height, row in reverse @rows {
    marks = row.utf8_lossy()
    if lines.is_empty() and marks.is_blank() { continue }
    scale = if height > 0 and height % 2 == 0 { "{height}" } else { "" }
    lines.push("{scale.pad_start(2)} {marks}".trim_end())
  }

  lines
}

// The characters for the cells of one step of old wood, from the foot outward.
table strokes(heading: Heading) -> Str {
  :drooping_left              => "/_"
  :level_left or :level_right => "--"
  :slanting_left              => `_\`
  :steep_left                 => `\`
  :upright                    => "|"
  :steep_right                => "/"
  :slanting_right             => "_/"
  :drooping_right             => `\_`
}

fn Canvas.draw_hill(edit self) {
  grass = `.,.'.,,.".,..'.,..,".,.'.,,.'.,.".`
  @write(Cell { x: -half_width, y: 0 }, grass + `_/|\_` + grass)
  @write(Cell { x: 0, y: 1 }, "|")
}

// Twigs are drawn last, so that old wood never hides one.
fn Canvas.draw_tree(edit self, tree: Tree) {
  for number, branch in tree.branches {
    pattern = strokes(branch.heading)
    for at, cell in tree.cells_of(number) {
      stroke = at % pattern.size
      @write(cell, pattern[stroke..stroke + 1])
    }
  }

  for number, branch in tree.branches {
    if not tree.is_twig(branch) { continue }
    for cell in tree.cells_of(number) { @write(cell, "*") }
  }
}

pub fn silhouette(tree: Tree) -> List<Text> {
  var canvas = Canvas()
  canvas.draw_hill()
  canvas.draw_tree(tree)
  canvas.lines()
}

test "the sapling is all twigs, on a bare hill" {
  expect silhouette(Tree.sapling()) == [
    `                                          *`,
    ` 6                                   *   *`,
    `                                      * *`,
    ` 4                                     *`,
    `                                       *`,
    ` 2                                     *`,
    `                                       |`,
    `   .,.'.,,.".,..'.,..,".,.'.,,.'.,."._/|\_.,.'.,,.".,..'.,..,".,.'.,,.'.,.".`,
  ]
}
