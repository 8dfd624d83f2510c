// How much sun reaches each part of the crown, and how much sugar the leaves make from it.
import ./grid { Cell }
import ./tree { Joint, Tree }

pub const full_light = 100
const shadow_depth = 8  // rows
const shade_that_halves_light = 8
const leaf_shade = 1

const light_per_sugar = 45
const wood_per_upkeep = 2

data Shadow { from: Cell, shade: Int }

pub type Canopy { leaves: List<Cell>, shadows: List<Shadow> }

// Twigs and the ends of limbs have a leaf at each joint.
pub fn Canopy.new(tree: Tree) -> Canopy {
  var leaves = List<Cell>()
  for number, branch in tree.branches {
    if not (tree.is_twig(branch) or tree.is_end(number)) { continue }
    for step in 1..=branch.length { leaves.push(tree.cell_at(Joint { branch: number, step })) }
  }

  var shadows = leaves.map(leaf => Shadow { from: leaf, shade: leaf_shade })
  for number, branch in tree.branches {
    snag = branch.snag else continue
    shadows.push(Shadow { from: tree.kite_cell(number, snag), shade: snag.kite.kind.shade })
  }

  Canopy { leaves, shadows }
}

// A shadow spreads by one column on each side for every row that it falls.
fn Shadow.covers(self, cell: Cell) -> Bool {
  drop = @from.y - cell.y
  1 <= drop <= shadow_depth and (@from.x - cell.x).abs() <= drop
}

pub fn Canopy.light_at(self, cell: Cell) -> Int {
  shade = @shadows.sum(shadow => if shadow.covers(cell) { shadow.shade } else { 0 })
  full_light * shade_that_halves_light / (shade_that_halves_light + shade)
}

// Returns the sugar that's left for growth, once the wood has been fed. The roots give some too,
// and more as they spread, so that even a stump can sprout.
pub fn spare_sugar(tree: Tree) -> Size {
  canopy = Canopy(tree)
  from_roots = 48 + tree.age * 2 / 3
  from_leaves = canopy.leaves.sum(leaf => canopy.light_at(leaf)) / light_per_sugar
  max(from_roots + from_leaves - tree.wood() / wood_per_upkeep, 0)
}
