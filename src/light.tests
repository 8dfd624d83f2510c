import ./samples { level_flight, winters, young_tree }
import ./tree { Shoot }

test "a leaf shades what's below it, and not what's above or far to the side" {
  canopy = Canopy(Tree.sapling())
  expect canopy.light_at(Cell { x: 3, y: 7 }) == full_light
  expect canopy.light_at(Cell { x: 20, y: 3 }) == full_light
  expect canopy.light_at(Cell { x: 3, y: 6 }) == 88  // under one leaf
  expect canopy.light_at(Cell { x: 0, y: 4 }) == 61  // under five
}

test "a kite shades the leaves below it, and so costs sugar" {
  bare = young_tree()
  var tree = copy bare
  _ = tree.fly(level_flight(:dragon, 10))
  expect Canopy(tree).light_at(Cell { x: 4, y: 8 }) < Canopy(bare).light_at(Cell { x: 4, y: 8 })
  expect spare_sugar(tree) < spare_sugar(bare)
}

test "the sapling's sugar is its roots' and its five leaves', less its eight steps' upkeep" {
  expect spare_sugar(Tree.sapling()) == 48 + (100 + 100 + 88 + 88 + 80) / 45 - 8 / 2
}

// A slow model, which paints each shadow on the sky where the code looks up from each leaf.
fn model_sugar(tree: Tree) -> Int {
  parents = tree.branches.filter_map((_, branch) => branch.base?.branch)
  var leaves = List<Cell>(), shade = Map<Cell, Int>(), wood = 0
  for number, branch in tree.branches {
    wood += branch.length
    if branch.snag is some(snag) {
      paint_shadow(edit shade, tree.kite_cell(number, snag), snag.kite.kind.shade)
    }

    is_young = number != 1 and tree.age - branch.born < 4
    if parents.has(number) and not is_young { continue }
    for step in 1..=branch.length { leaves.push(tree.cell_at(Joint { branch: number, step })) }
  }

  for leaf in leaves { paint_shadow(edit shade, leaf, 1) }
  sunlight = leaves.sum(leaf => 800 / (8 + (shade.get(leaf) else 0)))
  max(48 + 2 * tree.age / 3 + sunlight / 45 - wood / 2, 0)
}

fn paint_shadow(edit shade: Map<Cell, Int>, from: Cell, amount: Int) {
  for drop in 1..=8 {
    for x in from.x - drop..=from.x + drop {
      shade.get_or_insert(Cell { x, y: from.y - drop }, 0) += amount
    }
  }
}

test "in any year of a game, the sugar is what a slow model gives" {
  for game in winters(each(0..4), with_snips: each(false, true)) {
    expect spare_sugar(game.tree) == model_sugar(game.tree)
  }
}

test "a tree whose wood eats all its sugar has none to spare, and owes none" {
  var tree = Tree.sapling()
  tree.grow([Shoot { from: Joint { branch: 3, step: 3 }, heading: :upright, length: 900 }])
  tree.grow([Shoot { from: Joint { branch: 4, step: 900 }, heading: :upright, length: 2 }])
  for _ in 0..4 { tree.grow([]) }
  expect spare_sugar(tree) == 0
}
