import ./samples { level_flight, young_tree }

test "a leaf shades what's below it, and not what's above or far to the side" {
  canopy = Canopy(Tree.sapling())
  expect canopy.light_at(Cell { x: 3, y: 7 }) == full_light
  expect canopy.light_at(Cell { x: 20, y: 3 }) == full_light
  expect canopy.light_at(Cell { x: 3, y: 6 }) == 88  // under one leaf
  expect canopy.light_at(Cell { x: 0, y: 4 }) == 61  // under five
}

test "a kite shades the leaves below it, and so costs sugar" {
  bare = young_tree()
  var tree = copy bare
  _ = tree.fly(level_flight(:dragon, 10))
  expect Canopy(tree).light_at(Cell { x: 4, y: 8 }) < Canopy(bare).light_at(Cell { x: 4, y: 8 })
  expect spare_sugar(tree) < spare_sugar(bare)
}
