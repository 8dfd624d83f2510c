import ./samples { level_flight, wild_tree, young_tree }

test "a tree with no kites stands in any wind" {
  var tree = wild_tree(1, each(0, 20, 60))
  expect blow(edit tree, each(Wind.all)).is_empty()
}

test "a twig holds a box kite in a breeze, and snaps in a gale, waking nothing" {
  var tree = young_tree()
  expect tree.fly(level_flight(:box, 9)) == 6
  expect blow(edit tree, :breeze).is_empty()
  [broken] = blow(edit tree, :gale) else panic("expected one break")
  expect broken.branch == 6 and broken.fallen.kites.size == 1
  expect tree.branches.keys() == [1, 2, 3, 4, 5]  // The break took the load off 4 and 3.
  expect tree.buds.all(bud => not bud.is_awake)
}

test "kites that each twig could hold can together bring down their limb" {
  var tree = young_tree()
  expect List.filled_by(2, _ => tree.fly(level_flight(:diamond, 9))) == [6, 4]
  expect load(tree, 6) == 4 and load(tree, 4) == 8 and load(tree, 2) == 0
  expect blow(edit tree, :gale).map(broken => broken.fallen.branches) == [[4, 6]]
}

test "a branch holds a pull that's exactly its strength" {
  var tree = young_tree()
  expect tree.fly(level_flight(:diamond, 9)) == 6
  expect strength(tree, tree.branches[6]) == 12
  expect blow(edit tree, :storm).is_empty()
}

test "wood gains strength faster as it ages" {
  var tree = Tree.sapling()
  (years, expected) = each((0, 12), (1, 14), (2, 17), (4, 24), (10, 57), (30, 297))
  for _ in 0..years { tree.grow([]) }
  expect strength(tree, tree.branches[2]) == expected
}

test "half of the autumns have a breeze, a third a gale and a sixth a storm" {
  var rng = random.new(1)
  winds = List.filled_by(6000, _ => pick_wind(edit rng))
  (wind, force, expected) =
    each((Wind.breeze, 1, 3000), (Wind.gale, 2, 2000), (Wind.storm, 3, 1000))
  expect wind.force == force
  expect (winds.count(picked => picked == wind) - expected).abs() < 120
}
