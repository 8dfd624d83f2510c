import ./samples { level_flight, young_tree }

test "the sapling is two twigs on a trunk, on a bare hill" {
  expect silhouette(Tree.sapling(), []) == [
    `                                          *`,
    ` 6                                   *   *`,
    `                                      * *`,
    ` 4                                     |`,
    `                                       |`,
    ` 2                                     |`,
    `                                       |`,
    `   .,.'.,,.".,..'.,..,".,.'.,,.'.,."._/|\_.,.'.,,.".,..'.,..,".,.'.,,.'.,.".`,
  ]
}

test "old wood, free twigs, kites and paths each have their own marks" {
  var tree = young_tree()
  _ = tree.fly(level_flight(:box, 5))
  passes = [
    Pass { flight: level_flight(:diamond, 9), twig: 6 },
    Pass { flight: level_flight(:box, 11), twig: none },
  ]

  expect silhouette(tree, passes)[..10] == [
    `   b . . . . . . . . b . . . . . . . . b . . . . . . . . b . . . . . . . . b`,
    `10                                         * *`,
    `   a . . . . . . . . a . . . . . . . . a . **`,
    ` 8                                         *`,
    `                                          *`,
    ` 6                                   \   *****`,
    `                                      []*`,
    ` 4                                     |`,
    `                                       |`,
    ` 2                                     |`,
  ]
}

test "the map writes each branch's number on it" {
  expect map(young_tree())[..7] == [
    `10                                         6 4`,
    `                                           |/`,
    ` 8                                         /`,
    `                                          3`,
    ` 6                                   2   /---5`,
    `                                      \ /`,
    ` 4                                     1`,
  ]
}
