import ./game { Game }
import ./kites { Flight, Kind }
import ./samples { at, level_flight, trunk_column, winters, young_tree }
import ./tree { Shoot }

test "the sapling is two twigs on a trunk, on a bare hill" {
  expect silhouette(Tree.sapling(), []) == [
    `                                          *`,
    ` 6                                   *   *`,
    `                                      * *`,
    ` 4                                     |`,
    `                                       |`,
    ` 2                                     |`,
    `                                       |`,
    `   .,.'.,,.".,..'.,..,".,.'.,,.'.,."._/|\_.,.'.,,.".,..'.,..,".,.'.,,.'.,.".`,
  ]
}

test "old wood, free twigs, kites and paths each have their own marks" {
  var tree = young_tree()
  _ = tree.fly(level_flight(:box, 5))
  passes = [
    Pass { flight: level_flight(:diamond, 9), twig: 6 },
    Pass { flight: level_flight(:box, 11), twig: none },
  ]

  expect silhouette(tree, passes)[..10] == [
    `   b . . . . . . . . b . . . . . . . . b . . . . . . . . b . . . . . . . . b`,
    `10                                         * *`,
    `   a . . . . . . . . a . . . . . . . . a . **`,
    ` 8                                         *`,
    `                                          *`,
    ` 6                                   \   *****`,
    `                                      []*`,
    ` 4                                     |`,
    `                                       |`,
    ` 2                                     |`,
  ]
}

test "a shoot covers a path's dot and moves its letter on, but gives way to wood, twigs and kites" {
  var tree = young_tree()
  _ = tree.fly(level_flight(:box, 5))
  passes = [Pass { flight: level_flight(:diamond, 8), twig: none }]
  shoots = [
    Shoot { from: at(4, 1), heading: :level_left, length: 2 },
    Shoot { from: at(3, 1), heading: :level_left, length: 2 },
    Shoot { from: at(2, 1), heading: :steep_left, length: 2 },
    Shoot { from: at(3, 1), heading: :steep_right, length: 2 },
  ]

  expect silhouette(tree, passes, shoots)[2..6] == [
    ` 8 a . . . . . . . . a . . . . . . . . ++++* a . . . . . a . . . . . . . . a`,
    `                                    +     *`,
    ` 6                                   \   *****`,
    `                                    ++[]*`,
  ]
}

test "the map writes each branch's number on it" {
  expect map(young_tree())[..7] == [
    `10                                         6 4`,
    `                                           |/`,
    ` 8                                         /`,
    `                                          3`,
    ` 6                                   2   /---5`,
    `                                      \ /`,
    ` 4                                     1`,
  ]
}

// Returns the numbers on the map, each with the cells of its digits.
fn labels(tree: Tree) -> List<(Int, List<Cell>)> {
  var found = List<(Int, List<Cell>)>()
  rows = map(tree).filter(row => not row.starts_with("No room"))
  for down, row in rows {
    for column in 3..row.size {
      if not row[column].is_digit() or row[column - 1].is_digit() { continue }
      digits = row[column..row.skip(column, ascii_set("0123456789"))]
      cells = List.filled_by(digits.size, digit => Cell {
        x: column + digit - trunk_column,
        y: rows.size - 1 - down,
      })

      found.push((digits.to_int() else panic("not a number"), cells))
    }
  }

  found
}

// Returns the numbers that the map says it had no room for.
fn left_out(tree: Tree) -> List<Int> {
  map(tree).filter_map(row => row.strip_prefix("No room to number branch ")?.cut(',').0.to_int())
}

fn is_on_its_branch(tree: Tree, number: Int, cells: [Cell]) -> Bool {
  tree.branches.has(number) and cells.any(cell => tree.cells_of(number).has(cell))
}

test "each branch's number is on it, or else named under the map, and few are left out" {
  for game in winters(each(0..4), with_snips: each(false, true)) {
    shown = labels(game.tree)
    expect shown.all(((number, cells)) => is_on_its_branch(game.tree, number, cells))
    expect (shown.map(label => label.0) + left_out(game.tree)).sorted()
      == game.tree.branches.keys().sorted()
    expect 10 * shown.size >= 9 * game.tree.branches.size
  }
}

test "a number that has no room to the right of its branch runs to the left" {
  var game = Game(108)
  for _ in 0..4 { _ = game.pass_year() }
  expect labels(game.tree).map(label => label.0).sorted() == game.tree.branches.keys().sorted()
}

test "a number at the right edge of the map keeps all its digits" {
  var tree = Tree.sapling()
  tree.grow([Shoot { from: at(1, 3), heading: :level_right, length: 2 }])
  for tip in 4..12 {
    tree.grow([Shoot { from: at(tip, 2), heading: :level_right, length: 2 }])
  }

  expect tree.cells_of(12).last() == Cell { x: 36, y: 4 }
  expect labels(tree).all(((number, cells)) => is_on_its_branch(tree, number, cells))
  expect labels(tree).any(((number, _)) => number == 12)
}

test "the picture and the map reach from the grass to the top corners" {
  var tree = Tree.sapling()
  tree.grow([
    Shoot { from: at(1, 3), heading: :slanting_left, length: 18 },
    Shoot { from: at(1, 3), heading: :slanting_right, length: 18 },
  ])
  expect silhouette(tree, [])[0] == "22 **{" ".repeat(69)}**"
  expect map(tree)[0] == `22 4_` + " ".repeat(69) + "_5"
  expect map(tree).size == 23 and map(tree).last() == silhouette(tree, []).last()
}

test "a kite in the last column is drawn whole" {
  var tree = Tree.sapling()
  tree.grow([Shoot { from: at(1, 3), heading: :slanting_right, length: 18 }])
  _ = tree.fly(Flight { ..level_flight(:box, 22), path: [Cell { x: 36, y: 22 }] })
  expect silhouette(tree, [])[0] == "22 {" ".repeat(71)}_[]"
}

test "each kind of kite is drawn whole where it hangs, in any column" {
  var bare = Tree.sapling()
  for _ in 0..4 { bare.grow([]) }
  bare.grow([
    Shoot { from: at(2, 2), heading: :level_right, length: 19 },
    Shoot { from: at(2, 2), heading: :level_left, length: 17 },
  ])

  kind = each(Kind.all)
  for (twig, other) in [(4, 5), (5, 4)] {
    for cell in bare.cells_of(twig) {
      var tree = copy bare
      _ = tree.cut(other)
      _ = tree.fly(Flight { ..level_flight(kind, cell.y), path: [cell] })
      expect silhouette(tree, [])[1].find_bytes(kind.glyph) == cell.x + trunk_column
    }
  }
}

test "two kites that take the same path each keep a letter" {
  game = Game(3)
  drawn = silhouette(game.tree, game.forecast().year.passes).join("\n")
  expect drawn.contains(each("a", "b", "c"))
}

test "every kite in the forecast has its letter in the picture, and only on its own path" {
  for game in winters(each(0..8), with_snips: each(false, true)) {
    coming = game.forecast().year
    rows = silhouette(game.tree, coming.passes, coming.growth.shoots)
    for order, pass in coming.passes {
      name = "abcd"[order]
      on_path = pass.flight.path.count(
        cell => rows.get(rows.size - 1 - cell.y)?.get(cell.x + trunk_column) == name
      )
      expect on_path > 0
      expect on_path == rows.sum(row => row.bytes.count(mark => mark == name))
    }
  }
}
