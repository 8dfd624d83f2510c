import random
import ./samples { wild_tree, winters, young_tree }

fn vigor_at(tree: Tree, joint: Joint) -> Int? {
  contenders(tree, Canopy(tree)).first_where(bud => bud.joint == joint)?.vigor
}

test "a growing tip holds back the buds below it, the nearest ones most" {
  held = suppression(Tree.sapling())
  expect held.get(Joint { branch: 3, step: 3 }) is none
  expect held[Joint { branch: 3, step: 2 }] == 45
  expect held[Joint { branch: 3, step: 1 }] == 30
  expect held[Joint { branch: 1, step: 3 }] == 22 + 30  // by both tips
}

test "a cut lifts a tip's hold on the buds below, and the stub doesn't take its place" {
  var tree = Tree.sapling()
  tree.grow([Shoot { from: Joint { branch: 3, step: 3 }, heading: :steep_right, length: 3 }])
  below = Joint { branch: 3, step: 2 }
  expect suppression(tree)[below] == 18

  _ = tree.cut(4)
  expect suppression(tree).get(below) == none
  expect suppression(tree)[Joint { branch: 1, step: 3 }] == 30  // by branch 2 alone
}

test "tips are stronger than side buds, and a shaded, suppressed bud stays shut" {
  sapling = Tree.sapling()
  expect vigor_at(sapling, Joint { branch: 3, step: 3 }) == 100 - 2
  expect vigor_at(sapling, Joint { branch: 3, step: 2 }) == 88 - 45 - 2
  expect vigor_at(sapling, Joint { branch: 1, step: 3 }) == 61 - 52 - 8
  expect vigor_at(young_tree(), Joint { branch: 1, step: 3 }) is none
}

test "the more vigorous bud gets the longer shoot, as far as it has room" {
  joint = Joint { branch: 1, step: 1 }
  strong = Opening { joint, heading: :upright, vigor: 100, room: 4 }
  weak = Opening { ..strong, vigor: 30 }
  expect share_out([weak, strong], 6).map(shoot => shoot.length) == [2, 4]
  expect share_out([weak, Opening { ..strong, room: 3 }], 6).map(shoot => shoot.length) == [3, 3]
  expect share_out([weak, strong], 99).map(shoot => shoot.length) == [4, 4]
}

test "for sixty years, shoots come from buds, are paid for and have the sky to themselves" {
  var tree = Tree.sapling(), rng = random.new(each(0..10))
  for _ in 0..60 {
    before = copy tree
    growth = pass(edit tree, edit rng)
    expect (tree.wood() - before.wood()) * 10 <= growth.sugar
    for number, branch in tree.branches {
      if before.branches.has(number) { continue }
      expect before.buds.any(bud => branch.base == bud.joint)
    }
  }

  cells = tree.branches.keys().flat_map(number => tree.cells_of(number))
  expect cells.all(cell => cell.is_in_sky()) and Set.of(cells).size == cells.size
  expect tree.branches.size > 20
}

test "a cut brings a tree that has stopped growing back into growth" {
  var tree = wild_tree(each(0..10), 60), rng = random.new(0)
  expect pass(edit tree, edit rng).shoots.is_empty()
  woken = tree.cut(3).woken
  expect pass(edit tree, edit rng).shoots.any(shoot => woken.has(shoot.from))
}

test "a stump sprouts again, at any age" {
  var tree = wild_tree(0, each(0, 10, 59)), rng = random.new(0)
  while tree.branches.keys().last() is some(number) and number != 1 { _ = tree.cut(number) }
  expect not pass(edit tree, edit rng).shoots.is_empty()
}

test "tying a tip down loosens its hold on the buds below" {
  var tree = Tree.sapling()
  tree.tie(3, :down)
  expect suppression(tree)[Joint { branch: 3, step: 2 }] == 30
}

test "the lower a tip points, on either side, the weaker its hold" {
  expect Heading.all.map(heading => dominance(heading)) == [10, 30, 60, 90, 120, 90, 60, 30, 10]
}

test "a trunk that storms have stripped, with nothing left to cut, sprouts by itself" {
  var tree = wild_tree(0, each(0, 10, 59)), rng = random.new(0)
  while tree.branches.keys().last() is some(number) and number != 1 { _ = tree.snap(number) }
  expect not pass(edit tree, edit rng).shoots.is_empty()
}

test "a tree takes decades to reach the top of the sky" {
  tree = wild_tree(each(0..10), 20)
  expect tree.branches.all((number, _) => tree.cells_of(number).all(cell => cell.y <= 15))
}

// Counts the steps from the ground to a joint.
fn steps_to(tree: Tree, joint: Joint) -> Int {
  joint.step + if tree.branches[joint.branch].base is some(base) { steps_to(tree, base) } else { 0 }
}

test "on a tree that's cut and tied, each shoot has its own bud, clear air and sap that reaches" {
  for game in winters(each(0..8)) {
    var tree = copy game.tree, rng = random.new(game.year)
    shoots = pass(edit tree, edit rng).shoots
    expect Set.of(shoots.map(shoot => shoot.from)).size == shoots.size

    var taken = Set.of(game.tree.branches.keys().flat_map(number => tree.cells_of(number)))
    for shoot in shoots {
      expect steps_to(tree, shoot.from) + shoot.length <= 9 + game.year / 4
      expect shoot.heading.rise >= 0
      for cell in grid.line(tree.cell_at(shoot.from), shoot.heading, shoot.length) {
        expect cell.is_in_sky() and cell.y >= 3 and not taken.has(cell)
        taken.add(cell)
      }
    }
  }
}

test "a woken bud pulls harder than any sleeping one could, for one summer only" {
  var tree = young_tree()
  woken = tree.cut(4).woken
  expect woken.all(joint => (vigor_at(tree, joint) else 0) > light.full_light)
  tree.grow([])
  expect woken.all(joint => (vigor_at(tree, joint) else 0) < light.full_light)
}
