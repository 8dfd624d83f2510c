import ./samples { at, level_flight, wild_tree, winters, young_tree }

test "a cut takes the branch and what grows from it, with their buds" {
  var tree = young_tree()
  expect tree.cut(4).fallen.branches == [4, 6]
  expect tree.branches.keys() == [1, 2, 3, 5]
  expect tree.buds.all(bud => tree.branches.has(bud.joint.branch))
}

test "a cut wakes the two nearest sleeping buds below it, and the next cut the two after those" {
  var tree = young_tree()
  expect tree.cut(4).woken == [at(3, 1), at(1, 3)]  // 4 and 5 used up the buds above these.
  expect tree.cut(5).woken == [at(1, 2), at(1, 1)]
  expect tree.buds.count(bud => bud.is_awake) == 4
}

test "the trunk and a branch that isn't there can't be cut" {
  var tree = young_tree()
  expect tree.cut(1) fails :is_trunk
  expect tree.cut(each(0, -1, 7)) fails :no_such_branch
  expect tree == young_tree()
}

test "a cut branch's number is used again" {
  var tree = young_tree()
  _ = tree.cut(2)
  tree.grow([Shoot { from: at(1, 2), heading: :steep_left, length: 2 }])
  expect tree.branches[2].base == at(1, 2)
}

// A slow model, which works upward from the cut where the code works downward from each branch.
fn family(tree: Tree, number: Number) -> Set<Number> {
  var members = Set.of([number])
  for child, branch in tree.branches {
    if branch.base?.branch == number { members.add_all(family(tree, child)) }
  }

  members
}

test "any cut on a grown tree takes one family, wakes a bud and moves nothing" {
  before = wild_tree(each(0..4), each(5, 20, 60))
  for number, _ in before.branches {
    if number == trunk { continue }
    var after = copy before
    expect not after.cut(number).woken.is_empty()
    expect Set.of(after.branches.keys())
      == Set.of(before.branches.keys()).difference(family(before, number))
    expect after.branches.all((other, _) => after.cells_of(other) == before.cells_of(other))
  }
}

test "a tie bends one branch, carries what grows from it, and leaves the rest" {
  var tree = young_tree()
  tree.tie(4, :down)
  expect tree.branches[4].heading == :slanting_right
  expect tree.cells_of(4).last() == Cell { x: 9, y: 10 }
  expect tree.cells_of(6) == [Cell { x: 5, y: 9 }, Cell { x: 5, y: 10 }]
  unmoved = each(1, 2, 3, 5)
  expect tree.cells_of(unmoved) == young_tree().cells_of(unmoved)
}

test "a tie is refused for the trunk, a missing branch, or a way that it can't bend" {
  var tree = young_tree()
  expect tree.tie(1, :left) fails :is_trunk
  expect tree.tie(9, :left) fails :no_such_branch
  expect tree.tie(6, :up) fails :wont_bend
  expect tree == young_tree()
}

test "wood is too stiff to tie from its tenth year" {
  var tree = Tree.sapling()
  for _ in 0..9 { tree.grow([]) }
  tree.tie(2, :down)
  tree.grow([])
  expect tree.tie(2, :down) fails :too_stiff
}

test "a tie can't push a limb into the ground" {
  var tree = Tree.sapling()
  tree.grow([Shoot { from: at(1, 1), heading: :level_left, length: 2 }])
  before = copy tree
  expect tree.tie(4, :down) fails :out_of_picture
  expect tree == before
}

// The sapling, with branch 3 tied down by some notches, and then a shoot on its tip.
fn carrying(notches: Int, heading: Heading, length: Int) -> Tree {
  var tree = Tree.sapling()
  for _ in 0..notches { tree.tie(3, :down) }
  tree.grow([Shoot { from: at(3, 3), heading, length }])
  tree
}

test "a tie can carry a shoot to the edge of the picture, and no farther" {
  (notches, heading, longest, pull, tip) = each(
    (0, Heading.level_right, 15, Pull.down, Cell { x: 36, y: 7 }),
    (0, Heading.level_left, 18, Pull.up, Cell { x: -36, y: 7 }),
    (1, Heading.drooping_right, 3, Pull.down, Cell { x: 12, y: 1 }),
    (2, Heading.upright, 15, Pull.up, Cell { x: 6, y: 22 }),
  )
  var fitting = carrying(notches, heading, longest)
  fitting.tie(3, pull)
  expect fitting.cells_of(4).last() == tip

  var too_long = carrying(notches, heading, longest + 1)
  expect too_long.tie(3, pull) fails :out_of_picture
}

test "a kite hangs where its path first meets a twig" {
  var tree = young_tree()
  expect tree.fly(level_flight(:diamond, 9)) == 6
  expect tree.branches[6].snag is some(snag) and tree.kite_cell(6, snag) == Cell { x: 4, y: 9 }
}

test "a kite passes a twig that's taken, and is lost if it meets no other" {
  var tree = young_tree()
  expect List.filled_by(3, _ => tree.fly(level_flight(:diamond, 9))) == [6, 4, none]
}

test "a kite slides past old wood, and flies over a tree that's too short" {
  var tree = young_tree()
  tree.grow([])
  before = copy tree
  expect tree.fly(level_flight(:diamond, each(3, 11))) is none
  expect tree == before
}

test "a cut brings down the kites on the limb, and no others" {
  var tree = young_tree()
  _ = tree.fly(level_flight(:box, 9))
  _ = tree.fly(level_flight(:fish, 5))
  expect tree.cut(4).fallen.kites.map(kite => kite.kind) == [:box]
  expect tree.branches[2].snag?.kite.kind == :fish
}

test "a kite stays on its branch through a tie" {
  var tree = Tree.sapling()
  tree.tie(3, :down)
  expect tree.fly(level_flight(:box, 7)) == 3
  tree.tie(3, :up)
  expect tree.branches[3].snag is some(snag) and tree.kite_cell(3, snag) == Cell { x: 3, y: 7 }
}

test "a shoot catches kites for four springs, and the trunk never does" {
  var tree = Tree.sapling()
  expect tree.fly(level_flight(:diamond, 3)) is none  // The trunk is only a year old.
  tree.grow([Shoot { from: at(3, 3), heading: :upright, length: 2 }])
  springs_missed = each(0..6)
  for _ in 0..springs_missed { tree.grow([]) }
  expect (tree.fly(level_flight(:diamond, 9)) == 4) == (springs_missed < 4)
}

test "a snip takes the last step and its bud, and wakes buds from the new end down" {
  var tree = Tree.sapling()
  for _ in 0..each(0, 30) { tree.grow([]) }
  expect tree.snip(3) == Snip { kite: none, woken: [at(3, 2), at(3, 1)] }
  expect tree.branches[3].length == 2 and tree.buds.all(bud => bud.joint != at(3, 3))
  expect tree.snip(3).woken == [at(1, 3), at(1, 2)]
}

test "a snip can end a branch at a fork, and brings no spent bud back" {
  var tree = young_tree()
  _ = tree.snap(4)
  expect tree.snip(3).woken == [at(3, 1), at(1, 3)]  // 5 used up the bud at the new end.
  expect tree.cells_of(5) == young_tree().cells_of(5)
}

test "a snip is refused for the trunk, a missing branch, one step, or an end that bears a branch" {
  var tree = young_tree()
  for number in [2, 4, 4] { _ = tree.snip(number) }
  before = copy tree
  expect tree.snip(1) fails :is_trunk
  expect tree.snip(each(0, -1, 7)) fails :no_such_branch
  expect tree.snip(each(2, 4)) fails :too_short  // 4 bears a branch as well.
  expect tree.snip(3) fails :end_bears_branch(4)
  expect tree == before
}

// The sapling, with branch 3 tied down so that each step fills two cells, and a kite on one of
// them.
fn with_kite_on_cell(cell: Int) -> Tree {
  var tree = Tree.sapling()
  tree.tie(3, :down)
  _ = tree.fly(Flight { ..level_flight(:box, 0), path: [tree.cells_of(3)[cell]] })
  tree
}

test "a snip brings down a kite on either cell of the last step, which frees the twig" {
  cell = each(0..6)
  var tree = with_kite_on_cell(cell)
  expect (tree.snip(3).kite is not none) == (cell >= 4)
  expect tree.can_snag(tree.branches[3]) == (cell >= 4)
}

test "a snip brings down a kite that a tie has slid onto the last step" {
  cell = each(0..6)
  var tree = with_kite_on_cell(cell)
  tree.tie(3, :up)
  expect (tree.snip(3).kite is not none) == (cell >= 2)
}

test "any snip in a game takes one step and what's on it, and moves nothing" {
  for game in winters(each(0..4), with_snips: each(false, true)) {
    before = game.tree
    for number, branch in before.branches {
      var after = copy before
      snip = after.snip(number) catch _ { continue }
      left = after.cells_of(number)
      expect after.wood() == before.wood() - 1
      expect left.last() == before.cell_at(at(number, branch.length - 1))
      expect before.branches.all((other, was) => {
        other == number
          or (after.branches[other] == was and after.cells_of(other) == before.cells_of(other))
      })

      snag = branch.snag else continue
      hung_at = before.kite_cell(number, snag)
      if after.branches[number].snag is some(kept) {
        expect snip.kite is none and after.kite_cell(number, kept) == hung_at
      } else {
        expect snip.kite == snag.kite and not left.has(hung_at)
      }
    }
  }
}
