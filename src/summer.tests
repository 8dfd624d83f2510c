import random
import ./samples { wild_tree, winters, young_tree }

fn vigor_at(tree: Tree, joint: Joint) -> Int? {
  contenders(tree, Canopy(tree)).first_where(bud => bud.joint == joint)?.vigor
}

test "a growing tip holds back the buds below it, the nearest ones most" {
  held = suppression(Tree.sapling())
  expect held.get(Joint { branch: 3, step: 3 }) is none
  expect held[Joint { branch: 3, step: 2 }] == 45
  expect held[Joint { branch: 3, step: 1 }] == 30
  expect held[Joint { branch: 1, step: 3 }] == 22 + 30  // by both tips
}

test "a cut lifts a tip's hold on the buds below, and the stub doesn't take its place" {
  var tree = Tree.sapling()
  tree.grow([Shoot { from: Joint { branch: 3, step: 3 }, heading: :steep_right, length: 3 }])
  below = Joint { branch: 3, step: 2 }
  expect suppression(tree)[below] == 18

  _ = tree.cut(4)
  expect suppression(tree).get(below) == none
  expect suppression(tree)[Joint { branch: 1, step: 3 }] == 30  // by branch 2 alone
}

test "tips are stronger than side buds, and a shaded, suppressed bud stays shut" {
  sapling = Tree.sapling()
  expect vigor_at(sapling, Joint { branch: 3, step: 3 }) == 100 - 2
  expect vigor_at(sapling, Joint { branch: 3, step: 2 }) == 88 - 45 - 2
  expect vigor_at(sapling, Joint { branch: 1, step: 3 }) == 61 - 52 - 8
  expect vigor_at(young_tree(), Joint { branch: 1, step: 3 }) is none
}

test "the more vigorous bud gets the longer shoot, as far as it has room" {
  joint = Joint { branch: 1, step: 1 }
  strong = Opening { joint, heading: :upright, vigor: 100, room: 4 }
  weak = Opening { ..strong, vigor: 30 }
  expect share_out([weak, strong], 6).map(shoot => shoot.length) == [2, 4]
  expect share_out([weak, Opening { ..strong, room: 3 }], 6).map(shoot => shoot.length) == [3, 3]
  expect share_out([weak, strong], 99).map(shoot => shoot.length) == [4, 4]
}

test "for sixty years, shoots come from buds, are paid for and have the sky to themselves" {
  var tree = Tree.sapling(), rng = random.new(each(0..10))
  for _ in 0..60 {
    before = copy tree
    growth = pass(edit tree, edit rng)
    expect (tree.wood() - before.wood()) * 10 <= growth.sugar
    for number, branch in tree.branches {
      if before.branches.has(number) { continue }
      expect before.buds.any(bud => branch.base == bud.joint)
    }
  }

  cells = tree.branches.keys().flat_map(number => tree.cells_of(number))
  expect cells.all(cell => cell.is_in_picture()) and Set.of(cells).size == cells.size
  expect tree.branches.size > 20
}

test "a cut brings a tree that has stopped growing back into growth" {
  var tree = wild_tree(each(0..10), 60), rng = random.new(0)
  expect pass(edit tree, edit rng).shoots.is_empty()
  woken = tree.cut(3).woken
  expect pass(edit tree, edit rng).shoots.any(shoot => woken.has(shoot.from))
}

test "a stump sprouts again, at any age" {
  var tree = wild_tree(0, each(0, 10, 59)), rng = random.new(0)
  while tree.branches.keys().last() is some(number) and number != 1 { _ = tree.cut(number) }
  expect not pass(edit tree, edit rng).shoots.is_empty()
}

test "tying a tip down loosens its hold on the buds below" {
  var tree = Tree.sapling()
  tree.tie(3, :down)
  expect suppression(tree)[Joint { branch: 3, step: 2 }] == 30
}

test "the lower a tip points, on either side, the weaker its hold" {
  expect Heading.all.map(heading => dominance(heading)) == [10, 30, 60, 90, 120, 90, 60, 30, 10]
}

test "a trunk that storms have stripped, with nothing left to cut, sprouts by itself" {
  var tree = wild_tree(0, each(0, 10, 59)), rng = random.new(0)
  while tree.branches.keys().last() is some(number) and number != 1 { _ = tree.snap(number) }
  expect not pass(edit tree, edit rng).shoots.is_empty()
}

test "a tree takes decades to reach the top of the picture" {
  tree = wild_tree(each(0..10), 20)
  expect tree.branches.all((number, _) => tree.cells_of(number).all(cell => cell.y <= 15))
}

// Counts the steps from the ground to a joint.
fn steps_to(tree: Tree, joint: Joint) -> Int {
  joint.step + if tree.branches[joint.branch].base is some(base) { steps_to(tree, base) } else { 0 }
}

test "on a tree that's cut and tied, each shoot has its own bud, clear air and sap that reaches" {
  for game in winters(each(0..8), with_snips: each(false, true)) {
    var tree = copy game.tree, rng = random.new(game.year)
    shoots = pass(edit tree, edit rng).shoots
    expect Set.of(shoots.map(shoot => shoot.from)).size == shoots.size

    var taken = Set.of(game.tree.branches.keys().flat_map(number => tree.cells_of(number)))
    for shoot in shoots {
      expect steps_to(tree, shoot.from) + shoot.length <= 9 + game.year / 4
      expect shoot.heading.rise >= 0
      for cell in grid.line(tree.cell_at(shoot.from), shoot.heading, shoot.length) {
        expect cell.is_in_picture() and cell.y >= 3 and not taken.has(cell)
        taken.add(cell)
      }
    }
  }
}

test "a woken bud pulls harder than any sleeping one could, for one summer only" {
  var tree = young_tree()
  woken = tree.cut(4).woken
  expect woken.all(joint => (vigor_at(tree, joint) else 0) > light.full_light)
  tree.grow([])
  expect woken.all(joint => (vigor_at(tree, joint) else 0) < light.full_light)
}

test "the twig that holds a bud hardest is named, and the lowest number on a tie" {
  var tree = Tree.sapling()
  fork = Joint { branch: 1, step: 3 }
  expect hardest_holder(tree, fork) == 2  // Its tip is the nearer.
  tree.tie(2, :down)
  expect hardest_holder(tree, fork) == 3
  expect hardest_holder(tree, Joint { branch: 3, step: 3 }) is none

  // A new twig takes the number 2, so it's the lower but the later of two that hold alike.
  _ = tree.cut(2)
  tree.grow([Shoot { from: fork, heading: :steep_left, length: 3 }])
  expect tree.branches.keys() == [1, 3, 2] and hardest_holder(tree, fork) == 2
}

// What follows is a slow model of the reasons, which shares none of the summer's code.

// Counts the steps from a joint down to another, if that's on its way to the ground.
fn steps_down(tree: Tree, from: Joint, to: Joint) -> Int? {
  if from.branch == to.branch and from.step >= to.step { return from.step - to.step }
  from.step + (try steps_down(tree, try tree.branches[from.branch].base, to))
}

fn model_is_tip(tree: Tree, joint: Joint) -> Bool {
  joint.step == tree.branches[joint.branch].length
    and tree.branches.all((_, other) => other.base?.branch != joint.branch)
    and tree.buds.any(bud => bud.joint == joint)
}

// Returns how hard each twig holds a joint back, in the order of their numbers.
fn model_holds(tree: Tree, joint: Joint) -> List<(Number, Int)> {
  tree.branches.keys().sorted().filter_map(number => {
    twig = tree.branches[number]
    tip = Joint { branch: number, step: twig.length }
    if number == 1 or tree.age - twig.born >= 4 or tip == joint { return none }
    distance = try steps_down(tree, tip, joint)
    if not model_is_tip(tree, tip) { return none }
    (number, [10, 30, 60, 90, 120, 90, 60, 30, 10][Int(twig.heading)] / (distance + 1))
  })
}

fn model_vigor(tree: Tree, bud: Bud, sunlight: Int, held_back: Int) -> Int {
  if bud.is_awake { return sunlight + 100 }
  years = tree.age - tree.branches[bud.joint.branch].born
  each_year = if model_is_tip(tree, bud.joint) { 3 } else { 6 }
  sunlight - held_back - min(each_year * years + 2 * tree.age, 3 * tree.wood())
}

// Says whether a shoot of so many steps would be in the picture, off the grass and clear of the
// rest.
fn model_fits(taken: Set<Cell>, foot: Cell, heading: Heading, steps: Int) -> Bool {
  cells = grid.line(foot, heading, steps)
  past_first_step = cells[cells.size / steps..]
  cells.all(cell => cell.x.abs() <= 36 and 3 <= cell.y <= 22 and not taken.has(cell))
    and past_first_step.all(cell => {
      not taken.has(Cell { ..cell, x: cell.x - 1 })
        and not taken.has(Cell { ..cell, x: cell.x + 1 })
    })
}

// Works out each bud's fate. Only the ways and lengths of the shoots are taken from `shoots`.
fn model_fates(tree: Tree, shoots: [Shoot]) -> Map<Joint, Fate> {
  canopy = Canopy(tree)
  sap = 9 + tree.age / 4
  var fates = Map<Joint, Fate>(), stirring = List<(Joint, Int)>()
  for bud in tree.buds {
    sunlight = canopy.light_at(tree.cell_at(bud.joint))
    tips = model_holds(tree, bud.joint)
    pull = model_vigor(tree, bud, sunlight, tips.sum(tip => tip.1))
    if steps_to(tree, bud.joint) + 2 > sap {
      fates[bud.joint] = :too_far
    } else if model_vigor(tree, bud, 100, 0) <= 0 {
      fates[bud.joint] = :too_deeply_asleep
    } else if model_vigor(tree, bud, sunlight, 0) <= 0 {
      fates[bud.joint] = :too_shaded
    } else if pull <= 0 {
      fates[bud.joint] = :held_back(tips.sorted_by(tip => -tip.1)[0].0)
    } else {
      stirring.push((bud.joint, pull))
    }
  }

  var taken = Set.of(tree.branches.keys().flat_map(number => tree.cells_of(number)))
  var sugar = light.spare_sugar(tree)
  for (joint, _) in stirring.sorted_by(bud => -bud.1) {
    foot = tree.cell_at(joint)
    parent = tree.branches[joint.branch].heading
    ways = Heading.all.filter(way => way.rise >= 0 and (Int(way) - Int(parent)).abs() <= 2)
    if sugar < 28 {
      fates[joint] = :too_little_sugar
    } else if not ways.any(way => model_fits(taken, foot, way, 2)) {
      fates[joint] = :hemmed_in
    } else {
      shoot = shoots.first_where(one => one.from == joint) else panic("this bud should open")
      fates[joint] = :grows(shoot)
      sugar -= 28

      // It keeps all the room that it could use, whether or not the sugar then stretches to that.
      longest = [2, 3, 4].last_where(steps => {
        model_fits(taken, foot, shoot.heading, steps) and steps_to(tree, joint) + steps <= sap
      })

      taken.extend(grid.line(foot, shoot.heading, longest else panic("this shoot has no room")))
    }
  }

  fates
}

test "in any year of a game, each bud's fate is what a slow model gives" {
  var seen = List<Fate>()
  with_snips = each(false, true)
  for seed in 0..6 {
    for game in winters(seed, with_snips) {
      coming = game.forecast().year
      fates = model_fates(coming.in_spring, coming.growth.shoots)
      for bud in game.tree.buds { expect coming.prospect(bud).fate == fates[bud.joint] }
      seen.append(fates.values())
    }
  }

  expect seen.any(fate => fate is :grows(_)) and seen.any(fate => fate is :held_back(_))
  expect Set.of(seen)
    .has_all(Set.of([Fate.too_far, :too_deeply_asleep, :too_shaded, :too_little_sugar, :hemmed_in]))
}
