// Shares a summer's sugar among the buds, by their light and by the tips that hold them back.
import random { Rng }
import ./grid { Cell, Heading }
import ./light { Canopy }
import ./tree {
  Bud, Joint, Number, Shoot, Tree, has_bud, has_budded, has_only_sprouted, has_shoots, is_below,
  total_length,
}

pub const sugar_per_step = 10
const shortest_shoot = 2
const longest_shoot = 4

// The tree opens one bud for each this much sugar, so that shoots don't all come out stunted.
pub const sugar_per_bud = 28

// Shoots stay clear of the grass.
const lowest_shoot = 3

// The bud at the end of a branch that nothing grows from. The stub that a cut or a break leaves
// there isn't a tip, since its bud is spent, unless it's one step long and so has a spare.
fn is_tip(tree: Tree, joint: Joint) -> Bool {
  joint.step == tree.branches[joint.branch].length
    and tree.is_end(joint.branch)
    and tree.buds.any(bud => bud.joint == joint)
}

// How strongly a tip holds back the buds below it. Tying a twig down weakens it.
table dominance(heading: Heading) -> Int {
  :upright                          => 120
  :steep_left or :steep_right       => 90
  :slanting_left or :slanting_right => 60
  :level_left or :level_right       => 30
  :drooping_left or :drooping_right => 10
}

// Says that the joint is on the way to the ground from a twig's end that can still grow.
spec fn is_under_growing_tip(tree: Tree, joint: Joint) -> Bool {
  any number, branch in tree.branches {
    tip = Joint { branch: number, step: branch.length }
    branch.base is not none
      and tree.age - branch.born < 4
      and has_bud(tree.buds, tip)
      and is_below(tree.branches, joint, tip)
      and joint != tip
  }
}

// How hard one twig's tip holds back one joint.
data Hold { twig: Number, joint: Joint, strength: Int }

// Each twig's tip suppresses the joints on its way down to the roots, the nearest ones most.
fn holds(tree: Tree) -> List<Hold> {
  claim every hold in result { is_under_growing_tip(tree, hold.joint) }

  var found = List<Hold>()
  for number, branch in tree.branches {
    tip = Joint { branch: number, step: branch.length }
    if not (tree.is_twig(branch) and is_tip(tree, tip)) { continue }
    for distance, joint in tree.joints_below(tip) {
      if distance > 0 {
        strength = dominance(branch.heading) / (distance + 1)
        found.push(Hold { twig: number, joint, strength })
      }
    }
  }

  found
}

// Adds up the holds on each joint.
fn suppression(tree: Tree) -> Map<Joint, Int> {
  claim every joint, _ in result { is_under_growing_tip(tree, joint) }

  var held = Map<Joint, Int>()
  for hold in holds(tree) { held.get_or_insert(hold.joint, 0) += hold.strength }
  held
}

spec fn holds_hardest(tree: Tree, twig: Number, joint: Joint) -> Bool {
  any hardest in holds(tree) {
    hardest.twig == twig and hardest.joint == joint and every other in holds(tree) {
      if other.joint == joint {
        other.strength < hardest.strength
          or (other.strength == hardest.strength and other.twig >= twig)
      }
    }
  }
}

// Returns the twig that holds a joint back hardest, or the lowest number of several that tie.
fn hardest_holder(tree: Tree, joint: Joint) -> Number? {
  claim if result is some(twig) {
    holds_hardest(tree, twig, joint)
  } else {
    every hold in holds(tree) { hold.joint != joint }
  }

  holds(tree).filter(hold => hold.joint == joint).min_by(hold => (-hold.strength, hold.twig))?.twig
}

// What a sleeping bud loses in vigor: for each year that it has slept, at a tip or elsewhere, and
// for each year of the tree's age.
const tip_slumber_per_year = 3
const side_slumber_per_year = 6
const slumber_per_tree_year = 2

// The most that it can lose, for each step of the tree's wood.
const deepest_slumber_per_step = 3

// A tree with little wood left stirs even its oldest buds, so that a storm can't end the game.
fn deepest_slumber(tree: Tree) -> Int { deepest_slumber_per_step * tree.wood() }

// The roots lift sap this many steps at first, and one step farther every few years.
const first_reach = 9
const years_per_step_of_reach = 4

// Returns how many more steps the roots could lift sap past a joint. They reach farther as they
// spread, which is what makes a tall tree take decades.
fn reach_past(tree: Tree, joint: Joint) -> Int {
  first_reach + tree.age / years_per_step_of_reach - tree.joints_below(joint).size
}

// How hard a bud pulls on the sugar. One whose vigor isn't above zero stays shut.
fn vigor(tree: Tree, bud: Bud, sunlight: Int, held_back: Int) -> Int {
  if bud.is_awake { return sunlight + light.full_light }

  // Buds sleep more deeply the longer they've slept and the older the tree is, so a tree that's
  // never cut slows to a stop.
  years_asleep = tree.age_of(tree.branches[bud.joint.branch])
  per_year = if is_tip(tree, bud.joint) { tip_slumber_per_year } else { side_slumber_per_year }
  slumber = per_year * years_asleep + slumber_per_tree_year * tree.age
  sunlight - held_back - min(slumber, deepest_slumber(tree))
}

fn stirs(tree: Tree, bud: Bud, sunlight: Int, held_back: Int) -> Bool {
  vigor(tree, bud, sunlight, held_back) > 0
}

spec fn sunlight_on(tree: Tree, bud: Bud) -> Int { Canopy(tree).light_at(tree.cell_at(bud.joint)) }

spec fn vigor_of(tree: Tree, bud: Bud) -> Int {
  vigor(tree, bud, sunlight_on(tree, bud), suppression(tree).get(bud.joint) else 0)
}

spec fn has_vigor(tree: Tree, joint: Joint, amount: Int) -> Bool {
  any bud in tree.buds { bud.joint == joint and vigor_of(tree, bud) == amount }
}

data Contender { joint: Joint, vigor: Int }

// Returns the buds that would open if there were sugar and room for all, the strongest first.
fn contenders(tree: Tree, canopy: Canopy) -> List<Contender> {
  proved require identical(canopy, Canopy(tree))
  claim every contender in result {
    has_vigor(tree, contender.joint, contender.vigor) and contender.vigor > 0
  }

  claim every bud in tree.buds {
    if vigor_of(tree, bud) > 0 {
      any contender in result {
        contender.joint == bud.joint and contender.vigor == vigor_of(tree, bud)
      }
    }
  }

  claim every later in 0..result.size {
    every sooner in 0..later { result[sooner].vigor >= result[later].vigor }
  }

  held = suppression(tree)
  tree.buds
    .map(bud => {
      sunlight = canopy.light_at(tree.cell_at(bud.joint))
      Contender { joint: bud.joint, vigor: vigor(tree, bud, sunlight, held.get(bud.joint) else 0) }
    })
    .filter(contender => contender.vigor > 0)
    .sorted_by(contender => -contender.vigor)
}

// Returns how many steps a shoot could take before it left the picture or ran into other wood.
fn room(taken: Set<Cell>, foot: Cell, heading: Heading) -> Int {
  claim result <= longest_shoot

  for step in 1..=longest_shoot {
    for cell in grid.line(foot.moved(heading, step - 1), heading, 1) {
      if not cell.is_in_picture() or cell.y < lowest_shoot or taken.has(cell) { return step - 1 }

      // Past its first step, a shoot also keeps a gap, so that the silhouette stays readable.
      if step > 1 and [-1, 1].any(side => taken.has(Cell { ..cell, x: cell.x + side })) {
        return step - 1
      }
    }
  }

  longest_shoot
}

const widest_turn = 2  // in notches from the branch's own heading

// A heading's appeal is the light that it leads to, adjusted by these.
const appeal_per_step_of_room = 10
const appeal_of_rising = 10
const appeal_lost_per_notch = 5
const random_appeal_range = 50

// A shoot leaves its branch at a small angle, toward open air and light. It never points down.
fn choose_heading(
  parent: Heading,
  foot: Cell,
  taken: Set<Cell>,
  canopy: Canopy,
  edit rng: Rng,
) -> Heading? {
  var best: Heading? = none, best_appeal = 0
  for notches in -widest_turn..=widest_turn {
    heading = parent.turned(notches) else continue
    steps = room(taken, foot, heading)
    if heading.rise < 0 or steps < shortest_shoot { continue }
    appeal = canopy.light_at(foot.moved(heading, shortest_shoot))
      + appeal_per_step_of_room * steps
      + appeal_of_rising * heading.rise
      - appeal_lost_per_notch * notches.abs()
      + rng.below(random_appeal_range)
    if best is none or appeal > best_appeal {
      best = heading
      best_appeal = appeal
    }
  }

  best
}

// A bud that will open, with the most that its shoot has room for.
data Opening { joint: Joint, heading: Heading, vigor: Int, room: Int }

// The buds that had a turn at the sugar: those that open, and those that found no room.
data Turns { openings: List<Opening>, hemmed_in: List<Joint> }

spec fn had_turn(openings: [Opening], hemmed_in: [Joint], joint: Joint) -> Bool {
  hemmed_in.has(joint) or any opening in openings { opening.joint == joint }
}

// Opens up to `wanted` buds, the strongest first, passing over any that are hemmed in or too far
// from the roots.
fn open_buds(tree: Tree, wanted: Size, edit rng: Rng) -> Turns {
  claim result.openings.size <= wanted
  claim every opening in result.openings {
    has_bud(tree.buds, opening.joint) and opening.room <= longest_shoot
  }

  claim every opening in result.openings {
    has_vigor(tree, opening.joint, opening.vigor)
      and opening.vigor > 0
      and reach_past(tree, opening.joint) >= 2
  }

  // A bud that stirs, and that the sap reaches, misses its turn only if buds that are at least as
  // strong have taken all the sugar.
  claim every bud in tree.buds {
    if vigor_of(tree, bud) > 0 and reach_past(tree, bud.joint) >= 2 {
      had_turn(result.openings, result.hemmed_in, bud.joint)
        or (result.openings.size == wanted
          and every opening in result.openings { opening.vigor >= vigor_of(tree, bud) })
    }
  }

  canopy = Canopy(tree)
  var taken = Set.of(tree.branches.keys().flat_map(number => tree.cells_of(number)))
  var openings = List<Opening>(), hemmed_in = List<Joint>()
  queue = contenders(tree, canopy)
  for turn, contender in queue {
    invariant every earlier in queue[..turn] {
      reach_past(tree, earlier.joint) < 2 or had_turn(openings, hemmed_in, earlier.joint)
    }

    invariant every opening in openings {
      has_vigor(tree, opening.joint, opening.vigor)
        and every later in turn..queue.size { opening.vigor >= queue[later].vigor }
    }

    if openings.size == wanted { break }
    reach = reach_past(tree, contender.joint)
    if reach < shortest_shoot { continue }
    foot = tree.cell_at(contender.joint)
    parent = tree.branches[contender.joint.branch].heading
    heading = choose_heading(parent, foot, taken, canopy, edit rng) else {
      hemmed_in.push(contender.joint)
      continue
    }

    steps = min(room(taken, foot, heading), reach)
    taken.extend(grid.line(foot, heading, steps))
    openings.push(Opening { joint: contender.joint, heading, vigor: contender.vigor, room: steps })
  }

  Turns { openings, hemmed_in }
}

// Gives each opening the shortest shoot, and then deals out the other steps one at a time, each to
// the shoot with the most vigor for its length.
fn share_out(openings: [Opening], steps: Int) -> List<Shoot> {
  proved require shortest_shoot * openings.size <= steps
  claim result.sum(shoot => shoot.length) <= steps
  claim result.size == openings.size
  claim every at, shoot in result {
    shoot.from == openings[at].joint
      and shortest_shoot <= shoot.length <= max(openings[at].room, shortest_shoot)
  }

  var shoots = openings.map(opening => {
    Shoot { from: opening.joint, heading: opening.heading, length: shortest_shoot }
  })

  var left = steps - shortest_shoot * openings.size
  while left > 0 {
    invariant left >= 0 and shoots.sum(shoot => shoot.length) + left == steps

    var hungriest: Int? = none, most = -1
    for at, opening in openings {
      hunger = opening.vigor / shoots[at].length
      if shoots[at].length < opening.room and hunger > most {
        hungriest = at
        most = hunger
      }
    }

    fed = hungriest else break
    shoots[fed].length += 1
    left -= 1
  }

  shoots
}

pub data Growth {
  sugar: Size,
  shoots: List<Shoot>,
  hemmed_in: List<Joint> = [],  // the buds whose turn came, but that had no room
}

// Says that `after` is `before` one summer on, with new wood that the sugar paid for, at 10 a step.
pub spec fn has_grown(after: Tree, before: Tree, growth: Growth) -> Bool {
  after.age == before.age + 1
    and has_only_sprouted(after, before)
    and has_shoots(after, before, growth.shoots)
    and has_budded(after, before, growth.shoots)
    and 10 * (total_length(after.branches) - total_length(before.branches)) <= growth.sugar
}

spec fn can_open(tree: Tree, bud: Bud) -> Bool {
  vigor_of(tree, bud) > 0 and reach_past(tree, bud.joint) >= 2
}

// Says that the summer opened all the buds that it can pay for, and none that's weaker than this.
spec fn is_outbid(tree: Tree, growth: Growth, bud: Bud) -> Bool {
  growth.shoots.size == growth.sugar / 28 and every shoot in growth.shoots {
    any rival in tree.buds {
      rival.joint == shoot.from and vigor_of(tree, rival) >= vigor_of(tree, bud)
    }
  }
}

// Says that each shoot came from a bud that could open, and that every other such bud either found
// no room or was outbid.
pub spec fn has_taken_turns(tree: Tree, growth: Growth) -> Bool {
  (every shoot in growth.shoots {
    any bud in tree.buds { bud.joint == shoot.from and can_open(tree, bud) }
  })
    and every bud in tree.buds {
      if can_open(tree, bud) and every shoot in growth.shoots { shoot.from != bud.joint } {
        growth.hemmed_in.has(bud.joint) or is_outbid(tree, growth, bud)
      }
    }
}

pub fn pass(edit tree: Tree, edit rng: Rng) -> Growth {
  claim has_taken_turns(old tree, result)
  claim has_grown(tree, old tree, result)
  claim result.sugar == light.spare_sugar(old tree)
  claim 28 * result.shoots.size <= result.sugar
  claim every shoot in result.shoots { 2 <= shoot.length <= 4 }

  sugar = light.spare_sugar(tree)
  turns = open_buds(tree, sugar / sugar_per_bud, edit rng)
  shoots = share_out(turns.openings, sugar / sugar_per_step)
  tree.grow(shoots)
  Growth { sugar, shoots, hemmed_in: turns.hemmed_in }
}

// What a summer does with a bud. One that stays shut has the first of these reasons that's true.
pub type Fate =
  | grows(Shoot)
  | too_far
  | too_deeply_asleep
  | too_shaded
  | held_back(Number)
  | too_little_sugar
  | hemmed_in

pub data Prospect { sunlight: Int, fate: Fate }

// Says that a bud is said to grow just when it does, and otherwise that its reason is true and that
// no earlier one is.
spec fn is_true_fate(tree: Tree, growth: Growth, bud: Bud, fate: Fate) -> Bool {
  is_shut = every shoot in growth.shoots { shoot.from != bud.joint }
  is_in_reach = reach_past(tree, bud.joint) >= 2
  stirs_in_full_light = vigor(tree, bud, 100, 0) > 0
  stirs_if_not_held = vigor(tree, bud, sunlight_on(tree, bud), 0) > 0
  match fate {
    :grows(shoot) => growth.shoots.has(shoot) and shoot.from == bud.joint
    :too_far => is_shut and not is_in_reach
    :too_deeply_asleep => is_shut and is_in_reach and not stirs_in_full_light
    :too_shaded => is_shut and is_in_reach and stirs_in_full_light and not stirs_if_not_held
    :held_back(twig) => is_shut
      and is_in_reach
      and stirs_if_not_held
      and vigor_of(tree, bud) <= 0
      and holds_hardest(tree, twig, bud.joint)
    :too_little_sugar => is_shut and can_open(tree, bud) and is_outbid(tree, growth, bud)
    :hemmed_in => is_shut and can_open(tree, bud) and growth.hemmed_in.has(bud.joint)
  }
}

// Explains a summer's growth for one bud. The tree is the one that the summer began with.
pub fn prospect(tree: Tree, growth: Growth, bud: Bud) -> Prospect {
  proved require has_taken_turns(tree, growth) and tree.buds.has(bud)
  claim result.sunlight == sunlight_on(tree, bud)
  claim is_true_fate(tree, growth, bud, result.fate)

  sunlight = Canopy(tree).light_at(tree.cell_at(bud.joint))
  Prospect { sunlight, fate: fate_of(tree, growth, bud, sunlight) }
}

fn fate_of(tree: Tree, growth: Growth, bud: Bud, sunlight: Int) -> Fate {
  if growth.shoots.first_where(shoot => shoot.from == bud.joint) is some(shoot) {
    return :grows(shoot)
  }

  if reach_past(tree, bud.joint) < shortest_shoot { return :too_far }
  if not stirs(tree, bud, light.full_light, held_back: 0) { return :too_deeply_asleep }
  if not stirs(tree, bud, sunlight, held_back: 0) { return :too_shaded }

  held_back = suppression(tree).get(bud.joint) else 0
  if not stirs(tree, bud, sunlight, held_back) {
    return :held_back(hardest_holder(tree, bud.joint) else panic("only a tip holds a bud back"))
  }

  if growth.hemmed_in.has(bud.joint) { :hemmed_in } else { :too_little_sugar }
}
