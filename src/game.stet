// Sixty years on the hill: what each winter allows, how a year passes, and the score.
import random { Rng }
import ./grid { Cell, Pull, point_of }
import ./kites { Flight, Kite }
import ./light
import ./storm { Break, Wind, has_blown, is_next_to_snap }
import ./summer { Growth, Prospect, has_grown, has_taken_turns }
import ./tree {
  Bud, Cut, Joint, Number, Snip, Tree, can_snip, can_tie, catches_before, grows_from_last_step,
  has_bud, has_no_free_twig_at, has_same_wood, has_woken, is_cell_of, is_free_twig, is_limb,
  is_outcome_of_snip, is_snipped, is_tied, is_without_limb, keeps_other_buds, kites_move_no_joint,
  place_of, trunk,
}

pub const last_year = 60
pub const cuts_each_winter = 3
pub const ties_each_winter = 2

pub data Catch { kite: Kite, year: Int }

// Each year begins with its winter, which is when the player moves.
pub type Game {
  pub readonly seed: Int,
  pub readonly year: Int = 1,
  pub readonly tree: Tree = Tree.sapling(),
  pub readonly cuts_left: Int = cuts_each_winter,
  pub readonly ties_left: Int = ties_each_winter,
  pub readonly collection: List<Catch> = [],  // every kite ever caught, even if it's since fallen
  pub readonly festival_points: Int = 0,
}
  // Claims spell out the rules' numbers, so that a change to a constant can't pass unnoticed.
  claim 1 <= @year <= 61
  claim @tree.age == @year  // The tree has had one summer for each year.
  claim 0 <= @cuts_left <= 3 and 0 <= @ties_left <= 2

pub fn Game.new(seed: Int) -> Game { Game { seed } }

pub fn Game.is_over(self) -> Bool {
  claim result == (@year == 61)

  @year > last_year
}

pub fn Game.score(self) -> Int {
  @collection.sum(caught => caught.kite.kind.points) + @festival_points
}

pub type Spent = no_cuts_left | no_ties_left

pub spec fn allows_cut(game: Game, number: Number) -> Bool {
  game.cuts_left > 0 and number != trunk and game.tree.branches.has(number)
}

// Says that `after` is `before` with one cut spent on this branch, and nothing else changed.
pub spec fn has_cut(after: Game, before: Game, number: Number) -> Bool {
  identical(after, Game { ..before, tree: after.tree, cuts_left: before.cuts_left - 1 })
    and is_without_limb(after.tree, before.tree, number)
    and keeps_other_buds(after.tree, before.tree, number)
}

pub fn Game.cut(edit self, number: Number) -> Cut {
  claim succeeds == allows_cut(old self, number)
  claim if fails {
    identical(self, old self)
  } else {
    has_cut(self, old self, number) and is_limb(result.fallen, old @tree, number)
  }

  claim if succeeds and (old @tree).branches[number].base is some(wound) {
    has_woken(@tree, old @tree, wound, result.woken)
  }

  if @cuts_left == 0 { fail Spent.no_cuts_left }
  cut = @tree.cut(number)
  @cuts_left -= 1
  cut
}

pub spec fn allows_snip(game: Game, number: Number) -> Bool {
  game.cuts_left > 0 and can_snip(game.tree, number)
}

// Says that `after` is `before` with one cut spent on snipping this branch, and nothing else
// changed.
pub spec fn has_snipped(after: Game, before: Game, number: Number) -> Bool {
  identical(after, Game { ..before, tree: after.tree, cuts_left: before.cuts_left - 1 })
    and is_snipped(after.tree, before.tree, number)
}

pub fn Game.snip(edit self, number: Number) -> Snip {
  claim succeeds == allows_snip(old self, number)
  claim if fails { identical(self, old self) } else { has_snipped(self, old self, number) }
  claim if succeeds { is_outcome_of_snip(result, @tree, old @tree, number) }
  claim if fails :end_bears_branch(other) { grows_from_last_step(old @tree, other, number) }

  if @cuts_left == 0 { fail Spent.no_cuts_left }
  snip = @tree.snip(number)
  @cuts_left -= 1
  snip
}

pub spec fn allows_tie(game: Game, number: Number, pull: Pull) -> Bool {
  game.ties_left > 0 and can_tie(game.tree, number, pull)
}

// Says that `after` is `before` with one tie spent on this branch, and nothing else changed.
pub spec fn has_tied(after: Game, before: Game, number: Number, pull: Pull) -> Bool {
  identical(after, Game { ..before, tree: after.tree, ties_left: before.ties_left - 1 })
    and is_tied(after.tree, before.tree, number, pull)
}

pub fn Game.tie(edit self, number: Number, pull: Pull) {
  claim succeeds == allows_tie(old self, number, pull)
  claim if fails { identical(self, old self) } else { has_tied(self, old self, number, pull) }

  if @ties_left == 0 { fail Spent.no_ties_left }
  @tree.tie(number, pull)
  @ties_left -= 1
}

// Each year has two of the seed's streams of random numbers, an even one and an odd one. The
// weather has its own, so that nothing the player does can change it.
fn weather_rng(year: Int, seed: Int) -> Rng { random.stream(seed, 2 * year) }
fn summer_rng(year: Int, seed: Int) -> Rng { random.stream(seed, 2 * year + 1) }

data Weather { flights: List<Flight>, wind: Wind }

fn weather_in(year: Int, seed: Int) -> Weather {
  claim if year % 10 == 0 { result.wind == :breeze }

  var rng = weather_rng(year, seed)
  flights = kites.lost_in(year, edit rng)
  Weather {
    flights,
    wind: if kites.is_festival(year) { :breeze } else { storm.pick_wind(edit rng) },
  }
}

// A kite's flight, and the twig that it ended on, if any.
pub data Pass { flight: Flight, twig: Number? }

// Says that a twig was free in winter, and that none of the spring's earlier kites has taken it.
spec fn is_still_free(winter: Tree, earlier: [Pass], number: Number) -> Bool {
  is_free_twig(winter, number) and every pass in earlier { pass.twig != number }
}

spec fn is_clear(winter: Tree, earlier: [Pass], cell: Cell) -> Bool {
  every number: Number, at: Int {
    not (is_still_free(winter, earlier, number)
      and is_cell_of(winter.branches, number, at, point_of(cell)))
  }
}

spec fn is_first_in_line(winter: Tree, earlier: [Pass], twig: Number, cell: Cell) -> Bool {
  every other: Number, at: Int {
    if is_still_free(winter, earlier, other)
        and is_cell_of(winter.branches, other, at, point_of(cell)) {
      not catches_before(winter, other, twig)
    }
  }
}

// Says that a kite hangs where its path first meets a twig that's still free, on the oldest of any
// that share the cell, and that it got away only if it met none.
spec fn has_flown(after: Tree, before: Tree, earlier: [Pass], pass: Pass) -> Bool {
  if pass.twig is some(twig) {
    is_still_free(before, earlier, twig)
      and after.branches.get(twig)?.snag is some(snag)
      and snag.kite == pass.flight.kite
      and any flown, cell in pass.flight.path {
        is_cell_of(before.branches, twig, snag.at, point_of(cell))
          and is_first_in_line(before, earlier, twig, cell)
          and every passed in pass.flight.path[..flown] { is_clear(before, earlier, passed) }
      }
  } else {
    every cell in pass.flight.path { is_clear(before, earlier, cell) }
  }
}

// Says that `after` is `before` with the kites that were caught, and nothing else changed.
spec fn has_caught(after: Tree, before: Tree, passes: [Pass]) -> Bool {
  after.age == before.age
    and after.buds == before.buds
    and has_same_wood(after, before)
    and (every order, pass in passes { has_flown(after, before, passes[..order], pass) })
    and every number, branch in after.branches {
      before.branches.get(number) == branch or any pass in passes { pass.twig == number }
    }
}

fn fly_kites(edit tree: Tree, flights: [Flight]) -> List<Pass> {
  claim result.map(pass => pass.flight) == flights
  claim has_caught(tree, old tree, result)

  var passes = List<Pass>()
  for flown, flight in flights {
    invariant has_caught(tree, old tree, passes)

    // The earlier kites have taken their twigs, but moved no wood.
    prove every number: Number {
      is_free_twig(tree, number) == is_still_free(old tree, passes, number)
    }

    prove every joint: Joint {
      place_of(tree.branches, joint) == place_of((old tree).branches, joint)
    } by {
      kites_move_no_joint(tree, old tree, joint)
    }

    prove every cell: Cell {
      if has_no_free_twig_at(tree, cell) { is_clear(old tree, passes, cell) }
    }

    passes.push(Pass { flight, twig: tree.fly(flight) })

    prove has_same_wood(tree, old tree)
    prove has_flown(tree, old tree, passes[..flown], passes[flown])

    // The earlier kites still hang where they were caught.
    prove every order, pass in passes[..flown] { has_flown(tree, old tree, passes[..order], pass) }
  }

  passes
}

fn catches(passes: [Pass], year: Int) -> List<Catch> {
  claim result.sum(caught => caught.kite.kind.points) == points_caught(passes)

  passes.filter(pass => pass.twig is not none).map(pass => Catch { kite: pass.flight.kite, year })
}

spec fn points_caught(passes: [Pass]) -> Int {
  passes.sum(pass => if pass.twig is none { 0 } else { pass.flight.kite.kind.points })
}

spec fn points_on(tree: Tree) -> Int {
  tree.branches.filter_map((_, branch) => branch.snag?.kite).sum(kite => kite.kind.points)
}

pub data Year {
  number: Int,
  passes: List<Pass>,
  in_spring: Tree,  // with the kites that it has just caught, as the summer finds it
  festival_points: Int?,
  growth: Growth,
  wind: Wind,
  breaks: List<Break>,
}

// Says how much light one of the winter's buds gets this summer, and what comes of it.
pub fn Year.prospect(self, bud: Bud) -> Prospect {
  proved require has_taken_turns(@in_spring, @growth) and @in_spring.buds.has(bud)

  summer.prospect(@in_spring, @growth, bud)
}

// Ends the winter, and plays out the spring's kites, the summer's growth and the autumn's wind.
pub fn Game.pass_year(edit self) -> Year {
  require not @is_over()
  claim @year == old @year + 1 and result.number == old @year and @seed == old @seed
  claim @cuts_left == 3 and @ties_left == 2

  // The kites and the wind are the ones that the seed gives for this year.
  claim result.passes.map(pass => pass.flight) == weather_in(old @year, @seed).flights
  claim result.wind == weather_in(old @year, @seed).wind

  // The tree has one spring, one summer and one autumn, as the result tells them, and nothing else
  // happens to it. The kites that hang on it in spring count for both the sugar and the festival.
  claim has_caught(result.in_spring, old @tree, result.passes)
  claim any in_summer: Tree {
    has_grown(in_summer, result.in_spring, result.growth)
      and has_blown(@tree, in_summer, result.wind, result.breaks)
  }

  claim has_taken_turns(result.in_spring, result.growth)
  claim result.growth.sugar == light.spare_sugar(result.in_spring)
  claim (result.festival_points else 0)
    == if old @year % 10 == 0 { points_on(result.in_spring) } else { 0 }

  // However many branches break, each was the next to give way in this year's wind.
  spec wind = weather_in(old @year, old @seed).wind
  claim before Tree.snap(standing, branch) { is_next_to_snap(standing, branch, wind) }

  // No branch appears except from a bud that the tree had in winter.
  claim every number, branch in @tree.branches {
    (old @tree).branches.has(number)
      or (branch.base is some(base) and has_bud((old @tree).buds, base))
  }

  claim (result.festival_points is not none) == (old @year % 10 == 0)
  claim @collection == old @collection + catches(result.passes, old @year)
  claim @score()
    == (old self).score() + points_caught(result.passes) + (result.festival_points else 0)

  number = @year
  weather = weather_in(number, @seed)
  passes = fly_kites(edit @tree, weather.flights)
  in_spring = copy @tree
  @collection.append(catches(passes, number))

  festival_points = if kites.is_festival(number) { some(@hanging_points()) } else { none }
  @festival_points += festival_points else 0

  var rng = summer_rng(number, @seed)
  growth = summer.pass(edit @tree, edit rng)
  breaks = storm.blow(edit @tree, weather.wind)

  @year += 1
  @cuts_left = cuts_each_winter
  @ties_left = ties_each_winter
  Year { number, passes, in_spring, festival_points, growth, wind: weather.wind, breaks }
}

// What the kites on the tree would score again at a festival.
pub fn Game.hanging_points(self) -> Int {
  claim result == points_on(@tree)

  @tree.kites().sum(kite => kite.kind.points)
}

// What would come if the player did nothing more.
pub data Forecast {
  year: Year,
  next_winter: Game?,  // The last year has no winter after it.
}

pub fn Game.forecast(self) -> Forecast {
  claim has_caught(result.year.in_spring, @tree, result.year.passes)
  claim has_taken_turns(result.year.in_spring, result.year.growth)

  var future = copy self
  year = future.pass_year()
  Forecast { year, next_winter: if future.is_over() { none } else { some(future) } }
}
