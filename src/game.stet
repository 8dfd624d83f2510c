// Sixty years on the hill: what each winter allows, how a year passes, and the score.
import random
import ./grid { Cell, Pull, point_of }
import ./kites { Flight, Kite }
import ./storm { Break, Wind }
import ./summer { Growth }
import ./tree {
  Cut, Joint, Number, Tree, can_tie, has_no_free_twig_at, has_same_wood, is_cell_of, is_free_twig,
  kites_move_no_joint, place_of, has_woken, is_limb, is_tied, is_without_limb, keeps_other_buds,
  trunk,
}

pub const last_year = 60
pub const cuts_each_winter = 3
pub const ties_each_winter = 2

pub data Catch { kite: Kite, year: Int }

// Each year begins with its winter, which is when the player moves.
pub type Game {
  pub readonly seed: Int,
  pub readonly year: Int = 1,
  pub readonly tree: Tree = Tree.sapling(),
  pub readonly cuts_left: Int = cuts_each_winter,
  pub readonly ties_left: Int = ties_each_winter,
  pub readonly collection: List<Catch> = [],  // every kite ever caught, even if it's since fallen
  pub readonly festival_points: Int = 0,
}
  claim 1 <= @year <= last_year + 1
  claim 0 <= @cuts_left <= cuts_each_winter and 0 <= @ties_left <= ties_each_winter

pub fn Game.new(seed: Int) -> Game { Game { seed } }

pub fn Game.is_over(self) -> Bool { @year > last_year }

pub fn Game.score(self) -> Int {
  @collection.sum(caught => caught.kite.kind.points) + @festival_points
}

pub type Spent = no_cuts_left | no_ties_left

pub fn Game.cut(edit self, number: Number) -> Cut {
  claim succeeds == (old @cuts_left > 0 and number != trunk and (old @tree).branches.has(number))
  claim if fails {
    identical(self, old self)
  } else {
    identical(self, Game { ..old self, tree: @tree, cuts_left: old @cuts_left - 1 })
      and is_without_limb(@tree, old @tree, number)
      and is_limb(result.fallen, old @tree, number)
  }

  claim if succeeds and (old @tree).branches[number].base is some(wound) {
    keeps_other_buds(@tree, old @tree, number) and has_woken(@tree, old @tree, wound, result.woken)
  }

  if @cuts_left == 0 { fail Spent.no_cuts_left }
  cut = @tree.cut(number)
  @cuts_left -= 1
  cut
}

pub fn Game.tie(edit self, number: Number, pull: Pull) {
  claim succeeds == (old @ties_left > 0 and can_tie(old @tree, number, pull))
  claim if fails {
    identical(self, old self)
  } else {
    identical(self, Game { ..old self, tree: @tree, ties_left: old @ties_left - 1 })
      and is_tied(@tree, old @tree, number, pull)
  }

  if @ties_left == 0 { fail Spent.no_ties_left }
  @tree.tie(number, pull)
  @ties_left -= 1
}

data Weather { flights: List<Flight>, wind: Wind }

// The weather has its own random numbers, so that nothing the player does can change it.
fn Game.weather(self) -> Weather {
  var rng = random.stream(@seed, 2 * @year)
  flights = kites.lost_in(@year, edit rng)
  Weather {
    flights,
    wind: if kites.is_festival(@year) { :breeze } else { storm.pick_wind(edit rng) },
  }
}

// A kite's flight, and the twig that it ended on, if any.
pub data Pass { flight: Flight, twig: Number? }

// Says that a kite that was caught hangs where its path meets what was a free twig, and that one
// that got away met no twig that's still free.
spec fn has_flown(after: Tree, before: Tree, pass: Pass) -> Bool {
  if pass.twig is some(twig) {
    is_free_twig(before, twig)
      and after.branches.get(twig)?.snag is some(snag)
      and snag.kite == pass.flight.kite
      and any cell in pass.flight.path {
        is_cell_of(before.branches, twig, snag.at, point_of(cell))
      }
  } else {
    every cell in pass.flight.path { has_no_free_twig_at(after, cell) }
  }
}

// Says that `after` is `before` with the kites that were caught, and nothing else changed.
spec fn has_caught(after: Tree, before: Tree, passes: [Pass]) -> Bool {
  after.age == before.age
    and after.buds == before.buds
    and has_same_wood(after, before)
    and (every pass in passes { has_flown(after, before, pass) })
    and every number, branch in after.branches {
      before.branches.get(number) == branch or any pass in passes { pass.twig == number }
    }
}

fn fly_kites(edit tree: Tree, flights: [Flight]) -> List<Pass> {
  claim result.map(pass => pass.flight) == flights
  claim has_caught(tree, old tree, result)

  var passes = List<Pass>()
  for flown, flight in flights {
    invariant passes.map(pass => pass.flight) == flights[..flown]
    invariant has_caught(tree, old tree, passes)

    spec earlier = tree
    passes.push(Pass { flight, twig: tree.fly(flight) })
    prove has_same_wood(tree, earlier) and has_same_wood(tree, old tree)
    prove every joint: Joint {
      place_of(tree.branches, joint) == place_of(earlier.branches, joint)
    } by {
      kites_move_no_joint(tree, earlier, joint)
    }

    prove every joint: Joint {
      place_of(tree.branches, joint) == place_of((old tree).branches, joint)
    } by {
      kites_move_no_joint(tree, old tree, joint)
    }

    prove every cell: Cell {
      if has_no_free_twig_at(earlier, cell) { has_no_free_twig_at(tree, cell) }
    }

    prove has_flown(tree, old tree, passes[flown])
    prove every pass in passes[..flown] { has_flown(tree, old tree, pass) }
  }

  passes
}

pub data Year {
  number: Int,
  passes: List<Pass>,
  festival_points: Int?,
  growth: Growth,
  wind: Wind,
  breaks: List<Break>,
}

// Ends the winter, and plays out the spring's kites, the summer's growth and the autumn's wind.
pub fn Game.pass_year(edit self) -> Year {
  require not @is_over()
  claim @year == old @year + 1

  number = @year
  weather = @weather()
  passes = fly_kites(edit @tree, weather.flights)
  for pass in passes {
    if pass.twig is not none {
      @collection.push(Catch { kite: pass.flight.kite, year: number })
    }
  }

  festival_points = if kites.is_festival(number) { some(@hanging_points()) } else { none }
  @festival_points += festival_points else 0

  var rng = random.stream(@seed, 2 * number + 1)
  growth = summer.pass(edit @tree, edit rng)
  breaks = storm.blow(edit @tree, weather.wind)

  @year += 1
  @cuts_left = cuts_each_winter
  @ties_left = ties_each_winter
  Year { number, passes, festival_points, growth, wind: weather.wind, breaks }
}

// What the kites on the tree would score again at a festival.
pub fn Game.hanging_points(self) -> Int { @tree.kites().sum(kite => kite.kind.points) }

// Returns the year as it would go if the player did nothing more.
pub fn Game.forecast(self) -> Year {
  var future = copy self
  future.pass_year()
}
