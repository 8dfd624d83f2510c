import ./samples { winters, young_tree }
import ./tree { Refusal }

fn idle_game(seed: Int, years: Int) -> Game {
  var game = Game(seed)
  for _ in 0..years { _ = game.pass_year() }
  game
}

test "a winter allows three cuts and two ties, and the next one allows them again" {
  var game = Game { ..Game(1), year: 3, tree: young_tree() }
  for number in [4, 5, 3] { _ = game.cut(number) }
  game.tie(2, :left)
  game.tie(2, :right)

  before = copy game
  expect game.cut(2) fails Spent.no_cuts_left
  expect game.tie(2, :left) fails Spent.no_ties_left
  expect game == before

  _ = game.pass_year()
  expect game.cuts_left == 3 and game.ties_left == 2
}

test "a refused move isn't counted" {
  var game = Game(1)
  expect game.cut(each(1, 99)) fails
  expect game.tie(each(1, 99), :left) fails
  expect game == Game(1)
}

test "the game is over after sixty years" {
  expect not idle_game(1, 59).is_over() and idle_game(1, 60).is_over()
}

test "the same kites and winds come, whatever the player does" {
  var idle = Game(7), busy = Game(7)
  _ = busy.cut(3)
  for _ in 0..20 {
    (one, other) = (idle.pass_year(), busy.pass_year())
    expect one.wind == other.wind
    expect one.passes.map(pass => pass.flight) == other.passes.map(pass => pass.flight)
  }
}

test "a festival's wind is a breeze, and the other years have every wind" {
  var winds = Set<Wind>()
  for seed in 0..20 {
    expect [10, 20, 30, 40, 50, 60].all(year => weather_in(year, seed).wind == :breeze)
    winds.add(weather_in(37, seed).wind)
  }

  expect winds == Set.of(Wind.all)
}

test "a kite scores when it's caught, and again at each festival that it's hanging for" {
  var game = Game(each(0..5)), expected = 0
  while not game.is_over() {
    var hanging = game.tree.kites()
    year = game.pass_year()
    for pass in year.passes {
      if pass.twig is none { continue }
      expected += pass.flight.kite.kind.points
      hanging.push(pass.flight.kite)
    }

    if year.number % 10 == 0 { expected += hanging.sum(kite => kite.kind.points) }
    expect game.score() == expected
  }

  expect expected > 0
}

// How good a position looks to a player who reads the forecast, and thinks no farther ahead.
fn Game.promise(self) -> Int {
  var future = copy self
  year = future.pass_year()
  2 * future.score()
    + future.hanging_points()
    + year.growth.shoots.sum(shoot => shoot.length)
    + future.tree.wood() / 4
}

// Makes the most promising move, if any is better than none.
fn Game.improve(edit self, make_move: fn(edit Game, Number) fails Spent | Refusal) {
  var best = copy self, best_promise = @promise()
  for number in @tree.branches.keys() {
    var tried = copy self
    make_move(edit tried, number) catch _ { continue }
    promise = tried.promise()
    if promise > best_promise {
      best = tried
      best_promise = promise
    }
  }

  self = best
}

test "a player who heeds the forecast catches far more than one who does nothing" {
  set_time_limit(120s)
  var tended = 0, neglected = 0
  for seed in 0..2 {
    var game = Game(seed)
    while not game.is_over() {
      game.improve((edit tried, number) => { _ = tried.cut(number) })
      game.improve((edit tried, number) => tried.tie(number, :left))
      game.improve((edit tried, number) => tried.tie(number, :right))
      _ = game.pass_year()
    }

    tended += game.collection.size
    neglected += idle_game(seed, 60).collection.size
  }

  expect 2 * tended > 3 * neglected
}

// Every number that's tuned for balance shows up here. If you retune the game on purpose, put in
// the new totals, and know that players' old seeds will then play differently.
test "a seed plays the same game as it always has" {
  games = List.filled_by(8, seed => winters(seed))
  expect games.map(years => years[59].score()) == [432, 440, 220, 294, 339, 497, 341, 364]
  expect games.map(years => years.sum(game => game.tree.wood()))
    == [2154, 2152, 1341, 1913, 1905, 3126, 2219, 2160]
}
