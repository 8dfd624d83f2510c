import ./samples { young_tree }

fn idle_game(seed: Int, years: Int) -> Game {
  var game = Game(seed)
  for _ in 0..years { _ = game.pass_year() }
  game
}

test "a winter allows three cuts and two ties, and the next one allows them again" {
  var game = Game { ..Game(1), tree: young_tree() }
  for number in [4, 5, 3] { _ = game.cut(number) }
  game.tie(2, :left)
  game.tie(2, :right)

  before = copy game
  expect game.cut(2) fails Spent.no_cuts_left
  expect game.tie(2, :left) fails Spent.no_ties_left
  expect game == before

  _ = game.pass_year()
  expect game.cuts_left == 3 and game.ties_left == 2
}

test "a refused move isn't counted" {
  var game = Game(1)
  expect game.cut(each(1, 99)) fails
  expect game.tie(each(1, 99), :left) fails
  expect game == Game(1)
}

test "the game is over after sixty years" {
  expect not idle_game(1, 59).is_over() and idle_game(1, 60).is_over()
}

test "the same kites and winds come, whatever the player does" {
  var idle = Game(7), busy = Game(7)
  _ = busy.cut(3)
  for _ in 0..20 {
    (one, other) = (idle.pass_year(), busy.pass_year())
    expect one.wind == other.wind
    expect one.passes.map(pass => pass.flight) == other.passes.map(pass => pass.flight)
  }
}

test "a kite scores when it's caught, and again at each festival that it's hanging for" {
  var game = Game(each(0..5)), expected = 0
  while not game.is_over() {
    var hanging = game.tree.kites()
    year = game.pass_year()
    for pass in year.passes {
      if pass.twig is none { continue }
      expected += pass.flight.kite.kind.points
      hanging.push(pass.flight.kite)
    }

    if year.number % 10 == 0 { expected += hanging.sum(kite => kite.kind.points) }
    expect game.score() == expected
  }

  expect expected > 0
}
