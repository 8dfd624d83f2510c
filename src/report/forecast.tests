// The forecast, and the shoots that the picture shows with it.
import ../grid { Cell }
import ../samples { at, cells_marked, unwrapped, winters }
import ../session { Session, play }
import ../tree { Shoot }

test "of two twigs of one age that share a cell, the lower number catches first" {
  page = play(seed: 1059, ["tie 2 up", "tie 3 up"]).answer
  expect page.filter(line => line.contains("snags")).map(line => copy line[5..]) == [
    "Otto's yellow diamond (2 points) snags on twig 2.",
    "Bram's violet fish (4 points) snags on twig 3.",
  ]
}

test "of two twigs that share a cell, the older catches, though its number is higher" {
  expect play(seed: 1379, ["cut 2", "tie 3 up", "next", "tie 2 left"]).answer
    .has("  c: Kofi's violet diamond (2 points) snags on twig 3.")
}

test "the picture shows the summer's shoots, and follows a cut and its undoing" {
  from_the_tip = Set.of(List.filled_by(4, at => Cell { x: at - 1, y: at + 7 }))
  expect cells_marked(Session(7).opening(), '+') == from_the_tip
  expect cells_marked(play(seed: 7, ["cut 2", "undo"]).answer, '+') == from_the_tip
  expect cells_marked(play(seed: 7, ["cut 2"]).answer, '+')
    == Set.of(List.filled_by(8, at => Cell { x: -1 - at, y: 4 + at / 2 }))
}

test "the forecast names the branches that sprout, even one that autumn then takes" {
  (lines, told): (List<Str>, Str) = each(
    (["look"], "Summer's 54 sugar grows 1 shoot (+), on 2."),
    (["cut 2"], "Summer's 50 sugar grows 1 shoot (+), on 1."),
    (["next 5", "cut 3"], "Summer's 61 sugar grows 2 shoots (+), on 1 and 7."),
    (["next 12"], "Summer's 76 sugar grows 2 shoots (+), on 16."),
    (["cut 2", "next 5"], "Summer's 68 sugar grows 2 shoots (+), on 5 and 9."),
  )
  expect play(seed: 7, lines).answer.has("  {told}")
}

test "the forecast ends with next spring's catch, except in the last year" {
  (lines, ending): (List<Str>, Str) = each(
    (["look"], "Next spring would catch 1 of 3 kites (6 points)."),
    (["cut 2"], "Next spring would catch 1 of 3 kites (5 points)."),
    (["next 5", "cut 3"], "Next spring would catch 2 of 3 kites (7 points)."),
    (["cut 2", "next 5"], "Next spring would catch 1 of 3 kites (6 points)."),
    (["next 8"], "Next spring would catch 2 of 4 kites (17 points)."),
    (["next 8", "next 51"], "Autumn's breeze does no harm."),
  )
  expect play(seed: 7, lines).answer.last_items(2)[0] == "  {ending}"
}

test "a summer with no growth comes with advice" {
  expect growth_forecast(Growth { sugar: 27, shoots: [] }).ends_with("Cut shade or old wood.")
  expect growth_forecast(Growth { sugar: 28, shoots: [] }).ends_with("wake buds that have room.")
}

test "the branches that sprout are named in rising order, each once" {
  shoots = [at(12, 1), at(3, 2), at(12, 3), at(9, 1)].map(from => {
    Shoot { from, heading: :upright, length: 2 }
  })

  expect growth_forecast(Growth { sugar: 112, shoots })
    == "Summer's 112 sugar grows 4 shoots (+), on 3, 9 and 12."
}

test "the forecast names the twig that each kite then hangs on, and every branch that snaps" {
  var caught = 0, most_breaks = 0
  with_snips = each(false, true)
  for seed in 0..8 {
    for game in winters(seed, with_snips) {
      lines = forecast_lines(game.forecast())[1..]
      var later = copy game
      past = later.pass_year()
      for at, pass in past.passes {
        kite = pass.flight.kite
        expect lines[at].starts_with("  {"abcd"[at..at + 1]}: {kite.title()} ({kite.kind.points} ")
        expect numbers_after(lines[at], "snags on twig ").first() == pass.twig
        expect lines[at].ends_with("gets away.") == (pass.twig is none)
        if pass.twig is not none { caught += 1 }
      }

      summer_line = lines[past.passes.size]
      expect numbers_after(summer_line, "Summer's ") == [past.growth.sugar]
      expect (numbers_after(summer_line, " grows ").first() else 0) == past.growth.shoots.size

      shut = game.tree.buds.count(bud => {
        bud.is_awake and past.growth.shoots.all(shoot => shoot.from != bud.joint)
      })

      on_sugar = if lines.any(line => line.ends_with("too little sugar.")) { 1 } else { 0 }
      before_autumn = past.passes.size + 1 + shut + on_sugar
      autumn = lines[before_autumn..lines.size - if game.year < 60 { 1 } else { 0 }]
      expect autumn.all(line => line.starts_with("  Autumn's {past.wind.name} "))
      text = unwrapped(autumn)
      expect text.contains("does no harm") == past.breaks.is_empty()
      expect numbers_after(text, "SNAPS branch ") == past.breaks.map(broken => broken.branch)
      expect numbers_after(text, "taking ").sum()
        == game.tree.branches.size + past.growth.shoots.size - later.tree.branches.size
      expect numbers_after(text, " and ").sum()
        == game.tree.kites().size + unwrapped(lines).count("snags") - later.tree.kites().size
      most_breaks = max(most_breaks, past.breaks.size)
    }
  }

  expect caught > 100 and most_breaks >= 2
}

test "next spring's catch is what a second idle year adds to the collection, and to the score" {
  for game in winters(each(0..4), with_snips: each(false, true)) {
    lines = forecast_lines(game.forecast())
    expect unwrapped(lines).count("Next spring") == if game.year < 60 { 1 } else { 0 }
    if game.year == 60 { continue }

    var later = copy game
    _ = later.pass_year()
    before = copy later
    _ = later.pass_year()
    caught = later.collection.size - before.collection.size
    flown = if before.year % 10 == 0 { 4 } else { 3 }
    gained = later.score() - before.score() - (later.festival_points - before.festival_points)
    expect lines.last() == "  Next spring would catch {caught} of {flown} kites ({gained} points)."
  }
}

test "the pluses are the cells that new wood then fills, but for any that a kite hides" {
  var snapped = 0
  with_snips = each(false, true)
  for seed in 0..4 {
    for game in winters(seed, with_snips) {
      var later = copy game, grown = copy game.tree
      grown.grow(later.pass_year().growth.shoots)
      new = grown.branches.keys().filter(number => not game.tree.branches.has(number))
      snapped += new.count(number => not later.tree.branches.has(number))

      hidden = game.tree.branches.filter_map((number, branch) => {
        left_half = game.tree.kite_cell(number, try branch.snag)
        Cell { ..left_half, x: left_half.x + 1 }
      })

      cells = new.flat_map(number => grown.cells_of(number)).filter(cell => not hidden.has(cell))
      expect cells_marked(winter(game), '+') == Set.of(cells)
      expect cells_marked(picture.map(game.tree), '+').is_empty()
      expect cells_marked(ending(game), '+').is_empty()
    }
  }

  expect snapped > 0
}
