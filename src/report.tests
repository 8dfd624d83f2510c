import ./grid { Cell }
import ./samples { at, cells_marked, level_flight, unwrapped, winters, young_tree }
import ./tree { Bud, Shoot }

test "the list gives each branch's number, parent, age, height and kite, down the columns" {
  var tree = young_tree()
  _ = tree.fly(level_flight(:box, 9))
  expect branch_list(tree)[1..] == [
    "  1  trunk  3y ^4           3* on 1   2y ^7           5* on 3   1y ^6",
    "  2* on 1   2y ^6           4* on 3   1y ^10          6  on 4   0y ^10 []",
  ]
}

test "a cut says what fell and where the buds woke" {
  var tree = young_tree()
  _ = tree.fly(level_flight(:box, 9))
  expect cut(4, tree.cut(4))
    == ["You cut branch 4, with 1 more branch and Ada's red box. Buds wake on 3 and 1."]
  expect cut(5, tree.cut(5)) == ["You cut branch 5. Buds wake on 1."]
  expect cut(2, tree.cut(2)) == ["You cut branch 2. The buds below it are already awake."]
}

test "a summer with no growth comes with advice" {
  expect growth_forecast(Growth { sugar: 27, shoots: [] }).ends_with("Cut shade or old wood.")
  expect growth_forecast(Growth { sugar: 28, shoots: [] }).ends_with("wake buds that have room.")
}

test "the branches that sprout are named in rising order, each once" {
  shoots = [at(12, 1), at(3, 2), at(12, 3), at(9, 1)].map(from => {
    Shoot { from, heading: :upright, length: 2 }
  })

  expect growth_forecast(Growth { sugar: 112, shoots })
    == "Summer's 112 sugar grows 4 shoots (+), on 3, 9 and 12."
}

test "a long sentence breaks between words" {
  expect wrapped("kite ".repeat(17)) == ["kite ".repeat(15).trim_end(), "  kite kite"]
}

test "every page of a game fits an 80-column terminal" {
  var game = Game(each(0..3))
  while not game.is_over() {
    expect winter(game).all(line => line.size < 80)
    expect year(game.pass_year()).all(line => line.size < 80)
  }

  expect (ending(game) + collection(game)).all(line => line.size < 80)
}

// Returns the number that follows each occurrence of some words.
fn numbers_after(text: Str, words: Str) -> List<Int> {
  text.split_text(words).list()[1..].map(rest => {
    digits = rest[..rest.skip(0, ascii_set("0123456789,"))].replace(",", "")
    digits.to_int() else panic("no number follows {words}")
  })
}

test "the forecast names the twig that each kite then hangs on, and every branch that snaps" {
  var caught = 0, most_breaks = 0
  with_snips = each(false, true)
  for seed in 0..8 {
    for game in winters(seed, with_snips) {
      lines = forecast_lines(game.forecast())[1..]
      var later = copy game
      past = later.pass_year()
      for at, pass in past.passes {
        kite = pass.flight.kite
        expect lines[at].starts_with("  {"abcd"[at..at + 1]}: {kite.title()} ({kite.kind.points} ")
        expect numbers_after(lines[at], "snags on twig ").first() == pass.twig
        expect lines[at].ends_with("gets away.") == (pass.twig is none)
        if pass.twig is not none { caught += 1 }
      }

      summer_line = lines[past.passes.size]
      expect numbers_after(summer_line, "Summer's ") == [past.growth.sugar]
      expect (numbers_after(summer_line, " grows ").first() else 0) == past.growth.shoots.size

      shut = game.tree.buds.count(bud => {
        bud.is_awake and past.growth.shoots.all(shoot => shoot.from != bud.joint)
      })

      on_sugar = if lines.any(line => line.ends_with("too little sugar.")) { 1 } else { 0 }
      before_autumn = past.passes.size + 1 + shut + on_sugar
      autumn = lines[before_autumn..lines.size - if game.year < 60 { 1 } else { 0 }]
      expect autumn.all(line => line.starts_with("  Autumn's {past.wind.name} "))
      text = unwrapped(autumn)
      expect text.contains("does no harm") == past.breaks.is_empty()
      expect numbers_after(text, "SNAPS branch ") == past.breaks.map(broken => broken.branch)
      expect numbers_after(text, "taking ").sum()
        == game.tree.branches.size + past.growth.shoots.size - later.tree.branches.size
      expect numbers_after(text, " and ").sum()
        == game.tree.kites().size + unwrapped(lines).count("snags") - later.tree.kites().size
      most_breaks = max(most_breaks, past.breaks.size)
    }
  }

  expect caught > 100 and most_breaks >= 2
}

test "the forecast lists just the awake buds that grow nothing, by branch and then bud" {
  var reasons = Set<Text>(), most = 0
  with_snips = each(false, true)
  for seed in 0..4 {
    for winter in winters(seed, with_snips) {
      // Cutting the newest branches, which have the reused numbers, wakes buds out of order.
      var game = copy winter
      for number in game.tree.branches.keys().last_items(3) {
        _ = game.cut(number) catch _ {}
      }

      shoots = game.forecast().year.growth.shoots
      var expected = List<Text>()
      for number in game.tree.branches.keys().sorted() {
        for step in 1..=4 {
          joint = at(number, step)
          if not game.tree.buds.has(Bud { joint, is_awake: true }) { continue }
          if shoots.any(shoot => shoot.from == joint) { continue }
          entry = buds(game, number).first_where(line => line.starts_with("Bud {step} ("))
          reason = entry?.cut_text(", awake): ").1 else panic("buds doesn't show it as awake")
          expected.push("  Bud {step} on branch {number} is awake, but stays shut: {reason}")
          reasons.add(reason)
        }
      }

      lines = forecast_lines(game.forecast())
      expect lines.filter(line => line.contains("stays shut")) == expected
      expect lines.all(line => line.size < 80)
      most = max(most, expected.size)
    }
  }

  expect most >= 4

  // A woken bud always stirs. Sap reaches one that a cut woke, as it did the branch above it.
  var possible: List<Text> = ["hemmed in.", "too little sugar."]
  if with_snips { possible.push("too far from the roots.") }
  expect reasons.keys().sorted() == possible.sorted()
}

test "wherever buds' lines blame sugar, one more gives a need that the summer's sugar falls short of" {
  var needs = Set<Int>()
  for game in winters(each(0..4), with_snips: each(false, true)) {
    var later = copy game
    growth = later.pass_year().growth
    need = 28 * (growth.shoots.size + 1)
    on_sugar =
      "One bud opens for each 28 sugar: another would need {need}, and there's {growth.sugar}."

    listings = game.tree.branches.keys().last_items(3).map(number => buds(game, number))
    for lines in listings + [forecast_lines(game.forecast())] {
      blames_sugar = lines.any(line => line.contains("Bud ") and line.contains("sugar"))
      expect lines.count(line => line.contains("One bud opens")) == if blames_sugar { 1 } else { 0 }
      if not blames_sugar { continue }

      last = lines.find_last_where(line => line.contains("Bud ")) else panic("no line is on a bud")
      indent = lines[last].cut_text("Bud ").0
      expect lines[last + 1] == "{indent}{on_sugar}" and lines[last + 1].size < 80
      expect need - 28 <= growth.sugar < need
      needs.add(need)
    }
  }

  expect needs.size >= 2
}

test "next spring's catch is what a second idle year adds to the collection, and to the score" {
  for game in winters(each(0..4), with_snips: each(false, true)) {
    lines = forecast_lines(game.forecast())
    expect unwrapped(lines).count("Next spring") == if game.year < 60 { 1 } else { 0 }
    if game.year == 60 { continue }

    var later = copy game
    _ = later.pass_year()
    before = copy later
    _ = later.pass_year()
    caught = later.collection.size - before.collection.size
    flown = if before.year % 10 == 0 { 4 } else { 3 }
    gained = later.score() - before.score() - (later.festival_points - before.festival_points)
    expect lines.last() == "  Next spring would catch {caught} of {flown} kites ({gained} points)."
  }
}

test "a year's story tells its catches, its breaks, and no more sugar spent than there was" {
  for game in winters(each(0..8), with_snips: each(false, true)) {
    var later = copy game
    past = later.pass_year()
    story = unwrapped(year(past))
    expect story.starts_with("Year {game.year}: ")

    twigs = past.passes.filter_map(pass => pass.twig)
    expect numbers_after(story, " on twig ") == twigs
    expect story.contains("Every kite got away.") == twigs.is_empty()
    expect later.collection[game.collection.size..].all(new => story.contains(new.kite.title()))
    expect numbers_after(story, "A {past.wind.name} snapped branch ")
      == past.breaks.map(broken => broken.branch)

    shoots = past.growth.shoots
    spent = 10 * shoots.sum(shoot => shoot.length)
    expect spent <= past.growth.sugar
    expect story.contains("No bud opened.") == shoots.is_empty()
    if not shoots.is_empty() {
      count = shoots.size.with_noun("shoot", "shoots")
      expect story.contains(" {count} grew on {spent} of {past.growth.sugar} sugar.")
    }
  }
}

test "each score that's shown is the sum of the points in the stories so far" {
  var told = 0, at_festivals = 0
  for game in winters(each(0..4), with_snips: each(false, true)) {
    expect numbers_after(unwrapped(winter(game)), "Winter of year {game.year} of 60 == ") == [told]

    var later = copy game
    story = unwrapped(year(later.pass_year()))
    prizes = numbers_after(story, "The festival crowd gave ")
    expect prizes.size == if game.year % 10 == 0 { 1 } else { 0 }
    at_festivals += prizes.sum()
    told += numbers_after(story, "(+").sum() + prizes.sum()

    last_page = unwrapped(ending(later))
    expect numbers_after(last_page, "== After ") == [game.year]
    expect numbers_after(last_page, "Final score: ") == [told]
    expect last_page.ends_with(verdict(told)) == (game.year == 60)
  }

  expect at_festivals > 0
}

test "the town's verdict changes at 600, 900 and 1,200 points" {
  scores = List.filled_by(2000, at => at + 1)
  expect scores.filter(score => verdict(score) != verdict(score - 1)) == [600, 900, 1200]
}

test "the festival notice looks ahead to the next one" {
  expect festival_notice(each(1, 9))
    == "The festival is in year 10, and its dragon flies at height 12."
  expect festival_notice(10) == "The festival is this spring, and its dragon flies at height 12."
  expect festival_notice(51) == "The festival is in year 60, and its dragon flies at height 21."
}

test "the collection keeps a kite that has fallen, but doesn't count it as hanging" {
  var game = Game(7)
  expect collection(game) == ["Collection: no kites yet."]
  for _ in 0..3 { _ = game.pass_year() }
  expect collection(game) == [
    "  Year 1   <> Lotte's silver diamond (2)",
    "  Year 2   [] Rosa's striped box (6)",  // A gale took this one.
    "  Year 3   [] Edith's silver box (6)",
    "  Year 3   <> Tilda's violet diamond (2)",
    "Collection: 2 diamond and 2 box. Still hanging: 3, worth 10 points at a",
    "  festival.",
  ]
}

// Says whether the page has these lines, one after another.
fn shows(page: [Text], part: [Text]) -> Bool {
  not part.is_empty() and page.join("\n").contains(part.join("\n"))
}

test "each winter shows the silhouette, every numbered branch, the collection and the forecast" {
  for game in winters(each(0..2), with_snips: each(false, true)) {
    page = winter(game)
    coming = game.forecast().year
    expect shows(page, picture.silhouette(game.tree, coming.passes, coming.growth.shoots))
    expect game.tree.branches.all((number, _) => {
      shows(page, [branch_entry(game.tree, number).trim_end()])
    })

    expect shows(page, collection_summary(game)) and shows(page, forecast_lines(game.forecast()))
    expect page.has(festival_notice(game.year)) and page.has(allowance(game))

    last_page = ending(game)
    expect shows(last_page, picture.silhouette(game.tree, []))
    expect shows(last_page, collection_summary(game))
  }
}

test "the pluses are the cells that new wood then fills, but for any that a kite hides" {
  var snapped = 0
  with_snips = each(false, true)
  for seed in 0..4 {
    for game in winters(seed, with_snips) {
      var later = copy game, grown = copy game.tree
      grown.grow(later.pass_year().growth.shoots)
      new = grown.branches.keys().filter(number => not game.tree.branches.has(number))
      snapped += new.count(number => not later.tree.branches.has(number))

      hidden = game.tree.branches.filter_map((number, branch) => {
        left_half = game.tree.kite_cell(number, try branch.snag)
        Cell { ..left_half, x: left_half.x + 1 }
      })

      cells = new.flat_map(number => grown.cells_of(number)).filter(cell => not hidden.has(cell))
      expect cells_marked(winter(game), '+') == Set.of(cells)
      expect cells_marked(picture.map(game.tree), '+').is_empty()
      expect cells_marked(ending(game), '+').is_empty()
    }
  }

  expect snapped > 0
}
