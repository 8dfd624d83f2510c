import ./samples { level_flight, unwrapped, winters, young_tree }

test "the list gives each branch's number, parent, age, height and kite, down the columns" {
  var tree = young_tree()
  _ = tree.fly(level_flight(:box, 9))
  expect branch_list(tree)[1..] == [
    "  1  trunk  3y ^4           3* on 1   2y ^7           5* on 3   1y ^6",
    "  2* on 1   2y ^6           4* on 3   1y ^10          6  on 4   0y ^10 []",
  ]
}

test "a long sentence breaks between words" {
  expect wrapped("kite ".repeat(17)) == ["kite ".repeat(15).trim_end(), "  kite kite"]
}

test "every page of a game fits an 80-column terminal" {
  var game = Game(each(0..3))
  while not game.is_over() {
    expect winter(game).all(line => line.size < 80)
    expect year(game.pass_year()).all(line => line.size < 80)
  }

  expect (ending(game) + collection(game)).all(line => line.size < 80)
}

// Returns the number that follows each occurrence of some words.
fn numbers_after(text: Str, words: Str) -> List<Int> {
  text.split_text(words).list()[1..].map(rest => {
    digits = rest[..rest.skip(0, ascii_set("0123456789,"))].replace(",", "")
    digits.to_int() else panic("no number follows {words}")
  })
}

test "a year's story tells its catches, its breaks, and no more sugar spent than there was" {
  for game in winters(each(0..8), with_snips: each(false, true)) {
    var later = copy game
    past = later.pass_year()
    story = unwrapped(year(past))
    expect story.starts_with("Year {game.year}: ")

    twigs = past.passes.filter_map(pass => pass.twig)
    expect numbers_after(story, " on twig ") == twigs
    expect story.contains("Every kite got away.") == twigs.is_empty()
    expect later.collection[game.collection.size..].all(new => story.contains(new.kite.title()))
    expect numbers_after(story, "A {past.wind.name} snapped branch ")
      == past.breaks.map(broken => broken.branch)

    shoots = past.growth.shoots
    spent = 10 * shoots.sum(shoot => shoot.length)
    expect spent <= past.growth.sugar
    expect story.contains("No bud opened.") == shoots.is_empty()
    if not shoots.is_empty() {
      count = shoots.size.with_noun("shoot", "shoots")
      expect story.contains(" {count} grew on {spent} of {past.growth.sugar} sugar.")
    }
  }
}

test "each score that's shown is the sum of the points in the stories so far" {
  var told = 0, at_festivals = 0
  for game in winters(each(0..4), with_snips: each(false, true)) {
    expect numbers_after(unwrapped(winter(game)), "Winter of year {game.year} of 60 == ") == [told]

    var later = copy game
    story = unwrapped(year(later.pass_year()))
    prizes = numbers_after(story, "The festival crowd gave ")
    expect prizes.size == if game.year % 10 == 0 { 1 } else { 0 }
    at_festivals += prizes.sum()
    told += numbers_after(story, "(+").sum() + prizes.sum()

    last_page = unwrapped(ending(later))
    expect numbers_after(last_page, "== After ") == [game.year]
    expect numbers_after(last_page, "Final score: ") == [told]
    expect last_page.ends_with(verdict(told)) == (game.year == 60)
  }

  expect at_festivals > 0
}

test "the town's verdict changes at 600, 900 and 1,200 points" {
  scores = List.filled_by(2000, at => at + 1)
  expect scores.filter(score => verdict(score) != verdict(score - 1)) == [600, 900, 1200]
}

test "the festival notice looks ahead to the next one" {
  expect festival_notice(each(1, 9))
    == "The festival is in year 10, and its dragon flies at height 12."
  expect festival_notice(10) == "The festival is this spring, and its dragon flies at height 12."
  expect festival_notice(51) == "The festival is in year 60, and its dragon flies at height 21."
}

test "the collection keeps a kite that has fallen, but doesn't count it as hanging" {
  var game = Game(7)
  expect collection(game) == ["Collection: no kites yet."]
  for _ in 0..3 { _ = game.pass_year() }
  expect collection(game) == [
    "  Year 1   <> Lotte's silver diamond (2)",
    "  Year 2   [] Rosa's striped box (6)",  // A gale took this one.
    "  Year 3   [] Edith's silver box (6)",
    "  Year 3   <> Tilda's violet diamond (2)",
    "Collection: 2 diamond and 2 box. Still hanging: 3, worth 10 points at a",
    "  festival.",
  ]
}

// Says whether the page has these lines, one after another.
fn shows(page: [Text], part: [Text]) -> Bool {
  not part.is_empty() and page.join("\n").contains(part.join("\n"))
}

test "each winter shows the silhouette, every numbered branch, the collection and the forecast" {
  for game in winters(each(0..2), with_snips: each(false, true)) {
    page = winter(game)
    coming = game.forecast().year
    expect shows(page, picture.silhouette(game.tree, coming.passes, coming.growth.shoots))
    expect game.tree.branches.all((number, _) => {
      shows(page, [branch_entry(game.tree, number).trim_end()])
    })

    expect shows(page, collection_summary(game)) and shows(page, forecast_lines(game.forecast()))
    expect page.has(festival_notice(game.year)) and page.has(allowance(game))

    last_page = ending(game)
    expect shows(last_page, picture.silhouette(game.tree, []))
    expect shows(last_page, collection_summary(game))
  }
}
