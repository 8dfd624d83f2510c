// Puts the game into words. This file has the winter's page, the year's story and the ending, and
// its parts in report/ have the rest.
import ./game { Forecast, Game, Pass, Spent, Year, cuts_each_winter, last_year, ties_each_winter }
import ./grid { Heading }
import ./kites { Kind, Kite }
import ./picture
import ./summer { Fate, Growth, Prospect, has_taken_turns, sugar_per_bud }
import ./tree { Bud, Cut, Fallen, Joint, Number, Refusal, Snip, Tree, supple_years, twig_years }

part report/moves, report/forecast, report/buds, report/help

const page_width = 78
const branches_per_line = 3

// Breaks a sentence between words, and indents what runs over.
fn wrapped(sentence: Str) -> List<Text> {
  var lines = List<Text>(), line = ""
  for word in sentence.words() {
    if line.size + 1 + word.size > page_width { lines.push(replace(edit line, " ")) }
    if not line.is_empty() { line.push(' ') }
    line.add(word)
  }

  lines + [line]
}

// Returns "a", "a and b" or "a, b and c".
fn listed(items: [Text]) -> Text {
  if items.size < 2 { return items.join("") }
  "{items[..items.size - 1].join(", ")} and {items[items.size - 1]}"
}

fn points(count: Int) -> Text { count.with_noun("point", "points") }

// Such as "12* on 7   2y ^9", for a free twig on branch 7, two years old, with its tip at height 9.
fn branch_entry(tree: Tree, number: Number) -> Text {
  branch = tree.branches[number]
  mark = if tree.can_snag(branch) { "*" } else { " " }
  parent = if branch.base is some(base) { "on {base.branch}" } else { "trunk" }
  name = "{number}{mark}".pad_start(4)
  age = "{tree.age_of(branch)}y".pad_start(3)
  glyph = branch.snag?.kite.kind.glyph else ""
  tip = tree.cell_at(Joint { branch: number, step: branch.length })
  "{name} {parent.pad_end(5)} {age} ^{"{tip.y}".pad_end(2)} {glyph}"
}

fn branch_list(tree: Tree) -> List<Text> {
  entries = tree.branches.keys().sorted().map(number => branch_entry(tree, number))
  row_count = entries.size.ceil_div(branches_per_line)
  var rows: List<Text> = List.filled(row_count, "")
  for at, entry in entries {
    rows[at % row_count].add(entry.pad_end(page_width / branches_per_line))
  }

  ["Branches (* free twig, y years old, ^ height of tip):"] + rows.map(row => copy row.trim_end())
}

fn collection_summary(game: Game) -> List<Text> {
  if game.collection.is_empty() { return ["Collection: no kites yet."] }
  counts = Kind.all.filter_map(kind => {
    count = game.collection.count(caught => caught.kite.kind == kind)
    if count == 0 { none } else { some("{count} {kind.name}") }
  })

  wrapped(
    "Collection: {listed(counts)}. Still hanging: {game.tree.kites().size}, "
      + "worth {points(game.hanging_points())} at a festival."
  )
}

pub fn collection(game: Game) -> List<Text> {
  var lines = List<Text>()
  for caught in game.collection {
    kite = caught.kite
    lines.push(
      "  Year {"{caught.year}".pad_end(2)}  {kite.kind.glyph} {kite.title()} ({kite.kind.points})"
    )
  }

  lines + collection_summary(game)
}

// Such as "branch 4 with 2 more branches and Ada's red box".
fn limb_words(number: Number, fallen: Fallen) -> Text {
  var extras = List<Text>()
  if fallen.branches.size > 1 {
    extras.push((fallen.branches.size - 1).with_noun("more branch", "more branches"))
  }

  extras.append(fallen.kites.map(kite => kite.title()))
  if extras.is_empty() { "branch {number}" } else { "branch {number}, with {listed(extras)}" }
}

fn heading_words(heading: Heading) -> Text { heading.name.replace("_", " ") }

fn festival_notice(year: Int) -> Text {
  festival = year.round_up(kites.years_between_festivals)
  when = if festival == year { "this spring" } else { "in year {festival}" }
  "The festival is {when}, and its dragon flies at height {kites.dragon_height(festival)}."
}

fn allowance(game: Game) -> Text {
  "You have {game.cuts_left.with_noun("cut", "cuts")} and {game.ties_left.with_noun("tie", "ties")} left this winter."
}

fn banner(title: Str) -> Text { "== {title} ".pad_end(page_width, '=') }

fn winter_picture(tree: Tree, coming: Year) -> List<Text> {
  picture.silhouette(tree, coming.passes, coming.growth.shoots)
}

pub fn winter(game: Game) -> List<Text> {
  forecast = game.forecast()
  ["", banner("Winter of year {game.year} of {last_year} == {points(game.score())}")]
    + winter_picture(game.tree, forecast.year)
    + branch_list(game.tree)
    + collection_summary(game)
    + [festival_notice(game.year)]
    + forecast_lines(forecast)
    + [allowance(game)]
}

// Shows next winter as it would be, and then reminds the player that it hasn't come.
pub fn ahead(game: Game) -> List<Text> {
  later = game.forecast().next_winter else return ["There is no winter after this one."]
  forecast = later.forecast()
  [banner("Next winter, if you do nothing more")]
    + winter_picture(later.tree, forecast.year)
    + branch_list(later.tree)
    + forecast_lines(forecast)
    + ["It is still the winter of year {game.year}."]
}

pub fn year(past: Year) -> List<Text> {
  catches = past.passes.filter_map(pass => {
    kite = pass.flight.kite
    "{kite.title()} on twig {try pass.twig} (+{kite.kind.points})"
  })

  var story = "Year {past.number}: "
  story.add(if catches.is_empty() { "Every kite got away." } else { "Caught {listed(catches)}." })
  if past.festival_points is some(prize) {
    story.add(" The festival crowd gave {points(prize)} for the kites on show.")
  }

  shoots = past.growth.shoots
  spent = shoots.sum(shoot => shoot.length) * summer.sugar_per_step
  if shoots.is_empty() {
    story.add(" No bud opened.")
  } else {
    story.add(
      " {shoots.size.with_noun("shoot", "shoots")} grew on {spent} of {past.growth.sugar} sugar."
    )
  }

  for broken in past.breaks {
    story.add(" A {past.wind.name} snapped {limb_words(broken.branch, broken.fallen)}.")
  }

  wrapped(story)
}

table verdict(score: Int) -> Str {
  0..=599    => "The town hardly looks up as it passes."
  600..=899  => "Children know where to look for a lost kite."
  900..=1199 => "People climb the hill on Sundays just to see it."
  else       => "They say that no kite has left the town in living memory."
}

pub fn ending(game: Game) -> List<Text> {
  ["", banner("After {(game.year - 1).with_noun("year", "years")}")]
    + picture.silhouette(game.tree, [])
    + collection_summary(game)
    + ["Final score: {points(game.score())}, with seed {game.seed}."]
    + if game.is_over() { [verdict(game.score())] } else { [] }
}
