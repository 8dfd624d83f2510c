// What `buds` and the forecast say of each bud.
import ../samples { at, section, winters }
import ../session { Session, play }

test "buds gives each bud's height, light and fate, and follows the winter's moves" {
  expect play(seed: 7, ["buds 2"]).answer == [
    "Bud 1 (height 5, light 88): too little sugar.",
    "Bud 2 (height 6, light 100): grows 4 steps, steep right.",
    "One bud opens for each 28 sugar: another would need 56, and there's 54.",
  ]
  expect play(seed: 7, ["buds 1"]).answer[2..] == [
    "Bud 3 (height 4, light 50): held back by 2.",
    "One bud opens for each 28 sugar: another would need 56, and there's 54.",
  ]
  expect play(seed: 7, ["tie 3 down", "buds 1"]).answer[2..] == [
    "Bud 3 (height 4, light 61): too little sugar.",
    "One bud opens for each 28 sugar: another would need 56, and there's 54.",
  ]
  expect play(seed: 7, ["cut 2", "b 1"]).answer == [
    "Bud 1 (height 2, light 57): too little sugar.",
    "Bud 2 (height 3, light 57, awake): grows 4 steps, slanting left.",
    "Bud 3 (height 4, light 57, awake): too little sugar.",
    "One bud opens for each 28 sugar: another would need 56, and there's 50.",
  ]
}

test "an older tree has other reasons, and gaps where its buds are spent" {
  trunk = play(seed: 7, ["next 12", "buds 1"]).answer
  expect trunk.size == 3 and trunk.all(line => line.ends_with("): too deeply asleep."))
  expect play(seed: 7, ["next 12", "buds 10"]).answer.map(line => copy line[..6])
    == ["Bud 1 ", "Bud 3 "]
  expect play(seed: 7, ["next 12", "buds 11"]).answer == [
    "Bud 1 (height 6, light 38): too shaded.",
    "Bud 2 (height 7, light 50): held back by 11.",
    "Bud 3 (height 8, light 72): too far from the roots.",
  ]
}

test "the forecast says why a woken bud stays shut" {
  expect play(seed: 7, ["cut 2"]).answer.last_items(6)[..5] == [
    "  Summer's 50 sugar grows 1 shoot (+), on 1.",
    "  Bud 3 on branch 1 is awake, but stays shut: too little sugar.",
    "  One bud opens for each 28 sugar: another would need 56, and there's 50.",
    "  Autumn's breeze does no harm.",
    "  Next spring would catch 1 of 3 kites (5 points).",
  ]
  expect play(seed: 7, ["next 5", "cut 3"]).answer
    .has("  Bud 3 on branch 1 is awake, but stays shut: hemmed in.")
}

test "a bud with too little sugar comes with what another would need" {
  var session = play(seed: 25, ["snip 2", "next"]).session
  on_sugar = "One bud opens for each 28 sugar: another would need 56, and there's 55."
  expect session.answer("snip 4").last_items(5)[..3] == [
    "  Bud 2 on branch 4 is awake, but stays shut: too little sugar.",
    "  {on_sugar}",
    "  Autumn's breeze does no harm.",
  ]

  twig = session.answer("buds 4")
  expect twig[..2].all(line => line.ends_with("): too little sugar."))
  expect twig[2].starts_with("Bud 3 (") and twig[2].contains("): grows ")
  expect twig[3..] == [on_sugar]

  trunk = session.answer("buds 1")
  expect trunk.size == 3 and trunk.all(line => line.ends_with("): held back by 3."))
}

test "the forecast's line on sugar comes once, and only if a bud that it shows has too little" {
  expect not Session(7).opening().any(line => line.contains("One bud opens"))

  shut = section(play(seed: 7, ["snip 3", "snip 2"]).answer, "  Summer's", "  Autumn's")[1..]
  expect shut[..3].all(line => line.ends_with(" is awake, but stays shut: too little sugar."))
  expect shut[3..] == ["  One bud opens for each 28 sugar: another would need 56, and there's 51."]
}

test "the sugar that another bud would need counts the shoots on other branches" {
  var session = play(seed: 17, ["next 2"]).session
  short = session.answer("buds 3")
  expect short.count(line => line.ends_with("): too little sugar.")) == 2
  expect short.last() == "One bud opens for each 28 sugar: another would need 84, and there's 66."
  expect session.answer("buds 5").map(line => copy line[..5]) == ["Bud 1", "Bud 2", "Bud 3"]
}

test "the forecast lists just the awake buds that grow nothing, by branch and then bud" {
  var reasons = Set<Text>(), most = 0
  with_snips = each(false, true)
  for seed in 0..4 {
    for winter in winters(seed, with_snips) {
      // Cutting the newest branches, which have the reused numbers, wakes buds out of order.
      var game = copy winter
      for number in game.tree.branches.keys().last_items(3) {
        _ = game.cut(number) catch _ {}
      }

      shoots = game.forecast().year.growth.shoots
      var expected = List<Text>()
      for number in game.tree.branches.keys().sorted() {
        for step in 1..=4 {
          joint = at(number, step)
          if not game.tree.buds.has(Bud { joint, is_awake: true }) { continue }
          if shoots.any(shoot => shoot.from == joint) { continue }
          entry = buds(game, number).first_where(line => line.starts_with("Bud {step} ("))
          reason = entry?.cut_text(", awake): ").1 else panic("buds doesn't show it as awake")
          expected.push("  Bud {step} on branch {number} is awake, but stays shut: {reason}")
          reasons.add(reason)
        }
      }

      lines = forecast_lines(game.forecast())
      expect lines.filter(line => line.contains("stays shut")) == expected
      expect lines.all(line => line.size < 80)
      most = max(most, expected.size)
    }
  }

  expect most >= 4

  // A woken bud always stirs. Sap reaches one that a cut woke, as it did the branch above it.
  var possible: List<Text> = ["hemmed in.", "too little sugar."]
  if with_snips { possible.push("too far from the roots.") }
  expect reasons.keys().sorted() == possible.sorted()
}

test "wherever buds' lines blame sugar, one more gives a need that the summer's sugar falls short of" {
  var needs = Set<Int>()
  for game in winters(each(0..4), with_snips: each(false, true)) {
    var later = copy game
    growth = later.pass_year().growth
    need = 28 * (growth.shoots.size + 1)
    on_sugar =
      "One bud opens for each 28 sugar: another would need {need}, and there's {growth.sugar}."

    listings = game.tree.branches.keys().last_items(3).map(number => buds(game, number))
    for lines in listings + [forecast_lines(game.forecast())] {
      blames_sugar = lines.any(line => line.contains("Bud ") and line.contains("sugar"))
      expect lines.count(line => line.contains("One bud opens")) == if blames_sugar { 1 } else { 0 }
      if not blames_sugar { continue }

      last = lines.find_last_where(line => line.contains("Bud ")) else panic("no line is on a bud")
      indent = lines[last].cut_text("Bud ").0
      expect lines[last + 1] == "{indent}{on_sugar}" and lines[last + 1].size < 80
      expect need - 28 <= growth.sugar < need
      needs.add(need)
    }
  }

  expect needs.size >= 2
}
