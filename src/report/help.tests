import ../samples { section, unwrapped, winters }
import ../session { play }

test "help explains short forms, snip, buds, ahead, the plus, shared cells and each reason" {
  topic = each(
    `type "next N" and "quit" in full`,
    "snip N",
    "buds N",
    "ahead ",
    "drawn as +",
    "the oldest catches",
    "too far from the roots",
    "too deeply asleep",
    "too shaded",
    "held back by",
    "too little sugar",
    "hemmed in",
  )
  expect help().any(line => line.contains(topic))
}

// Returns what help says to do about a reason, as one line.
fn advice_on(reason: Str) -> Text {
  rest = section(help(), "    {reason}", "Autumn:")
  more_lines = rest[1..].find_where(line => not line.starts_with("     ")) else (rest.size - 1)
  unwrapped(rest[..1 + more_lines])
}

test "help has advice for an upright twig, a bare end, and all that can hem a bud in" {
  (reason, words) = each(
    ("held back", "An upright twig is tied left or right"),
    ("too deeply asleep", "A bud at a bare end can't be woken"),
    ("too deeply asleep", "snipping it off wakes those below"),
    ("hemmed in", "the ground"),
    ("hemmed in", "the picture's edge"),
    ("hemmed in", "room that a stronger bud has claimed"),
  )
  expect advice_on(reason).contains(words)
}

// Tries to loosen a twig's hold with a tie, and returns the words for what worked.
fn way_to_loosen(take tree: Tree, twig: Number) -> Text {
  tree.tie(twig, :down) catch _ {
    if tree.branches[twig].heading != :upright { return "if it can go lower" }
    expect tree.tie(twig, :left) succeeds
    return "left or right"
  }

  "tie it down"
}

// Tries to wake a bud, or else those below it, and returns the words for what worked.
fn way_to_wake(take tree: Tree, bud: Joint) -> Text {
  bears_above = tree.branches.any((_, other) => {
    other.base is some(base) and base.branch == bud.branch and base.step >= bud.step
  })

  if bears_above { return "a cut" }
  if bud.branch == 1 { return "The trunk can't be snipped" }
  if bud.step < tree.branches[bud.branch].length { return "a snip just above it" }
  _ = tree.snip(bud.branch) catch :too_short { return "Cut a branch of one step" }
  "snipping it off"
}

// Names what the shortest shoot from a bud would run into. If it would meet nothing that's there
// now, it's too near wood, or a stronger bud's shoot.
fn obstacles(tree: Tree, bud: Joint) -> List<Text> {
  wood = Set.of(tree.branches.keys().flat_map(number => tree.cells_of(number)))
  parent = tree.branches[bud.branch].heading
  ways = Heading.all.filter(way => way.rise >= 0 and (Int(way) - Int(parent)).abs() <= 2)
  ways.map(way => {
    cells = grid.line(tree.cell_at(bud), way, 2)
    if cells.any(cell => cell.y < 3) { return "the ground" }
    if cells.any(cell => not cell.is_in_picture()) { return "the picture's edge" }
    if cells.any(cell => wood.has(cell)) { "wood" } else { "a stronger bud" }
  })
}

// Returns the words that help needs for a winter's shut buds, each with the reason that it's under.
fn advice_needed(game: Game) -> List<(Text, Text)> {
  coming = game.forecast().year
  game.tree.buds.flat_map(bud => match coming.prospect(bud).fate {
    :held_back(twig) => [("held back", way_to_loosen(game.tree, twig))]
    :too_deeply_asleep => [("too deeply asleep", way_to_wake(game.tree, bud.joint))]
    :hemmed_in => obstacles(game.tree, bud.joint).map(words => ("hemmed in", words))
    else => []
  })
}

test "in any winter, help covers the move that a shut bud allows, and what's in its way" {
  var needed = Set<(Text, Text)>()
  for seed in 0..6 {
    for game in winters(seed, with_snips: true) { needed.extend(advice_needed(game)) }
  }

  expect needed.keys().filter(((reason, words)) => not advice_on(reason).contains(words)) == []
  expect needed.size >= 10  // These games need all but the trunk and the picture's edge.
}

test "an upright twig, a bare end and the ground each keep a bud shut in a real game" {
  (seed, lines, reason, words): (Int, List<Str>, Str, Str) = each(
    (7, ["tie 3 up"], "held back", "left or right"),
    (7, ["next 30"], "too deeply asleep", "snipping it off"),
    (
      69,
      ["s 2", "n", "s 4", "t 4 left", "s 3", "n", "s 5", "t 6 down", "n", "t 5 up", "t 5 right"],
      "hemmed in",
      "the ground",
    ),
  )
  game = play(seed, lines).game()
  expect advice_needed(game).has((reason, words)) and advice_on(reason).contains(words)
}
