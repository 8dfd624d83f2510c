import ./grid { Cell, Heading }
import ./samples { cells_marked, section, unwrapped, winters }
import ./tree { Joint, Tree }

// A session, and its answer to the last line that was typed.
pub data Played { session: Session, answer: List<Text> }

// Types the lines into a new game.
pub fn play(seed: Int, lines: [Str]) -> Played {
  var session = Session(seed), answer = List<Text>()
  for line in lines { answer = session.answer(line) }
  Played { session, answer }
}

test "undo takes back one move at a time, and gives it back to spend" {
  expect play(seed: 1, ["tie 3 down", "cut 2", "undo"]).session.game
    == play(seed: 1, ["tie 3 down"]).session.game
  expect play(seed: 1, ["tie 3 down", "cut 2", "cut 9", "undo", "undo"]).session == Session(1)
}

test "undo doesn't reach back past a year" {
  var session = play(seed: 1, ["cut 2", "next"]).session
  expect session.answer("undo") == ["There's nothing to undo this winter."]
}

test "a line that's refused says why, and changes nothing" {
  (line, reason) = each(
    ("cut 1", "The trunk can't be cut or tied."),
    ("cut -4", "There's no branch with that number. Type map to see them."),
    ("snip", "Name one branch to snip, as in: snip 3"),
    ("snip x", "Name one branch to snip, as in: snip 3"),
    ("snip 2 3", "Name one branch to snip, as in: snip 3"),
    ("snip 1", "The trunk can't be cut or tied."),
    ("snip 9", "There's no branch with that number. Type map to see them."),
    ("tie 2 left", "You have no ties left this winter."),
    ("buds 9", "There's no branch with that number. Type map to see them."),
    ("buds", "Name one branch, as in: buds 3"),
    ("buds x", "Name one branch, as in: buds 3"),
    ("buds 1 2", "Name one branch, as in: buds 3"),
    ("dance", "That isn't a command. Type help to see them."),
  )
  var session = play(seed: 1, ["tie 3 down", "tie 3 up"]).session
  expect session.answer(line) == [reason]
  expect session == play(seed: 1, ["tie 3 down", "tie 3 up"]).session
}

test "looking changes nothing, and fits the terminal" {
  var session = play(seed: 1, ["next 12"]).session
  shown = session.answer(each("buds 1", "ahead", "look", "map", "kites", "help"))
  expect not shown.is_empty() and shown.all(line => line.size < 80)
  expect session == play(seed: 1, ["next 12"]).session
}

test "skipping years is the same as passing them one by one, and stops at sixty" {
  expect play(seed: 1, ["next 3"]).session == play(seed: 1, ["next", "next", "next"]).session
  expect not play(seed: 1, ["next 59"]).session.is_finished()
  expect play(seed: 1, ["next 59", "next 60"]).session == play(seed: 1, ["next 60"]).session
  expect play(seed: 1, ["next 60"]).session.is_finished()
}

type Small = Int where 0 <= it <= 12
type Move = cut(Small) | snip(Small) | tie(Small, Pull) | undo | wait(Small) | map | noise(Text)

fn Move.line(self) -> Text {
  match self {
    :cut(number) => "cut {number}"
    :snip(number) => "snip {number}"
    :tie(number, pull) => "tie {number} {pull.name}"
    :undo => "undo"
    :wait(years) => "next {years}"
    :map => "map"
    :noise(text) => text
  }
}

test "after any moves, the tree is in the sky, and kites snag where the picture shows twigs" (
  seed: Int,
  moves: List<Move>,
) {
  var session = Session(seed)
  for move in moves {
    _ = session.answer(move.line())
    if session.is_finished() { return }
    tree = session.game.tree
    expect tree.branches.all((number, _) => tree.cells_of(number).all(cell => cell.is_in_sky()))

    twigs = cells_marked(picture.silhouette(tree, []), '*')
    for order, pass in session.game.forecast().passes {
      meets_twig = pass.flight.path.any(cell => twigs.has(cell))
      if pass.twig is not none { expect meets_twig }
      if order == 0 and meets_twig { expect pass.twig is not none }
    }
  }
}

test "the year goes as the forecast said, and `next` plays just that year" {
  var session = play(seed: 1, ["tie 3 down", "next {each(1..30)}", each("", "cut 2")]).session
  var game = copy session.game
  promised = game.forecast()
  expect game.pass_year() == promised

  _ = session.answer("next")
  expect session.game == game
}

test "after any moves, undo walks back through the winter, and the allowance shown is what's left" (
  seed: Int,
  moves: List<Move>,
) {
  var session = Session(seed), made = List<(Game, Str)>()
  for move in moves {
    if move is :noise(_) { continue }
    before = copy session.game
    reply = session.answer(move.line())
    if session.is_finished() { return }
    if reply.any(line => line.starts_with("You cut") or line.starts_with("You snip")) {
      made.push((before, "cut"))
    } else if reply.any(line => line.starts_with("You tie")) {
      made.push((before, "tie"))
    } else if move is :undo and made.pop() is some((earlier, _)) {
      expect session.game == earlier
    } else if move is :wait(years) and years > 0 {
      made.clear()
    } else {
      expect session.game == before
      continue
    }

    cuts = (3 - made.count(((_, kind)) => kind == "cut")).with_noun("cut", "cuts")
    ties = (2 - made.count(((_, kind)) => kind == "tie")).with_noun("tie", "ties")
    expect reply.last() == "You have {cuts} and {ties} left this winter."
  }
}

test "each other refusal has its own words" {
  (moves, line, reason): (List<Str>, Str, Str) = each(
    (["next 10"], "tie 2 down", "That wood is too old to bend."),
    (["tie 3 up"], "tie 3 up", "That branch won't bend that way."),
    (["next"], "snip 2", "Branch 4 grows from its last step. Cut that one first."),
    (["snip 3", "snip 3", "snip 2"], "cut 2", "You have no cuts left this winter."),
    (["snip 3", "snip 3", "snip 2"], "snip 1", "You have no cuts left this winter."),
    (["next 9", "cut 10", "cut 9", "cut 6"], "cut 7", "You have no cuts left this winter."),
  )
  var session = play(seed: 7, moves).session
  expect session.answer(line) == [reason]
}

test "a move, or its undoing, shows the picture and the forecast of the tree as it now is" {
  var session = play(seed: 1, ["next 5", "tie 3 down"]).session
  stale = report.winter(session.game).join("\n")
  reply = session.answer(each("cut 3", "snip 7", "tie 3 up", "undo")).join("\n")
  page = report.winter(session.game).join("\n")

  drawing = reply.cut_text("\nYou ").0
  expect page.contains(drawing) and not stale.contains(drawing)
  expect reply.cut_text("If you do nothing more:").1 is some(forecast) and page.ends_with(forecast)
}

test "help explains short forms, snip, buds, ahead, the plus, shared cells and each reason" {
  topic = each(
    `type "next N" and "quit" in full`,
    "snip N",
    "buds N",
    "ahead ",
    "drawn as +",
    "the oldest catches",
    "too far from the roots",
    "too deeply asleep",
    "too shaded",
    "held back by",
    "too little sugar",
    "hemmed in",
  )
  expect help().any(line => line.contains(topic))
}

test "ahead shows the twig that a cut will grow catching a kite, and undo still takes the cut back" {
  first_page = Session(7).opening().join("\n")
  var session = play(seed: 7, ["cut 2"]).session
  shown = session.answer("ahead")
  expect shown[0] == "== Next winter, if you do nothing more " + "=".repeat(39)
  expect shown.any(line => line.ends_with(": Rosa's red swallow (5 points) snags on twig 2."))
  expect shown.last() == "It is still the winter of year 1."

  (drawing, some(forecast)) =
    session.answer("undo").join("\n").cut_text("You think better of it.\n") else panic("no undo")
  expect first_page.contains("=\n{drawing}Branches") and first_page.ends_with(forecast)
  expect forecast.ends_with("You have 3 cuts and 2 ties left this winter.")
}

test "ahead reaches the last winter, and no farther" {
  expect play(seed: 7, ["next 58", "ahead"]).answer.last_items(2)
    == ["  Autumn's breeze does no harm.", "It is still the winter of year 59."]
  expect play(seed: 7, ["next 8", "next 51", "ahead"]).answer
    == ["There is no winter after this one."]
}

test "buds and ahead work with no cuts or ties left" {
  moves = ["next 9", "tie 3 down", "tie 3 up", "cut 10", "cut 9", "cut 6"]
  var session = play(seed: 7, moves).session
  expect session.game.cuts_left == 0 and session.game.ties_left == 0
  expect session.answer("buds 1")[0].starts_with("Bud 1 (height 2, ")
  expect session.answer("ahead").last() == "It is still the winter of year 10."
}

test "in any winter, ahead shows what next then does, and looking changes nothing" {
  for game in winters(each(0..4), with_snips: each(false, true))[..59] {
    var session = Session { game }
    _ = session.answer("cut {game.tree.branches.keys().last() else 1}")
    before = copy session
    shown = session.answer("ahead")
    for number in game.tree.branches.keys().last_items(3) { _ = session.answer("buds {number}") }
    expect session == before
    expect shown.all(line => line.size < 80)

    page = session.answer("next")
    expect shown[1..]
      == section(page, "== Winter", "Collection:")[1..]
        + section(page, "If you do nothing more:", "You have")
        + ["It is still the winter of year {game.year}."]
  }
}

test "a snip shortens a twig, uses a cut, and wakes the twig's own buds" {
  answer = play(seed: 7, ["snip 3"]).answer
  expect answer.has("You snip branch 3. Buds wake on 3.")
  expect answer.has("  Summer's 53 sugar grows 1 shoot (+), on 3.")
  expect answer.has("  Bud 1 on branch 3 is awake, but stays shut: too little sugar.")
  expect answer.last() == "You have 2 cuts and 2 ties left this winter."
  expect play(seed: 7, ["snip 3", "look"]).answer.any(line => line.ends_with("3* on 1   0y ^6"))

  buds = play(seed: 7, ["snip 3", "buds 3"]).answer
  expect buds[1].starts_with("Bud 2 (height 6, light 100, awake): grows")
  expect buds[2..] == ["One bud opens for each 28 sugar: another would need 56, and there's 53."]
}

test "the bud at a snipped twig's end is a growing tip, and undo takes the snip back" {
  var session = Session(7)
  expect session.answer("s 2").has("You snip branch 2. Buds wake on 2 and 1.")
  expect session.answer("buds 1").has("Bud 2 (height 3, light 53): held back by 2.")
  expect session.answer("undo") == report.after_move(["You think better of it."], Game(7))
  expect session == Session(7)
}

test "a branch can be snipped down to one step, and snips share the winter's three cuts" {
  var session = play(seed: 7, ["snip 3"]).session
  expect session.answer("snip 3").has("You snip branch 3. Buds wake on 1.")
  expect session.answer("snip 3") == ["That branch is too short to snip. Cut it instead."]
  expect session.answer("cut 3").has("You cut branch 3. A bud wakes on 1.")
  expect session.answer("snip 2") == ["You have no cuts left this winter."]
}

test "a snip ducks a heavy kite, and can wake a bud that the sap doesn't reach" {
  whole = play(seed: 7, ["next"]).answer.join("\n")
  expect whole.contains("Rosa's striped box (6 points) snags on twig 4.")
  expect whole.contains("Autumn's gale SNAPS branch 4,")

  snipped = play(seed: 7, ["next", "snip 4"]).answer.join("\n")
  expect snipped.contains("Rosa's striped box (6 points) gets away.")
  expect snipped.contains("Rosa's red swallow (5 points) snags on twig 4.")
  expect snipped.contains("Bud 3 on branch 4 is awake, but stays shut: too far from the roots.")
  expect snipped.contains("Autumn's gale does no harm.")
}

test "a snip leaves a kite and a side shoot that are nearer the foot" {
  expect play(seed: 7, ["next 3", "snip 5"]).answer.has("You snip branch 5. Buds wake on 5.")
  whole = section(play(seed: 7, ["next 3"]).answer, "Branches", "Collection:").join("\n")
  snipped = section(play(seed: 7, ["next 3", "snip 5", "look"]).answer, "Branches", "Collection:")
    .join("\n")
  expect snipped != whole
  expect snipped == whole.replace("5  on 3   1y ^10 []", "5  on 3   1y ^9  []")
}

test "a kite that's snipped down keeps its points and its place in the collection" {
  expect play(seed: 7, ["next 12", "snip 7"]).answer
    .has("You snip branch 7, with Greta's blue dragon. Buds wake on 7 and 5.")
  page = play(seed: 7, ["next 12", "snip 7", "look"]).answer
  expect page[1].starts_with("== Winter of year 13 of 60 == 102 points ")
  expect section(page, "Collection:", "The festival") == [
    "Collection: 5 diamond, 4 swallow, 5 box and 1 dragon. Still hanging: 7, worth",
    "  25 points at a festival.",
  ]
}

test "a kite hangs on until a snip reaches its step" {
  var session = play(seed: 7, ["next 12"]).session
  expect session.answer("snip 11").has("You snip branch 11. Buds wake on 11.")
  expect session.game.tree.branches[11].snag?.kite.kind == :swallow
  expect session.answer("snip 11")
    .has("You snip branch 11, with Ada's paper swallow. Buds wake on 10.")
}

test "n with anything after it passes no years, and leaves the winter's moves to undo" {
  var session = play(seed: 7, ["next 30", "snip 14"]).session
  for line in ["n 14", "N 1", "n x"] {
    expect session.answer(line) == ["Type next in full to give a number of years, as in: next 5"]
  }

  page = session.answer("look")
  expect page[1].starts_with("== Winter of year 31 of 60 == 329 points ")
  expect page.last() == "You have 2 cuts and 2 ties left this winter."
  expect session.answer("undo").has("You think better of it.")
  expect session.answer("look") == play(seed: 7, ["next 30", "look"]).answer
  expect session.answer("next 14").join("\n").contains("== Winter of year 45 of 60 == 441 points ")
  expect session.answer("n").join("\n").contains("== Winter of year 46 of 60 ")
}

test "a refused snip names the branch to cut, and is made once that's cut" {
  var session = play(seed: 7, ["next 12"]).session
  expect session.answer("snip 5") == ["Branch 7 grows from its last step. Cut that one first."]
  expect session.answer("snip 6") == ["Branch 4 grows from its last step. Cut that one first."]
  expect session.answer("snip 12") == ["Branch 13 grows from its last step. Cut that one first."]
  expect session.game.cuts_left == 3

  _ = session.answer("cut 7")
  expect session.answer("snip 5").any(line => line.starts_with("You snip branch 5"))
}

test "in any winter, a snip that a branch is in the way of names it, and needs no other cut" {
  var refused = 0
  for game in winters(each(0..4), with_snips: each(false, true)) {
    for other, branch in game.tree.branches {
      base = branch.base else continue
      is_on_last_step = base.step == game.tree.branches[base.branch].length
      if base.branch == 1 or base.step == 1 or not is_on_last_step { continue }

      var session = Session { game }, tree = copy game.tree
      expect session.answer("snip {base.branch}")
        == ["Branch {other} grows from its last step. Cut that one first."]
      _ = tree.cut(other)
      expect tree.snip(base.branch) succeeds
      refused += 1
    }
  }

  expect refused > 20
}

// Returns what help says to do about a reason, as one line.
fn advice_on(reason: Str) -> Text {
  rest = section(help(), "    {reason}", "Autumn:")
  more_lines = rest[1..].find_where(line => not line.starts_with("     ")) else (rest.size - 1)
  unwrapped(rest[..1 + more_lines])
}

test "help has advice for an upright twig, a bare end, and all that can hem a bud in" {
  (reason, words) = each(
    ("held back", "An upright twig is tied left or right"),
    ("too deeply asleep", "A bud at a bare end can't be woken"),
    ("too deeply asleep", "snipping it off wakes those below"),
    ("hemmed in", "the ground"),
    ("hemmed in", "the picture's edge"),
    ("hemmed in", "room that a stronger bud has claimed"),
  )
  expect advice_on(reason).contains(words)
}

// Tries to loosen a twig's hold with a tie, and returns the words for what worked.
fn way_to_loosen(take tree: Tree, twig: Number) -> Text {
  tree.tie(twig, :down) catch _ {
    if tree.branches[twig].heading != :upright { return "if it can go lower" }
    expect tree.tie(twig, :left) succeeds
    return "left or right"
  }

  "tie it down"
}

// Tries to wake a bud, or else those below it, and returns the words for what worked.
fn way_to_wake(take tree: Tree, bud: Joint) -> Text {
  bears_above = tree.branches.any((_, other) => {
    other.base is some(base) and base.branch == bud.branch and base.step >= bud.step
  })

  if bears_above { return "a cut" }
  if bud.branch == 1 { return "The trunk can't be snipped" }
  if bud.step < tree.branches[bud.branch].length { return "a snip just above it" }
  _ = tree.snip(bud.branch) catch :too_short { return "Cut a branch of one step" }
  "snipping it off"
}

// Names what the shortest shoot from a bud would run into. If it would meet nothing that's there
// now, it's too near wood, or a stronger bud's shoot.
fn obstacles(tree: Tree, bud: Joint) -> List<Text> {
  wood = Set.of(tree.branches.keys().flat_map(number => tree.cells_of(number)))
  parent = tree.branches[bud.branch].heading
  ways = Heading.all.filter(way => way.rise >= 0 and (Int(way) - Int(parent)).abs() <= 2)
  ways.map(way => {
    cells = grid.line(tree.cell_at(bud), way, 2)
    if cells.any(cell => cell.y < 3) { return "the ground" }
    if cells.any(cell => not cell.is_in_sky()) { return "the picture's edge" }
    if cells.any(cell => wood.has(cell)) { "wood" } else { "a stronger bud" }
  })
}

// Returns the words that help needs for a winter's shut buds, each with the reason that it's under.
fn advice_needed(game: Game) -> List<(Text, Text)> {
  coming = game.forecast()
  game.tree.buds.flat_map(bud => match coming.prospect(bud).fate {
    :held_back(twig) => [("held back", way_to_loosen(game.tree, twig))]
    :too_deeply_asleep => [("too deeply asleep", way_to_wake(game.tree, bud.joint))]
    :hemmed_in => obstacles(game.tree, bud.joint).map(words => ("hemmed in", words))
    else => []
  })
}

test "in any winter, help covers the move that a shut bud allows, and what's in its way" {
  var needed = Set<(Text, Text)>()
  for seed in 0..6 {
    for game in winters(seed, with_snips: true) { needed.extend(advice_needed(game)) }
  }

  expect needed.keys().filter(((reason, words)) => not advice_on(reason).contains(words)) == []
  expect needed.size >= 10  // These games need all but the trunk and the picture's edge.
}

test "an upright twig, a bare end and the ground each keep a bud shut in a real game" {
  (seed, lines, reason, words): (Int, List<Str>, Str, Str) = each(
    (7, ["tie 3 up"], "held back", "left or right"),
    (7, ["next 30"], "too deeply asleep", "snipping it off"),
    (
      69,
      ["s 2", "n", "s 4", "t 4 left", "s 3", "n", "s 5", "t 6 down", "n", "t 5 up", "t 5 right"],
      "hemmed in",
      "the ground",
    ),
  )
  session = play(seed, lines).session
  expect advice_needed(session.game).has((reason, words)) and advice_on(reason).contains(words)
}
