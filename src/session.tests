// Playing a line at a time. What the answers say is mostly tested in report/, by way of `play`.
import ./samples { cells_marked, section, unwrapped, winters }

// A session, and its answer to the last line that was typed.
pub data Played { session: Session, answer: List<Text> }

pub fn Played.game(self) -> Game { @session.game }

// Types the lines into a new game.
pub fn play(seed: Int, lines: [Str]) -> Played {
  var session = Session(seed), answer = List<Text>()
  for line in lines { answer = session.answer(line) }
  Played { session, answer }
}

// ---- Short forms ----

test "a command's short form prints just what the whole word does" {
  (short, word) =
    each(("u", "undo"), ("l", "look"), ("m", "map"), ("k", "kites"), ("h", "help"), ("?", "help"))
  expect play(seed: 7, ["next 2", "tie 3 down", short])
    == play(seed: 7, ["next 2", "tie 3 down", word])
}

// ---- Moves and undo ----

test "a move, or its undoing, shows the picture and the forecast of the tree as it now is" {
  var session = play(seed: 1, ["next 5", "tie 3 down"]).session
  stale = report.winter(session.game).join("\n")
  reply = session.answer(each("cut 3", "snip 7", "tie 3 up", "undo")).join("\n")
  page = report.winter(session.game).join("\n")

  drawing = reply.cut_text("\nYou ").0
  expect page.contains(drawing) and not stale.contains(drawing)
  expect reply.cut_text("If you do nothing more:").1 is some(forecast) and page.ends_with(forecast)
}

test "undo takes back one move at a time, and gives it back to spend" {
  expect play(seed: 1, ["tie 3 down", "cut 2", "undo"]).game()
    == play(seed: 1, ["tie 3 down"]).game()
  expect play(seed: 1, ["tie 3 down", "cut 2", "cut 9", "undo", "undo"]).session == Session(1)
}

test "undo doesn't reach back past a year" {
  var session = play(seed: 1, ["cut 2", "next"]).session
  expect session.answer("undo") == ["There's nothing to undo this winter."]
}

// ---- Refusals ----

test "a line that's refused says why, and changes nothing" {
  (line, reason) = each(
    ("cut 1", "The trunk can't be cut or tied."),
    ("cut -4", "There's no branch with that number. Type map to see them."),
    ("snip", "Name one branch to snip, as in: snip 3"),
    ("snip x", "Name one branch to snip, as in: snip 3"),
    ("snip 2 3", "Name one branch to snip, as in: snip 3"),
    ("snip 1", "The trunk can't be cut or tied."),
    ("snip 9", "There's no branch with that number. Type map to see them."),
    ("tie 2 left", "You have no ties left this winter."),
    ("buds 9", "There's no branch with that number. Type map to see them."),
    ("buds", "Name one branch, as in: buds 3"),
    ("buds x", "Name one branch, as in: buds 3"),
    ("buds 1 2", "Name one branch, as in: buds 3"),
    ("dance", "That isn't a command. Type help to see them."),
  )
  var session = play(seed: 1, ["tie 3 down", "tie 3 up"]).session
  expect session.answer(line) == [reason]
  expect session == play(seed: 1, ["tie 3 down", "tie 3 up"]).session
}

test "each other refusal has its own words" {
  (moves, line, reason): (List<Str>, Str, Str) = each(
    (["next 10"], "tie 2 down", "That wood is too old to bend."),
    (["tie 3 up"], "tie 3 up", "That branch won't bend that way."),
    (["next"], "snip 2", "Branch 4 grows from its last step. Cut that one first."),
    (["snip 3", "snip 3", "snip 2"], "cut 2", "You have no cuts left this winter."),
    (["snip 3", "snip 3", "snip 2"], "snip 1", "You have no cuts left this winter."),
    (["next 9", "cut 10", "cut 9", "cut 6"], "cut 7", "You have no cuts left this winter."),
  )
  var session = play(seed: 7, moves).session
  expect session.answer(line) == [reason]
}

test "a tie that has no room is refused, and isn't spent" {
  var session = play(seed: 7, ["cut 2", "n"]).session
  expect session.answer("t 2 down").has("You tie branch 2, which is now level left.")
  expect session.answer("t 2 down")
    == ["That would push the limb into the ground or out of the picture."]
  expect session.answer("look").last() == "You have 3 cuts and 1 tie left this winter."
}

test "n with anything after it passes no years, and leaves the winter's moves to undo" {
  var session = play(seed: 7, ["next 30", "snip 14"]).session
  for line in ["n 14", "N 1", "n x"] {
    expect session.answer(line) == ["Type next in full to give a number of years, as in: next 5"]
  }

  page = session.answer("look")
  expect page[1].starts_with("== Winter of year 31 of 60 == 329 points ")
  expect page.last() == "You have 2 cuts and 2 ties left this winter."
  expect session.answer("undo").has("You think better of it.")
  expect session.answer("look") == play(seed: 7, ["next 30", "look"]).answer
  expect session.answer("next 14").join("\n").contains("== Winter of year 45 of 60 == 441 points ")
  expect session.answer("n").join("\n").contains("== Winter of year 46 of 60 ")
}

test "a refused snip names the branch to cut, and is made once that's cut" {
  var session = play(seed: 7, ["next 12"]).session
  expect session.answer("snip 5") == ["Branch 7 grows from its last step. Cut that one first."]
  expect session.answer("snip 6") == ["Branch 4 grows from its last step. Cut that one first."]
  expect session.answer("snip 12") == ["Branch 13 grows from its last step. Cut that one first."]
  expect session.game.cuts_left == 3

  _ = session.answer("cut 7")
  expect session.answer("snip 5").any(line => line.starts_with("You snip branch 5"))
}

test "in any winter, a snip that a branch is in the way of names it, and needs no other cut" {
  var refused = 0
  for game in winters(each(0..4), with_snips: each(false, true)) {
    for other, branch in game.tree.branches {
      base = branch.base else continue
      is_on_last_step = base.step == game.tree.branches[base.branch].length
      if base.branch == 1 or base.step == 1 or not is_on_last_step { continue }

      var session = Session { game }, tree = copy game.tree
      expect session.answer("snip {base.branch}")
        == ["Branch {other} grows from its last step. Cut that one first."]
      _ = tree.cut(other)
      expect tree.snip(base.branch) succeeds
      refused += 1
    }
  }

  expect refused > 20
}

// ---- Passing years, and the end ----

test "skipping years is the same as passing them one by one, and stops at sixty" {
  expect play(seed: 1, ["next 3"]).session == play(seed: 1, ["next", "next", "next"]).session
  expect not play(seed: 1, ["next 59"]).session.is_finished()
  expect play(seed: 1, ["next 59", "next 60"]).session == play(seed: 1, ["next 60"]).session
  expect play(seed: 1, ["next 60"]).session.is_finished()
}

test "the year goes as the forecast said, and `next` plays just that year" {
  var session = play(seed: 1, ["tie 3 down", "next {each(1..30)}", each("", "cut 2")]).session
  var game = copy session.game
  promised = game.forecast().year
  expect game.pass_year() == promised

  _ = session.answer("next")
  expect session.game == game
}

test "n in the last winter passes its year, and the game ends with the town's verdict" {
  last_winter = play(seed: 7, ["next 59"]).answer
  expect last_winter.has("  Summer's 77 sugar goes unused. Cut to wake buds that have room.")

  ended = play(seed: 7, ["next 59", "n"])
  expect ended.answer[0].starts_with("Year 60: ") and ended.session.is_finished()
  expect ended.session.closing().last_items(2)
    == ["Final score: 639 points, with seed 7.", "Children know where to look for a lost kite."]
}

test "quitting early gives the years and the score so far, with no verdict" {
  session = play(seed: 7, ["n", "quit"]).session
  expect session.is_finished()
  expect session.closing()[1].starts_with("== After 1 year ==")
  expect session.closing().last() == "Final score: 2 points, with seed 7."
}

// ---- Looking ----

test "looking changes nothing, and fits the terminal" {
  var session = play(seed: 1, ["next 12"]).session
  shown = session.answer(each("buds 1", "ahead", "look", "map", "kites", "help"))
  expect not shown.is_empty() and shown.all(line => line.size < 80)
  expect session == play(seed: 1, ["next 12"]).session
}

test "the map names a branch that it has no room to number" {
  shown = play(seed: 7, ["snip 3", "snip 3", "tie 3 up", "snip 2", "map"]).answer
  beside_heights = shown[..shown.size - 1].map(line => copy line[3..]).join("")
  expect beside_heights.bytes.filter(mark => mark.is_digit()).sorted() == ['1', '2']
  expect shown.last() == "No room to number branch 3, so type look to find it in the list."
}

test "buds and ahead work with no cuts or ties left" {
  moves = ["next 9", "tie 3 down", "tie 3 up", "cut 10", "cut 9", "cut 6"]
  var session = play(seed: 7, moves).session
  expect session.game.cuts_left == 0 and session.game.ties_left == 0
  expect session.answer("buds 1")[0].starts_with("Bud 1 (height 2, ")
  expect session.answer("ahead").last() == "It is still the winter of year 10."
}

test "ahead shows the twig that a cut will grow catching a kite, and undo still takes the cut back" {
  first_page = Session(7).opening().join("\n")
  var session = play(seed: 7, ["cut 2"]).session
  shown = session.answer("ahead")
  expect shown[0] == "== Next winter, if you do nothing more " + "=".repeat(39)
  expect shown.any(line => line.ends_with(": Rosa's red swallow (5 points) snags on twig 2."))
  expect shown.last() == "It is still the winter of year 1."

  (drawing, some(forecast)) =
    session.answer("undo").join("\n").cut_text("You think better of it.\n") else panic("no undo")
  expect first_page.contains("=\n{drawing}Branches") and first_page.ends_with(forecast)
  expect forecast.ends_with("You have 3 cuts and 2 ties left this winter.")
}

test "ahead reaches the last winter, and no farther" {
  expect play(seed: 7, ["next 58", "ahead"]).answer.last_items(2)
    == ["  Autumn's breeze does no harm.", "It is still the winter of year 59."]
  expect play(seed: 7, ["next 8", "next 51", "ahead"]).answer
    == ["There is no winter after this one."]
}

test "in any winter, ahead shows what next then does, and looking changes nothing" {
  for game in winters(each(0..4), with_snips: each(false, true))[..59] {
    var session = Session { game }
    _ = session.answer("cut {game.tree.branches.keys().last() else 1}")
    before = copy session
    shown = session.answer("ahead")
    for number in game.tree.branches.keys().last_items(3) { _ = session.answer("buds {number}") }
    expect session == before
    expect shown.all(line => line.size < 80)

    page = session.answer("next")
    expect shown[1..]
      == section(page, "== Winter", "Collection:")[1..]
        + section(page, "If you do nothing more:", "You have")
        + ["It is still the winter of year {game.year}."]
  }
}

// ---- Generated play ----

type Small = Int where 0 <= it <= 12
type Move = cut(Small) | snip(Small) | tie(Small, Pull) | undo | wait(Small) | map | noise(Text)

fn Move.line(self) -> Text {
  match self {
    :cut(number) => "cut {number}"
    :snip(number) => "snip {number}"
    :tie(number, pull) => "tie {number} {pull.name}"
    :undo => "undo"
    :wait(years) => "next {years}"
    :map => "map"
    :noise(text) => text
  }
}

test "after any moves, undo walks back through the winter, and the allowance shown is what's left" (
  seed: Int,
  moves: List<Move>,
) {
  var session = Session(seed), made = List<(Game, Str)>()
  for move in moves {
    if move is :noise(_) { continue }
    before = copy session.game
    reply = session.answer(move.line())
    if session.is_finished() { return }
    if reply.any(line => line.starts_with("You cut") or line.starts_with("You snip")) {
      made.push((before, "cut"))
    } else if reply.any(line => line.starts_with("You tie")) {
      made.push((before, "tie"))
    } else if move is :undo and made.pop() is some((earlier, _)) {
      expect session.game == earlier
    } else if move is :wait(years) and years > 0 {
      made.clear()
    } else {
      expect session.game == before
      continue
    }

    cuts = (3 - made.count(((_, kind)) => kind == "cut")).with_noun("cut", "cuts")
    ties = (2 - made.count(((_, kind)) => kind == "tie")).with_noun("tie", "ties")
    expect reply.last() == "You have {cuts} and {ties} left this winter."
  }
}

test "after any moves, the tree is in the picture, and kites snag where it shows twigs" (
  seed: Int,
  moves: List<Move>,
) {
  var session = Session(seed)
  for move in moves {
    _ = session.answer(move.line())
    if session.is_finished() { return }
    tree = session.game.tree
    expect tree.branches.all((number, _) => tree.cells_of(number).all(cell => cell.is_in_picture()))

    twigs = cells_marked(picture.silhouette(tree, []), '*')
    for order, pass in session.game.forecast().year.passes {
      meets_twig = pass.flight.path.any(cell => twigs.has(cell))
      if pass.twig is not none { expect meets_twig }
      if order == 0 and meets_twig { expect pass.twig is not none }
    }
  }
}
