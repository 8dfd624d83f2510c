import ./grid { Cell }

fn after(lines: [Str]) -> Session {
  var session = Session(1)
  for line in lines { _ = session.answer(line) }
  session
}

test "undo takes back one move at a time, and gives it back to spend" {
  expect after(["tie 3 down", "cut 2", "undo"]).game == after(["tie 3 down"]).game
  expect after(["tie 3 down", "cut 2", "cut 9", "undo", "undo"]) == Session(1)
}

test "undo doesn't reach back past a year" {
  var session = after(["cut 2", "next"])
  expect session.answer("undo") == ["There's nothing to undo this winter."]
}

test "a line that's refused says why, and changes nothing" {
  (line, reason) = each(
    ("cut 1", "The trunk can't be cut or tied."),
    ("cut -4", "There's no branch with that number. Type map to see them."),
    ("tie 2 left", "You have no ties left this winter."),
    ("dance", "That isn't a command. Type help to see them."),
  )
  var session = after(["tie 3 down", "tie 3 up"])
  expect session.answer(line) == [reason]
  expect session == after(["tie 3 down", "tie 3 up"])
}

test "looking changes nothing, and fits the terminal" {
  var session = after(["next 12"])
  shown = session.answer(each("look", "map", "kites", "help"))
  expect not shown.is_empty() and shown.all(line => line.size < 80)
  expect session == after(["next 12"])
}

test "skipping years is the same as passing them one by one, and stops at sixty" {
  expect after(["next 3"]) == after(["next", "next", "next"])
  expect not after(["next 59"]).is_finished()
  expect after(["next 59", "next 60"]) == after(["next 60"])
  expect after(["next 60"]).is_finished()
}

type Small = Int where 0 <= it <= 12
type Move = cut(Small) | tie(Small, Pull) | undo | wait(Small) | map | noise(Text)

fn Move.line(self) -> Text {
  match self {
    :cut(number) => "cut {number}"
    :tie(number, pull) => "tie {number} {pull.name}"
    :undo => "undo"
    :wait(years) => "next {years}"
    :map => "map"
    :noise(text) => text
  }
}

// Returns the cells that the picture shows as free twigs.
fn stars(game: Game) -> Set<Cell> {
  var cells = Set<Cell>()
  rows = picture.silhouette(game.tree, [])
  for at, row in rows {
    for column, mark in row.bytes {
      if mark == '*' { cells.add(Cell { x: column - 39, y: rows.size - 1 - at }) }
    }
  }

  cells
}

test "after any moves, the tree is in the sky, and kites snag where the picture shows twigs" (
  seed: Int,
  moves: List<Move>,
) {
  var session = Session(seed)
  for move in moves {
    _ = session.answer(move.line())
    if session.is_finished() { return }
    tree = session.game.tree
    expect tree.branches.all((number, _) => tree.cells_of(number).all(cell => cell.is_in_sky()))

    twigs = stars(session.game)
    for order, pass in session.game.forecast().passes {
      meets_twig = pass.flight.path.any(cell => twigs.has(cell))
      if pass.twig is not none { expect meets_twig }
      if order == 0 and meets_twig { expect pass.twig is not none }
    }
  }
}

test "the year goes as the forecast said" {
  var game = after(["tie 3 down", "next {each(1..30)}"]).game
  promised = game.forecast()
  expect game.pass_year() == promised
}
