fn after(lines: [Str]) -> Session {
  var session = Session(1)
  for line in lines { _ = session.answer(line) }
  session
}

test "undo takes back one move at a time, and gives it back to spend" {
  expect after(["tie 3 down", "cut 2", "undo"]).game == after(["tie 3 down"]).game
  expect after(["tie 3 down", "cut 2", "cut 9", "undo", "undo"]) == Session(1)
}

test "undo doesn't reach back past a year" {
  var session = after(["cut 2", "next"])
  expect session.answer("undo") == ["There's nothing to undo this winter."]
}

test "a line that's refused says why, and changes nothing" {
  (line, reason) = each(
    ("cut 1", "The trunk can't be cut or tied."),
    ("cut -4", "There's no branch with that number. Type map to see them."),
    ("tie 2 left", "You have no ties left this winter."),
    ("dance", "That isn't a command. Type help to see them."),
  )
  var session = after(["tie 3 down", "tie 3 up"])
  expect session.answer(line) == [reason]
  expect session == after(["tie 3 down", "tie 3 up"])
}

test "looking changes nothing, and fits the terminal" {
  var session = after(["next 12"])
  shown = session.answer(each("look", "map", "kites", "help"))
  expect not shown.is_empty() and shown.all(line => line.size < 80)
  expect session == after(["next 12"])
}

test "skipping years is the same as passing them one by one, and stops at sixty" {
  expect after(["next 3"]) == after(["next", "next", "next"])
  expect not after(["next 59"]).is_finished()
  expect after(["next 59", "next 60"]) == after(["next 60"])
  expect after(["next 60"]).is_finished()
}
