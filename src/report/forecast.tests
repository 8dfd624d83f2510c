// The forecast, and the shoots that the picture shows with it.
import ../grid { Cell }
import ../samples { cells_marked }
import ../session { Session, play }

test "of two twigs of one age that share a cell, the lower number catches first" {
  page = play(seed: 1059, ["tie 2 up", "tie 3 up"]).answer
  expect page.filter(line => line.contains("snags")).map(line => copy line[5..]) == [
    "Otto's yellow diamond (2 points) snags on twig 2.",
    "Bram's violet fish (4 points) snags on twig 3.",
  ]
}

test "of two twigs that share a cell, the older catches, though its number is higher" {
  expect play(seed: 1379, ["cut 2", "tie 3 up", "next", "tie 2 left"]).answer
    .has("  c: Kofi's violet diamond (2 points) snags on twig 3.")
}

test "the picture shows the summer's shoots, and follows a cut and its undoing" {
  from_the_tip = Set.of(List.filled_by(4, at => Cell { x: at - 1, y: at + 7 }))
  expect cells_marked(Session(7).opening(), '+') == from_the_tip
  expect cells_marked(play(seed: 7, ["cut 2", "undo"]).answer, '+') == from_the_tip
  expect cells_marked(play(seed: 7, ["cut 2"]).answer, '+')
    == Set.of(List.filled_by(8, at => Cell { x: -1 - at, y: 4 + at / 2 }))
}

test "the forecast names the branches that sprout, even one that autumn then takes" {
  (lines, told): (List<Str>, Str) = each(
    (["look"], "Summer's 54 sugar grows 1 shoot (+), on 2."),
    (["cut 2"], "Summer's 50 sugar grows 1 shoot (+), on 1."),
    (["next 5", "cut 3"], "Summer's 61 sugar grows 2 shoots (+), on 1 and 7."),
    (["next 12"], "Summer's 76 sugar grows 2 shoots (+), on 16."),
    (["cut 2", "next 5"], "Summer's 68 sugar grows 2 shoots (+), on 5 and 9."),
  )
  expect play(seed: 7, lines).answer.has("  {told}")
}

test "the forecast ends with next spring's catch, except in the last year" {
  (lines, ending): (List<Str>, Str) = each(
    (["look"], "Next spring would catch 1 of 3 kites (6 points)."),
    (["cut 2"], "Next spring would catch 1 of 3 kites (5 points)."),
    (["next 5", "cut 3"], "Next spring would catch 2 of 3 kites (7 points)."),
    (["cut 2", "next 5"], "Next spring would catch 1 of 3 kites (6 points)."),
    (["next 8"], "Next spring would catch 2 of 4 kites (17 points)."),
    (["next 8", "next 51"], "Autumn's breeze does no harm."),
  )
  expect play(seed: 7, lines).answer.last_items(2)[0] == "  {ending}"
}
