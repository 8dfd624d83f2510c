// Cuts and snips, as the player is told of them. Refusals are in session.tests.
import ../samples { level_flight, section, young_tree }
import ../session { Session, play }

test "a cut says what fell and where the buds woke" {
  var tree = young_tree()
  _ = tree.fly(level_flight(:box, 9))
  expect cut(4, tree.cut(4))
    == ["You cut branch 4, with 1 more branch and Ada's red box. Buds wake on 3 and 1."]
  expect cut(5, tree.cut(5)) == ["You cut branch 5. Buds wake on 1."]
  expect cut(2, tree.cut(2)) == ["You cut branch 2. The buds below it are already awake."]
}

test "a snip shortens a twig, uses a cut, and wakes the twig's own buds" {
  answer = play(seed: 7, ["snip 3"]).answer
  expect answer.has("You snip branch 3. Buds wake on 3.")
  expect answer.has("  Summer's 53 sugar grows 1 shoot (+), on 3.")
  expect answer.has("  Bud 1 on branch 3 is awake, but stays shut: too little sugar.")
  expect answer.last() == "You have 2 cuts and 2 ties left this winter."
  expect play(seed: 7, ["snip 3", "look"]).answer.any(line => line.ends_with("3* on 1   0y ^6"))

  buds = play(seed: 7, ["snip 3", "buds 3"]).answer
  expect buds[1].starts_with("Bud 2 (height 6, light 100, awake): grows")
  expect buds[2..] == ["One bud opens for each 28 sugar: another would need 56, and there's 53."]
}

test "the bud at a snipped twig's end is a growing tip, and undo takes the snip back" {
  var session = Session(7)
  expect session.answer("s 2").has("You snip branch 2. Buds wake on 2 and 1.")
  expect session.answer("buds 1").has("Bud 2 (height 3, light 53): held back by 2.")
  expect session.answer("undo") == after_move(["You think better of it."], Game(7))
  expect session == Session(7)
}

test "a branch can be snipped down to one step, and snips share the winter's three cuts" {
  var session = play(seed: 7, ["snip 3"]).session
  expect session.answer("snip 3").has("You snip branch 3. Buds wake on 1.")
  expect session.answer("snip 3") == ["That branch is too short to snip. Cut it instead."]
  expect session.answer("cut 3").has("You cut branch 3. A bud wakes on 1.")
  expect session.answer("snip 2") == ["You have no cuts left this winter."]
}

test "a snip ducks a heavy kite, and can wake a bud that the sap doesn't reach" {
  whole = play(seed: 7, ["next"]).answer.join("\n")
  expect whole.contains("Rosa's striped box (6 points) snags on twig 4.")
  expect whole.contains("Autumn's gale SNAPS branch 4,")

  snipped = play(seed: 7, ["next", "snip 4"]).answer.join("\n")
  expect snipped.contains("Rosa's striped box (6 points) gets away.")
  expect snipped.contains("Rosa's red swallow (5 points) snags on twig 4.")
  expect snipped.contains("Bud 3 on branch 4 is awake, but stays shut: too far from the roots.")
  expect snipped.contains("Autumn's gale does no harm.")
}

test "a snip leaves a kite and a side shoot that are nearer the foot" {
  expect play(seed: 7, ["next 3", "snip 5"]).answer.has("You snip branch 5. Buds wake on 5.")
  whole = section(play(seed: 7, ["next 3"]).answer, "Branches", "Collection:").join("\n")
  snipped = section(play(seed: 7, ["next 3", "snip 5", "look"]).answer, "Branches", "Collection:")
    .join("\n")
  expect snipped != whole
  expect snipped == whole.replace("5  on 3   1y ^10 []", "5  on 3   1y ^9  []")
}

test "a kite that's snipped down keeps its points and its place in the collection" {
  expect play(seed: 7, ["next 12", "snip 7"]).answer
    .has("You snip branch 7, with Greta's blue dragon. Buds wake on 7 and 5.")
  page = play(seed: 7, ["next 12", "snip 7", "look"]).answer
  expect page[1].starts_with("== Winter of year 13 of 60 == 102 points ")
  expect section(page, "Collection:", "The festival") == [
    "Collection: 5 diamond, 4 swallow, 5 box and 1 dragon. Still hanging: 7, worth",
    "  25 points at a festival.",
  ]
}

test "a kite hangs on until a snip reaches its step" {
  once = play(seed: 7, ["next 12", "snip 11"])
  expect once.answer.has("You snip branch 11. Buds wake on 11.")
  expect once.game().tree.branches[11].snag?.kite.kind == :swallow
  expect play(seed: 7, ["next 12", "snip 11", "snip 11"]).answer
    .has("You snip branch 11, with Ada's paper swallow. Buds wake on 10.")
}

test "a tie can slide a kite onto the step that a snip takes" {
  expect play(seed: 17, ["next 2", "snip 4"]).answer.has("You snip branch 4. Buds wake on 4.")
  expect play(seed: 17, ["next 2", "snip 4", "undo", "tie 4 up", "snip 4"]).answer
    .has("You snip branch 4, with Jun's violet diamond. Buds wake on 4.")
}
