import ./samples { at, level_flight, young_tree }

test "the list gives each branch's number, parent, age, height and kite, down the columns" {
  var tree = young_tree()
  _ = tree.fly(level_flight(:box, 9))
  expect branch_list(tree)[1..] == [
    "  1  trunk  3y ^4           3* on 1   2y ^7           5* on 3   1y ^6",
    "  2* on 1   2y ^6           4* on 3   1y ^10          6  on 4   0y ^10 []",
  ]
}

test "a cut says what fell and where the buds woke" {
  var tree = young_tree()
  _ = tree.fly(level_flight(:box, 9))
  expect cut(4, tree.cut(4))
    == ["You cut branch 4, with 1 more branch and Ada's red box. Buds wake on 3 and 1."]
  expect cut(5, tree.cut(5)) == ["You cut branch 5. Buds wake on 1."]
  expect cut(2, tree.cut(2)) == ["You cut branch 2. The buds below it are already awake."]
}

test "a summer with no growth comes with advice" {
  expect growth_forecast(Growth { sugar: 27, shoots: [] }).ends_with("Cut shade or old wood.")
  expect growth_forecast(Growth { sugar: 28, shoots: [] }).ends_with("wake buds that have room.")
}

test "a long sentence breaks between words" {
  expect wrapped("kite ".repeat(17)) == ["kite ".repeat(15).trim_end(), "  kite kite"]
}

test "every page of a game fits an 80-column terminal" {
  var game = Game(each(0..3))
  while not game.is_over() {
    expect winter(game).all(line => line.size < 80)
    expect year(game.pass_year()).all(line => line.size < 80)
  }

  expect (ending(game) + collection(game)).all(line => line.size < 80)
}
