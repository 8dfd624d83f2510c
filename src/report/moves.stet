// Says what a cut, a snip, a tie or an undo did, or why it was refused.
part of report

// Shows what a move has changed, without the rest of the winter's page.
pub fn after_move(news: [Text], game: Game) -> List<Text> {
  forecast = game.forecast()
  winter_picture(game.tree, forecast.year) + news + forecast_lines(forecast) + [allowance(game)]
}

fn waking_words(woken: [Joint]) -> Text {
  var places = woken.map(joint => "{joint.branch}")
  places.dedup()
  match woken.size {
    0 => "The buds below it are already awake."
    1 => "A bud wakes on {listed(places)}."
    else => "Buds wake on {listed(places)}."
  }
}

pub fn cut(number: Number, done: Cut) -> List<Text> {
  wrapped("You cut {limb_words(number, done.fallen)}. {waking_words(done.woken)}")
}

pub fn snip(number: Number, done: Snip) -> List<Text> {
  fallen = if done.kite is some(kite) { ", with {kite.title()}" } else { "" }
  wrapped("You snip branch {number}{fallen}. {waking_words(done.woken)}")
}

pub fn tie(number: Number, tree: Tree) -> List<Text> {
  ["You tie branch {number}, which is now {heading_words(tree.branches[number].heading)}."]
}

pub fn undo() -> List<Text> { ["You think better of it."] }

pub fn nothing_to_undo() -> List<Text> { ["There's nothing to undo this winter."] }

pub table refusal_words(refusal: Refusal) -> Text {
  :no_such_branch          => "There's no branch with that number. Type map to see them."
  :is_trunk                => "The trunk can't be cut or tied."
  :too_stiff               => "That wood is too old to bend."
  :wont_bend               => "That branch won't bend that way."
  :out_of_picture          => "That would push the limb into the ground or out of the picture."
  :too_short               => "That branch is too short to snip. Cut it instead."
  :end_bears_branch(other) => "Branch {other} grows from its last step. Cut that one first."
}

pub table spent_words(spent: Spent) -> Text {
  :no_cuts_left => "You have no cuts left this winter."
  :no_ties_left => "You have no ties left this winter."
}
