// Says what the summer will do with each bud, for both `buds` and the forecast.
part of report

fn fate_words(fate: Fate) -> Text {
  match fate {
    :grows(shoot) => "grows {shoot.length} steps, {heading_words(shoot.heading)}"
    :too_far => "too far from the roots"
    :too_deeply_asleep => "too deeply asleep"
    :too_shaded => "too shaded"
    :held_back(twig) => "held back by {twig}"
    :too_little_sugar => "too little sugar"
    :hemmed_in => "hemmed in"
  }
}

// Gives the figures behind "too little sugar", if any of the buds that were shown has that reason.
fn sugar_note(growth: Growth, shown: [Fate]) -> List<Text> {
  if not shown.has(:too_little_sugar) { return [] }
  need = (growth.shoots.size + 1) * sugar_per_bud
  [
    "One bud opens for each {sugar_per_bud} sugar: another would need {need}, and there's {growth.sugar}.",
  ]
}

// Lists a branch's buds from foot to tip, with what this summer will do with each.
pub fn buds(game: Game, number: Number) -> List<Text> {
  if not game.tree.branches.has(number) { fail Refusal.no_such_branch }
  coming = game.forecast().year
  on_branch = game.tree.buds.filter(bud => bud.joint.branch == number)
  var lines = List<Text>(), fates = List<Fate>()
  for bud in on_branch.sorted_by(bud => bud.joint.step) {
    prospect = coming.prospect(bud)
    awake = if bud.is_awake { ", awake" } else { "" }
    facts = "height {game.tree.cell_at(bud.joint).y}, light {prospect.sunlight}{awake}"
    lines.push("Bud {bud.joint.step} ({facts}): {fate_words(prospect.fate)}.")
    fates.push(prospect.fate)
  }

  lines + sugar_note(coming.growth, fates)
}

fn shut_bud_forecasts(coming: Year) -> List<Text> {
  proved require has_taken_turns(coming.in_spring, coming.growth)

  awake = coming.in_spring.buds.filter(bud => bud.is_awake)
  var lines = List<Text>(), fates = List<Fate>()
  for bud in awake.sorted_by(bud => (bud.joint.branch, bud.joint.step)) {
    fate = coming.prospect(bud).fate
    if fate is :grows(_) { continue }
    lines.push(
      "Bud {bud.joint.step} on branch {bud.joint.branch} is awake, but stays shut: {fate_words(fate)}."
    )
    fates.push(fate)
  }

  lines + sugar_note(coming.growth, fates)
}
