// Says what the summer will do with each bud, for both `buds` and the forecast.
part of report

fn fate_words(fate: Fate) -> Text {
  match fate {
    :grows(shoot) => "grows {shoot.length} steps, {heading_words(shoot.heading)}"
    :too_far => "too far from the roots"
    :too_deeply_asleep => "too deeply asleep"
    :too_shaded => "too shaded"
    :held_back(twig) => "held back by {twig}"
    :too_little_sugar => "too little sugar"
    :hemmed_in => "hemmed in"
  }
}

data BudEntry { bud: tree.Bud, prospect: summer.Prospect }

// Returns the chosen buds, by branch and then from foot to tip, with what comes of each.
fn bud_entries(coming: Year, is_chosen: fn(tree.Bud) -> Bool) -> List<BudEntry> {
  proved require has_taken_turns(coming.in_spring, coming.growth)

  coming.in_spring.buds.filter(is_chosen)
    .sorted_by(bud => (bud.joint.branch, bud.joint.step))
    .map(bud => BudEntry { bud, prospect: coming.prospect(bud) })
}

// Gives the figures behind "too little sugar", if any of the buds that were shown has that reason.
fn sugar_note(growth: Growth, shown: [BudEntry]) -> List<Text> {
  if not shown.any(entry => entry.prospect.fate is :too_little_sugar) { return [] }
  need = (growth.shoots.size + 1) * sugar_per_bud
  [
    "One bud opens for each {sugar_per_bud} sugar: another would need {need}, and there's {growth.sugar}.",
  ]
}

// Lists a branch's buds from foot to tip, with what this summer will do with each.
pub fn buds(game: Game, number: Number) -> List<Text> {
  if not game.tree.branches.has(number) { fail Refusal.no_such_branch }
  coming = game.forecast().year
  shown = bud_entries(coming, bud => bud.joint.branch == number)
  lines = shown.map((BudEntry { bud, prospect }) => {
    awake = if bud.is_awake { ", awake" } else { "" }
    facts = "height {game.tree.cell_at(bud.joint).y}, light {prospect.sunlight}{awake}"
    "Bud {bud.joint.step} ({facts}): {fate_words(prospect.fate)}."
  })

  lines + sugar_note(coming.growth, shown)
}

// Lists the buds that are awake, but won't grow.
fn shut_bud_forecast(coming: Year) -> List<Text> {
  proved require has_taken_turns(coming.in_spring, coming.growth)

  awake = bud_entries(coming, bud => bud.is_awake)
  shown = awake.filter(entry => entry.prospect.fate is not :grows(_))
  lines = shown.map((BudEntry { bud, prospect }) => {
    reason = fate_words(prospect.fate)
    "Bud {bud.joint.step} on branch {bud.joint.branch} is awake, but stays shut: {reason}."
  })

  lines + sugar_note(coming.growth, shown)
}
