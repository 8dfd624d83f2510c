// Says what the summer will do with each bud, for `buds`, the forecast and `help`.
part of report

fn fate_words(fate: Fate) -> Text {
  match fate {
    :grows(shoot) => "grows {shoot.length} steps, {heading_words(shoot.heading)}"
    :too_far => "too far from the roots"
    :too_deeply_asleep => "too deeply asleep"
    :too_shaded => "too shaded"
    :held_back(twig) => "held back by {twig}"
    :too_little_sugar => "too little sugar"
    :hemmed_in => "hemmed in"
  }
}

// What `help` says to do about each of those reasons.
const shut_bud_advice = """
  too far from the roots  Wake lower buds, or wait for the roots to spread.
  too deeply asleep       Wake it, with a cut or a snip just above it. A
                          bud at a bare end can't be woken, but snipping it
                          off wakes those below. Cut a branch of one step
                          instead. The trunk can't be snipped.
  too shaded              Cut or tie aside what shades it, or wake it.
  held back by 7          Wake the bud, or cut twig 7, or tie it down if it
                          can go lower. An upright twig is tied left or
                          right instead.
  too little sugar        Cut shade, old wood or stronger buds, or wake it.
  hemmed in               A shoot would run into wood, the ground, the
                          picture's edge, or room that a stronger bud has
                          claimed. Cut or tie aside that wood or bud, or tie
                          this bud's branch toward open air.
  """

data BudEntry { bud: Bud, prospect: Prospect }

// Returns the chosen buds, by branch and then from foot to tip, with what comes of each.
fn bud_entries(coming: Year, is_chosen: fn(Bud) -> Bool) -> List<BudEntry> {
  proved require has_taken_turns(coming.in_spring, coming.growth)

  coming.in_spring.buds.filter(is_chosen)
    .sorted_by(bud => (bud.joint.branch, bud.joint.step))
    .map(bud => BudEntry { bud, prospect: coming.prospect(bud) })
}

// Gives the figures behind "too little sugar", if any of the buds that were shown has that reason.
fn sugar_note(growth: Growth, shown: [BudEntry]) -> List<Text> {
  if not shown.any(entry => entry.prospect.fate is :too_little_sugar) { return [] }
  need = (growth.shoots.size + 1) * sugar_per_bud
  [
    "One bud opens for each {sugar_per_bud} sugar: another would need {need}, and there's {growth.sugar}.",
  ]
}

// Lists a branch's buds from foot to tip, with what this summer will do with each.
pub fn buds(game: Game, number: Number) -> List<Text> {
  if not game.tree.branches.has(number) { fail Refusal.no_such_branch }
  coming = game.forecast().year
  shown = bud_entries(coming, bud => bud.joint.branch == number)
  lines = shown.map((BudEntry { bud, prospect }) => {
    awake = if bud.is_awake { ", awake" } else { "" }
    facts = "height {game.tree.cell_at(bud.joint).y}, light {prospect.sunlight}{awake}"
    "Bud {bud.joint.step} ({facts}): {fate_words(prospect.fate)}."
  })

  lines + sugar_note(coming.growth, shown)
}

// Lists the buds that are awake, but won't grow.
fn shut_bud_forecast(coming: Year) -> List<Text> {
  proved require has_taken_turns(coming.in_spring, coming.growth)

  awake = bud_entries(coming, bud => bud.is_awake)
  shown = awake.filter(entry => entry.prospect.fate is not :grows(_))
  lines = shown.map((BudEntry { bud, prospect }) => {
    reason = fate_words(prospect.fate)
    "Bud {bud.joint.step} on branch {bud.joint.branch} is awake, but stays shut: {reason}."
  })

  lines + sugar_note(coming.growth, shown)
}
