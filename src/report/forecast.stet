// Says what the year will bring if the player does nothing more.
part of report

fn forecast_lines(forecast: Forecast) -> List<Text> {
  coming = forecast.year
  var lines: List<Text> = ["If you do nothing more:"]
  for at, pass in coming.passes {
    kite = pass.flight.kite
    fate = if pass.twig is some(twig) { "snags on twig {twig}" } else { "gets away" }
    lines.push("  {picture.letter(at)}: {kite.title()} ({points(kite.kind.points)}) {fate}.")
  }

  lines.push("  {growth_forecast(coming.growth)}")
  for line in shut_bud_forecasts(coming) { lines.push("  {line}") }
  if coming.breaks.is_empty() { lines.push("  Autumn's {coming.wind.name} does no harm.") }
  for broken in coming.breaks {
    kite_count = broken.fallen.kites.size.with_noun("kite", "kites")
    branch_count = broken.fallen.branches.size.with_noun("branch", "branches")
    lines.push(
      "  Autumn's {coming.wind.name} SNAPS branch {broken.branch}, taking {branch_count} and {kite_count}."
    )
  }

  if forecast.next_winter is some(later) {
    lines.push("  {next_spring_forecast(later.forecast().year.passes)}")
  }

  lines
}

// When nothing will grow, this says what the player could do about it.
fn growth_forecast(growth: Growth) -> Text {
  start = "Summer's {growth.sugar} sugar"
  if not growth.shoots.is_empty() {
    var branches = growth.shoots.map(shoot => shoot.from.branch).sorted()
    branches.dedup()
    count = growth.shoots.size.with_noun("shoot", "shoots")
    "{start} grows {count} (+), on {listed(branches.map(number => "{number}"))}."
  } else if growth.sugar < sugar_per_bud {
    "{start} is too little for a shoot. Cut shade or old wood."
  } else {
    "{start} goes unused. Cut to wake buds that have room."
  }
}

fn next_spring_forecast(passes: [Pass]) -> Text {
  caught = passes.filter(pass => pass.twig is not none)
  worth = caught.sum(pass => pass.flight.kite.kind.points)
  "Next spring would catch {caught.size} of {passes.size} kites ({points(worth)})."
}
