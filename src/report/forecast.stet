// Says what the year will bring if the player does nothing more.
part of report

fn forecast_lines(forecast: Forecast) -> List<Text> {
  proved require has_taken_turns(forecast.year.in_spring, forecast.year.growth)

  seasons = spring_forecast(forecast.year.passes)
    + [growth_forecast(forecast.year.growth)]
    + shut_bud_forecast(forecast.year)
    + autumn_forecast(forecast.year)
    + next_spring_forecast(forecast.next_winter)
  ["If you do nothing more:"] + seasons.map(line => "  {line}")
}

fn spring_forecast(passes: [Pass]) -> List<Text> {
  var lines = List<Text>()
  for at, pass in passes {
    kite = pass.flight.kite
    outcome = if pass.twig is some(twig) { "snags on twig {twig}" } else { "gets away" }
    lines.push("{picture.letter(at)}: {kite.title()} ({points(kite.kind.points)}) {outcome}.")
  }

  lines
}

// When nothing will grow, this says what the player could do about it.
fn growth_forecast(growth: Growth) -> Text {
  start = "Summer's {growth.sugar} sugar"
  if not growth.shoots.is_empty() {
    var branches = growth.shoots.map(shoot => shoot.from.branch).sorted()
    branches.dedup()
    count = growth.shoots.size.with_noun("shoot", "shoots")
    "{start} grows {count} (+), on {listed(branches.map(number => "{number}"))}."
  } else if growth.sugar < sugar_per_bud {
    "{start} is too little for a shoot. Cut shade or old wood."
  } else {
    "{start} goes unused. Cut to wake buds that have room."
  }
}

fn autumn_forecast(coming: Year) -> List<Text> {
  start = "Autumn's {coming.wind.name}"
  if coming.breaks.is_empty() { return ["{start} does no harm."] }
  coming.breaks.map(broken => {
    kite_count = broken.fallen.kites.size.with_noun("kite", "kites")
    branch_count = broken.fallen.branches.size.with_noun("branch", "branches")
    "{start} SNAPS branch {broken.branch}, taking {branch_count} and {kite_count}."
  })
}

fn next_spring_forecast(next_winter: Game?) -> List<Text> {
  later = next_winter else return []
  passes = later.forecast().year.passes
  caught = passes.filter(pass => pass.twig is not none)
  worth = caught.sum(pass => pass.flight.kite.kind.points)
  ["Next spring would catch {caught.size} of {passes.size} kites ({points(worth)})."]
}
