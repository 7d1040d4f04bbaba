// Compares the library, and the report that's printed from it, with the day-by-day model.
import time { Date }
import ./claims { Outlook }
import ./daily { View }
import ./draws { Draw, cars, drawn, drawn_busy, drawn_generous }
import ./history { History }
import ./names { Name }
import ./policies { Policy }
import ./replay { Outcome, Step }
import ./report
import ./standings { Comparison, Standing, compare }

fn compared(draw: Draw, asked: Date) -> List<Comparison> {
  compare([draw.insurer], draw.history, asked)
}

fn rendered(draw: Draw, asked: Date) -> Text {
  report.render(compared(draw, asked), asked, explain: false)
}

fn modeled(draw: Draw, asked: Date, outlook: Outlook) -> List<View> {
  daily.views(draw.insurer, draw.history, asked, outlook)
}

// How each year's line ends, when the report explains this outcome.
fn printed_reasons(comparison: Comparison, outcome: Outcome) -> List<Text> {
  alone = Standing { insurer: "Drawn", best: outcome, worst: outcome }
  shown = Comparison { ..comparison, standings: [alone] }
  text = report.render([shown], shown.since, explain: true)
  text.lines().filter_map(line => {
    from_closing = try line.cut_text(" -> ").1
    from_closing.cut_text("  ").1.map(reason => "{reason}")
  })
}

fn view_of(comparison: Comparison, outcome: Outcome) -> View {
  View {
    vehicle: comparison.vehicle,
    policy_id: comparison.policy_id,
    since: comparison.since,
    renewal: comparison.renewal,
    open_claims: comparison.open_claims.map(item => item.id),
    level: outcome.level,
    has_lapsed: outcome.has_lapsed,
    reasons: printed_reasons(comparison, outcome),
  }
}

fn expect_agreement(take draw: Draw) {
  for _ in 0..4 {
    asked = draw.date()
    found = compared(draw, asked)
    expect modeled(draw, asked, :best) == found.map(each => view_of(each, each.standings[0].best))
    expect modeled(draw, asked, :worst) == found.map(each => view_of(each, each.standings[0].worst))
  }
}

test "the library agrees with the day-by-day model" (seed: u64) {
  set_time_limit(120s)
  expect_agreement(drawn(seed))
}

test "policies that compete for a bonus get what the model gives them" (seed: u64) {
  set_time_limit(120s)
  var draw = Draw.new(seed)
  for month in 0..5 {
    last_day = draw.add_rivals(month)
    expect modeled(draw, last_day, :best)
      == compared(draw, last_day).map(each => view_of(each, each.standings[0].best))
  }
}

test "the two agree on an insurer that forgives, pauses and keeps earning" (seed: u64) {
  set_time_limit(120s)
  expect_agreement(drawn_generous(seed))
}

// A drawn ladder gives 7.5% for each level.
fn cell(view: View) -> Text {
  percent = "{view.level * 15 / 2}" + if view.level % 2 == 1 { ".5" } else { "" }
  "level {view.level}, {percent}% off" + if view.has_lapsed { " (lapsed)" } else { "" }
}

test "the report prints the model's best and worst, and never hides a worse one" (seed: u64) {
  set_time_limit(120s)
  var draw = drawn(seed)
  asked = draw.date()
  best = modeled(draw, asked, :best)
  worst = modeled(draw, asked, :worst)
  text = rendered(draw, asked)
  rows = text.lines().filter(line => line.starts_with("Drawn"))
  expect rows.size == best.size
  for at, row in rows {
    cells = "{cell(best[at])} {cell(worst[at])}"
    shown = row.trim_prefix("Drawn").words().list().join(" ")

    // A single column has to stand for both outlooks.
    expect cells == if best[at].open_claims.is_empty() { "{shown} {shown}" } else { shown }
  }
}

// What the model says that new cover for the car would begin with on `date`. A policy of one day
// shows that, since it earns nothing.
fn quote(draw: Draw, car: Name, date: Date, outlook: Outlook) -> View {
  begun = draw.history.policies.filter(policy => policy.first_day <= date)
  one_day = Policy { id: "New", vehicle: car, first_day: date, last_day: date }
  history = History { ..draw.history, policies: begun + [one_day] }
  views = daily.views(draw.insurer, history, date, outlook)
  views.first_where(view => view.vehicle == car and view.renewal > date) else panic("it's insured")
}

test "what the report says of a car is true of that car" (seed: u64) {
  set_time_limit(120s)
  var draw = drawn(seed)
  asked = draw.date()
  text = rendered(draw, asked)
  for car in cars {
    sections = text.split_text("\n\n").filter(section => section.starts_with(car))
    if daily.times_insured(draw.history, car, asked) > 0 {
      expect sections.map(section => section.contains("at renewal")) == [true]
      continue
    }

    // A car that isn't shown has nothing to carry over.
    var shown: List<Int> = [0]
    expect sections.size <= 1
    if sections.first() is some(section) {
      expect section.contains("without cover")
      shown = section.split_text("level ").list()[1..].filter_map(rest => rest.cut(',').0.to_int())
    }

    expect shown.first() == quote(draw, car, asked, :best).level
    expect shown.last() == quote(draw, car, asked, :worst).level
  }
}

// The lines above each table.
fn printed_headings(draw: Draw, asked: Date) -> List<List<Text>> {
  text = rendered(draw, asked)
  text.split_text("\n\n").filter_map(section => {
    (heading, some(_)) = section.cut_text("\nInsurer ") else return none
    heading.lines().map(line => "{line}")
  })
}

fn modeled_heading(draw: Draw, views: [View], view: View, asked: Date) -> List<Text> {
  Draw { insurer, history, .. } = draw
  View { vehicle, policy_id, since, renewal, .. } = view
  is_spare = views.any(other => other.vehicle == vehicle and other.renewal > renewal)
  title = "{vehicle} (entitlement since {since})"
  var lines = List<Text>()
  if is_spare {
    lines.push("Spare entitlement since {since}, unused from {renewal}, as of {asked}")
    lines.push("It was last used on {vehicle} (policy {policy_id}), which has taken another since.")
  } else if daily.uncovered_from(history, vehicle, asked) is some(from) {
    lines.push("{title}, without cover from {from}, if insured again on {asked}")
    if from != renewal {
      lines.push("This entitlement has been unused from {renewal} (policy {policy_id}).")
    }
  } else {
    lines.push("{title}, at renewal on {renewal}")
  }

  if daily.successor(insurer, history, policy_id) is some(next) {
    told = "Policy {next.id} takes this entitlement for {next.vehicle} on {next.first_day}."
    if is_spare or next.vehicle != vehicle { lines.push(told) }
  }

  for id in view.open_claims {
    item = history.claims.first_where(each => each.id == id) else panic("it's from this history")
    state = if item.fault == :undecided { "open" } else { "awaiting recovery" }
    lines.push("Claim {id} of {item.date} is {state}.")
  }

  lines
}

test "every line of every heading is what the day-by-day model gives" (seed: u64) {
  set_time_limit(120s)
  draw = drawn_busy(seed)
  for asked in draw.dates {
    views = modeled(draw, asked, :best)
    expect printed_headings(draw, asked)
      == views.map(view => modeled_heading(draw, views, view, asked))
  }
}

// Says whether a history has each awkward thing, as it's seen from one date.
fn features(draw: Draw, asked: Date) -> List<(Text, Bool)> {
  all = draw.history.policies
  found = compared(draw, asked)
  steps = found.flat_map(each => each.standings[0].worst.steps)
  [
    ("change of vehicle", all.any(policy => policy.vehicle_changes.size > 0)),
    ("transfer", all.any(policy => policy.bonus_from is not none)),
    ("named bonus", all.any(policy => policy.bonus_from_policy is not none)),
    ("same first day", Set.of(all.map(policy => policy.first_day)).size < all.size),
    ("leap day", all.any(policy => policy.first_day.month == 2 and policy.first_day.day == 29)),
    ("31st", all.any(policy => policy.first_day.day == 31)),
    ("running", all.any(policy => policy.is_in_force(asked))),
    ("two for one car", Set.of(found.map(each => each.vehicle)).size < found.size),
    ("lapse", steps.any(step => step.had_lapsed)),
    ("forgiven", steps.any(step => step.forgiven.size > 0)),
    ("paused", steps.any(step => step.is_paused)),
    ("several in brackets", steps.any(step => step.noted.size > 1)),
    (
      "awaiting recovery",
      found.any(each => each.open_claims.any(item => item.fault != :undecided)),
    ),
    ("best isn't worst", found.any(each => each.standings[0].best != each.standings[0].worst)),
  ]
}

test "the drawn histories often have each awkward thing" {
  set_time_limit(120s)
  var seen = Map<Text, Int>()
  for seed in 0..100 {
    var draw = drawn(u64(seed))
    asked = draw.date()
    for (name, is_there) in features(draw, asked) { seen.get_or_insert(name, 0) += Int(is_there) }
  }

  expect seen.filter((_, times) => times < 5).is_empty()
}

test "the busy histories often have each kind of line" {
  set_time_limit(120s)
  var printed = List<Text>()
  for seed in 0..100 {
    draw = drawn_busy(u64(seed))
    printed.push("{draw.dates.map(asked => printed_headings(draw, asked))}")
  }

  for words in ["without cover", "Spare", "has been unused", "takes this", "is open"] {
    expect printed.count(text => text.contains(words)) >= 20
  }
}

test "a generous insurer's forgiven years often earn, are often short, and often have a pause" {
  set_time_limit(120s)
  var steps = List<Step>()
  for seed in 0..100 {
    var draw = drawn_generous(u64(seed))
    asked = draw.date()
    found = compared(draw, asked)
    steps.append(found.flat_map(each => each.standings[0].worst.steps))
  }

  steps.retain(step => step.claims > 0 and step.forgiven.size == step.claims)
  expect steps.count(step => step.closing > step.opening) >= 5
  expect steps.count(step => not step.year.is_full) >= 5
  expect steps.count(step => step.year.is_full and step.noted.any(item => item.term == :pauses))
    >= 5
}
