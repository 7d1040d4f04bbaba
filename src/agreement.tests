// Compares the library with the day-by-day model, on histories that are drawn to be awkward. Most
// dates fall on a month's end, or within a day of a renewal, a lapse or the end of a window.
import random { Rng }
import time { Date }
import ./claims { Claim, Fault, Outlook }
import ./daily { View, days_after, months_after }
import ./history { History }
import ./insurers { Insurer }
import ./kinds { ClaimTerms, Kind, Term }
import ./ladder { Ladder, Rung }
import ./names { Name }
import ./policies { Policy, VehicleChange }
import ./protection { Protection }
import ./replay { Outcome, Step }
import ./report
import ./samples { client, day }
import ./standings { Comparison, Standing, compare }

const cars: List<Name> = ["Golf", "Mini", "Polo"]

// Lapses and windows are drawn from these too, so that dates often land on their edges.
const spans: List<Int> = [1, 6, 12, 13, 24]

// A history's dates grow from one of these. 2100 isn't a leap year.
const origins: List<Text> = [
  "2020-02-29", "2096-02-29", "2019-03-01", "2019-08-29", "2019-08-30", "2019-12-31", "2020-01-31",
]

type Draw { rng: Rng, insurer: Insurer, history: History = client([]), dates: List<Date> }

fn pick<T: Copy>(edit rng: Rng, choices: [T]) -> T { choices[rng.below(choices.size)] }

fn draw_claim_terms(edit rng: Rng) -> ClaimTerms {
  if rng.below(3) == 0 { return ClaimTerms {} }

  ClaimTerms {
    accident: pick(edit rng, Term.all),
    glass: pick(edit rng, Term.all),
    theft: pick(edit rng, Term.all),
    fire: pick(edit rng, Term.all),
    vandalism: pick(edit rng, Term.all),
    weather: pick(edit rng, Term.all),
    uninsured_driver: pick(edit rng, Term.all),
  }
}

fn draw_insurer(edit rng: Rng) -> Insurer {
  drop = rng.below(3)
  rungs = List.filled_by(3 + rng.below(5), level => Rung {
    discount: ladder.Percent.units(level * 750),
    step_back: [max(0, level - drop), max(0, level - drop - 1)],
  })

  terms = Protection {
    min_level: rng.below(3),
    claims: 1 + rng.below(2),
    window_months: pick(edit rng, spans),
    keeps_earning: rng.below(2) == 0,
  }

  Insurer {
    name: "Drawn",
    ladder: Ladder.new(rungs),
    lapse_months: pick(edit rng, spans),
    protection: if rng.below(4) == 0 { none } else { terms },
    claim_terms: draw_claim_terms(edit rng),
  }
}

fn Draw.new(seed: u64) -> Draw {
  var rng = random.new(seed)
  insurer = draw_insurer(edit rng)
  dates: List<Date> = [day(pick(edit rng, origins))]
  Draw { rng, insurer, dates }
}

// Usually leaves the date as it is, and otherwise moves it by a day.
fn Draw.near(edit self, date: Date) -> Date { days_after(date, pick(edit @rng, [-1, 0, 0, 0, 1])) }

// A date that the history already has, or one that's a span after it.
fn Draw.date(edit self) -> Date {
  known = pick(edit @rng, @dates)
  @near(if @rng.below(2) == 0 { known } else { months_after(known, pick(edit @rng, spans)) })
}

fn Draw.policy(edit self, id: Name) -> Policy {
  first_day = @date()
  expiry = @near(months_after(first_day, pick(edit @rng, [1, 6, 12, 12, 12, 24, 30, 48])))
  dates = [@date(), @date(), days_after(expiry, -1)].filter(
    date => first_day < date < expiry and @rng.below(4) == 0
  )

  // It may name any policy, even itself or one that isn't there.
  ids = @history.policies.map(policy => policy.id) + [id, "Lost"]
  source = @rng.below(4)
  Policy {
    id,
    vehicle: pick(edit @rng, cars),
    first_day,
    last_day: days_after(expiry, -1),
    protected: @rng.below(3) > 0,
    bonus_from: if source == 0 { pick(edit @rng, cars) } else { none },
    bonus_from_policy: if source == 1 { pick(edit @rng, ids) } else { none },
    vehicle_changes: Set.of(dates)
      .keys()
      .sorted()
      .map(date => VehicleChange { date, vehicle: pick(edit @rng, cars) }),
  }
}

// Adds a policy, unless the model refuses it. Then the library has to give the same reason.
fn Draw.add_policy(edit self, policy: Policy) {
  longer = History { ..@history, policies: @history.policies + [policy] }
  if daily.doubles_cover(@history, policy) {
    expect compare([], longer, policy.first_day) fails :insured_twice(_, _)
    return
  }

  _ = daily.views(@insurer, longer, policy.first_day, :best) catch problem {
    expect compare([], longer, policy.first_day) fails found and found == problem
    return
  }

  @history = longer
  @dates.extend([policy.first_day, days_after(policy.last_day, 1)])
  @dates.append(policy.vehicle_changes.map(change => change.date))
}

fn Draw.add_claim(edit self, id: Name) {
  item = Claim {
    id,
    vehicle: pick(edit @rng, cars),
    date: @date(),
    fault: pick(edit @rng, [Fault.at_fault, :at_fault, :undecided, :undecided, :not_at_fault]),
    kind: pick(edit @rng, Kind.all),
    cost: 100,
    recoveries: List.filled(pick(edit @rng, [0, 0, 0, 1, 2]), 50),
    recovery_pending: @rng.below(4) == 0,
  }

  longer = History { ..@history, claims: @history.claims + [item] }
  if daily.times_insured(@history, item.vehicle, item.date) == 0 {
    expect compare([], longer, item.date) fails :claim_without_cover(_)
  } else {
    @history = longer
    @dates.push(item.date)
  }
}

fn drawn(seed: u64) -> Draw {
  var draw = Draw.new(seed)
  for n in 0..16 { draw.add_policy(draw.policy("P{n}")) }
  for n in 0..draw.rng.below(24) { draw.add_claim("C{n}") }
  draw
}

// How each year's line ends, when the report explains this outcome.
fn printed_reasons(comparison: Comparison, outcome: Outcome) -> List<Text> {
  alone = Standing { insurer: "Drawn", best: outcome, worst: outcome }
  text = report.render([Comparison { ..comparison, standings: [alone] }], comparison.since, true)
  text.lines().filter_map(line => {
    from_closing = try line.cut_text(" -> ").1
    from_closing.cut_text("  ").1.map(reason => "{reason}")
  })
}

fn view_of(comparison: Comparison, outcome: Outcome) -> View {
  View {
    vehicle: comparison.vehicle,
    policy_id: comparison.policy_id,
    since: comparison.since,
    renewal: comparison.renewal,
    open_claims: comparison.open_claims.map(item => item.id),
    level: outcome.level,
    has_lapsed: outcome.has_lapsed,
    reasons: printed_reasons(comparison, outcome),
  }
}

fn expect_agreement(take draw: Draw) {
  for _ in 0..4 {
    asked = draw.date()
    found = compare([draw.insurer], draw.history, asked)
    expect daily.views(draw.insurer, draw.history, asked, :best)
      == found.map(each => view_of(each, each.standings[0].best))
    expect daily.views(draw.insurer, draw.history, asked, :worst)
      == found.map(each => view_of(each, each.standings[0].worst))
  }
}

test "the library agrees with the day-by-day model" (seed: u64) {
  set_time_limit(120s)
  expect_agreement(drawn(seed))
}

// A drawn ladder gives 7.5% for each level.
fn cell(view: View) -> Text {
  percent = "{view.level * 15 / 2}" + if view.level % 2 == 1 { ".5" } else { "" }
  "level {view.level}, {percent}% off" + if view.has_lapsed { " (lapsed)" } else { "" }
}

test "the report prints the model's best and worst, and never hides a worse one" (seed: u64) {
  set_time_limit(120s)
  var draw = drawn(seed)
  asked = draw.date()
  best = daily.views(draw.insurer, draw.history, asked, :best)
  worst = daily.views(draw.insurer, draw.history, asked, :worst)
  text = report.render(compare([draw.insurer], draw.history, asked), asked, false)
  rows = text.lines().filter(line => line.starts_with("Drawn"))
  expect rows.size == best.size
  for at, row in rows {
    cells = "{cell(best[at])} {cell(worst[at])}"
    shown = row.trim_prefix("Drawn").words().list().join(" ")

    // A single column has to stand for both outlooks.
    expect cells == if best[at].open_claims.is_empty() { "{shown} {shown}" } else { shown }
  }
}

// What the model says that new cover for the car would begin with on `date`. A policy of one day
// shows that, since it earns nothing.
fn quote(draw: Draw, car: Name, date: Date, outlook: Outlook) -> View {
  begun = draw.history.policies.filter(policy => policy.first_day <= date)
  one_day = Policy { id: "New", vehicle: car, first_day: date, last_day: date }
  history = History { ..draw.history, policies: begun + [one_day] }
  views = daily.views(draw.insurer, history, date, outlook)
  views.first_where(view => view.vehicle == car and view.renewal > date) else panic("it's insured")
}

test "what the report says of a car is true of that car" (seed: u64) {
  set_time_limit(120s)
  var draw = drawn(seed)
  asked = draw.date()
  text = report.render(compare([draw.insurer], draw.history, asked), asked, false)
  for car in cars {
    sections = text.split_text("\n\n").filter(section => section.starts_with(car))
    if daily.times_insured(draw.history, car, asked) > 0 {
      expect sections.map(section => section.contains("at renewal")) == [true]
      continue
    }

    // A car that isn't shown has nothing to carry over.
    var shown: List<Int> = [0]
    expect sections.size <= 1
    if sections.first() is some(section) {
      expect section.contains("without cover")
      shown = section.split_text("level ").list()[1..].filter_map(rest => rest.cut(',').0.to_int())
    }

    expect shown.first() == quote(draw, car, asked, :best).level
    expect shown.last() == quote(draw, car, asked, :worst).level
  }
}

// The lines above each table.
fn printed_headings(draw: Draw, asked: Date) -> List<List<Text>> {
  text = report.render(compare([draw.insurer], draw.history, asked), asked, false)
  text.split_text("\n\n").filter_map(section => {
    (heading, some(_)) = section.cut_text("\nInsurer ") else return none
    heading.lines().map(line => "{line}")
  })
}

fn modeled_heading(draw: Draw, views: [View], view: View, asked: Date) -> List<Text> {
  Draw { insurer, history, .. } = draw
  View { vehicle, policy_id, since, renewal, .. } = view
  is_spare = views.any(other => other.vehicle == vehicle and other.renewal > renewal)
  title = "{vehicle} (entitlement since {since})"
  var lines = List<Text>()
  if is_spare {
    lines.push("Spare entitlement since {since}, unused from {renewal}, as of {asked}")
    lines.push("It was last used on {vehicle} (policy {policy_id}), which has taken another since.")
  } else if daily.uncovered_from(history, vehicle, asked) is some(from) {
    lines.push("{title}, without cover from {from}, if insured again on {asked}")
    if from != renewal {
      lines.push("This entitlement has been unused from {renewal} (policy {policy_id}).")
    }
  } else {
    lines.push("{title}, at renewal on {renewal}")
  }

  if daily.successor(insurer, history, policy_id) is some(next) {
    told = "Policy {next.id} takes this entitlement for {next.vehicle} on {next.first_day}."
    if is_spare or next.vehicle != vehicle { lines.push(told) }
  }

  for id in view.open_claims {
    item = history.claims.first_where(each => each.id == id) else panic("it's from this history")
    state = if item.fault == :undecided { "open" } else { "awaiting recovery" }
    lines.push("Claim {id} of {item.date} is {state}.")
  }

  lines
}

// Policies of a few days, whose bonuses and cars change far more often than those of `drawn` do.
// Its `dates` are all the days from before the first of them to after the last.
fn drawn_busy(seed: u64) -> Draw {
  var draw = Draw.new(seed)
  days = draw.dates[0].through(days_after(draw.dates[0], 25))
  for n in 0..40 {
    covered = days[1 + n / 2..].first_items(1 + draw.rng.below(4))
    changes = covered[1..].filter(_ => draw.rng.below(3) == 0)
    draw.add_policy(Policy {
      ..draw.policy("P{n}"),
      first_day: covered[0],
      last_day: covered[covered.size - 1],
      vehicle_changes: changes.map(date => VehicleChange {
        date,
        vehicle: pick(edit draw.rng, cars),
      }),
    })
  }

  for n in 0..8 { draw.add_claim("C{n}") }
  draw.rng.shuffle(edit draw.history.policies)
  Draw { ..draw, dates: days }
}

test "every line of every heading is what the day-by-day model gives" (seed: u64) {
  set_time_limit(120s)
  draw = drawn_busy(seed)
  for asked in draw.dates {
    views = daily.views(draw.insurer, draw.history, asked, :best)
    expect printed_headings(draw, asked)
      == views.map(view => modeled_heading(draw, views, view, asked))
  }
}

test "the busy histories often have each kind of line" {
  set_time_limit(120s)
  var printed = List<Text>()
  for seed in 0..100 {
    draw = drawn_busy(u64(seed))
    printed.push("{draw.dates.map(asked => printed_headings(draw, asked))}")
  }

  for words in ["without cover", "Spare", "has been unused", "takes this", "is open"] {
    expect printed.count(text => text.contains(words)) >= 20
  }
}

// Names the awkward things in a history, as they're seen from one date.
fn features(draw: Draw, asked: Date) -> List<Text> {
  all = draw.history.policies
  found = compare([draw.insurer], draw.history, asked)
  steps = found.flat_map(each => each.standings[0].worst.steps)
  [
    ("change of vehicle", all.any(policy => policy.vehicle_changes.size > 0)),
    ("transfer", all.any(policy => policy.bonus_from is not none)),
    ("named bonus", all.any(policy => policy.bonus_from_policy is not none)),
    ("same first day", Set.of(all.map(policy => policy.first_day)).size < all.size),
    ("leap day", all.any(policy => policy.first_day.month == 2 and policy.first_day.day == 29)),
    ("31st", all.any(policy => policy.first_day.day == 31)),
    ("running", all.any(policy => policy.is_in_force(asked))),
    ("two for one car", Set.of(found.map(each => each.vehicle)).size < found.size),
    ("lapse", steps.any(step => step.had_lapsed)),
    ("forgiven", steps.any(step => step.forgiven.size > 0)),
    ("paused", steps.any(step => step.is_paused)),
    ("several in brackets", steps.any(step => step.noted.size > 1)),
    (
      "awaiting recovery",
      found.any(each => each.open_claims.any(item => item.fault != :undecided)),
    ),
    ("best isn't worst", found.any(each => each.standings[0].best != each.standings[0].worst)),
  ].filter_map(((name, is_there)) => if is_there { "{name}" } else { none })
}

test "the drawn histories often have each awkward thing" {
  set_time_limit(120s)
  var seen = Map<Text, Int>()
  for seed in 0..100 {
    var draw = drawn(u64(seed))
    asked = draw.date()
    for name in features(draw, asked) { seen.increment(name) }
  }

  expect seen.count((_, times) => times >= 5) == 14
}

// Each car asks for cover in each of five calendar months. So policies often begin together
// and want the same entitlement, which the histories above seldom do.
test "policies that compete for a bonus get what the model gives them" (seed: u64) {
  set_time_limit(120s)
  var draw = Draw.new(seed)
  for month in 0..5 {
    first_day = months_after(day("2020-01-01"), month)
    last_day = days_after(months_after(first_day, 1), -1)
    recent = draw.history.policies.last_items(4).map(policy => policy.id)
    for vehicle in cars {
      var policy = Policy {
        id: "{draw.rng.below(9)}{vehicle}{month}",
        vehicle,
        first_day,
        last_day,
      }

      match draw.rng.below(4) {
        0 => policy.bonus_from = pick(edit draw.rng, cars)
        1 | 2 if not recent.is_empty() => policy.bonus_from_policy = pick(edit draw.rng, recent)
        else => {}
      }

      draw.add_policy(policy)
    }

    found = compare([draw.insurer], draw.history, last_day)
    expect daily.views(draw.insurer, draw.history, last_day, :best)
      == found.map(each => view_of(each, each.standings[0].best))
  }
}

// A forgiven claim seldom shares its year with a pause, unless the insurer is chosen for that.
fn drawn_generous(seed: u64) -> Draw {
  var draw = drawn(seed)
  draw.insurer.claim_terms = ClaimTerms { glass: :pauses, theft: :pauses, fire: :counts }
  draw.insurer.protection = Protection {
    min_level: pick(edit draw.rng, [0, 0, 1]),
    claims: 1 + draw.rng.below(3),
    window_months: pick(edit draw.rng, spans),
    keeps_earning: true,
  }

  draw
}

test "the two agree on an insurer that forgives, pauses and keeps earning" (seed: u64) {
  set_time_limit(120s)
  expect_agreement(drawn_generous(seed))
}

test "that insurer's forgiven years often earn, are often short, and often have a pause" {
  set_time_limit(120s)
  var steps = List<Step>()
  for seed in 0..100 {
    var draw = drawn_generous(u64(seed))
    asked = draw.date()
    found = compare([draw.insurer], draw.history, asked)
    steps.append(found.flat_map(each => each.standings[0].worst.steps))
  }

  steps.retain(step => step.claims > 0 and step.forgiven.size == step.claims)
  expect steps.count(step => step.closing > step.opening) >= 5
  expect steps.count(step => not step.year.is_full) >= 5
  expect steps.count(step => step.year.is_full and step.noted.any(item => item.term == :pauses))
    >= 5
}
