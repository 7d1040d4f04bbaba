// Draws insurers and histories that are awkward, for agreement.tests. Most dates fall on a month's
// end, or within a day of a renewal, a lapse or the end of a window.
//
// A policy or a claim that the day-by-day model refuses is left out, once the library has been seen
// to refuse it too.
import random { Rng }
import time { Date }
import ./claims { Claim, Fault }
import ./daily { days_after, months_after }
import ./history { History }
import ./insurers { Insurer }
import ./kinds { ClaimTerms, Kind, Term }
import ./ladder { Ladder, Rung }
import ./names { Name }
import ./policies { Policy, VehicleChange }
import ./protection { Protection }
import ./samples { client, day }
import ./standings { compare }

pub const cars: List<Name> = ["Golf", "Mini", "Polo"]

// Lapses and windows are drawn from these too, so that dates often land on their edges.
const spans: List<Int> = [1, 6, 12, 13, 24]

// A history's dates grow from one of these. 2100 isn't a leap year.
const origins: List<Text> = [
  "2020-02-29", "2096-02-29", "2019-03-01", "2019-08-29", "2019-08-30", "2019-12-31", "2020-01-31",
]

pub data Draw { rng: Rng, insurer: Insurer, history: History = client([]), dates: List<Date> }

fn pick<T: Copy>(edit rng: Rng, choices: [T]) -> T { choices[rng.below(choices.size)] }

fn draw_claim_terms(edit rng: Rng) -> ClaimTerms {
  if rng.below(3) == 0 { return ClaimTerms {} }

  ClaimTerms {
    accident: pick(edit rng, Term.all),
    glass: pick(edit rng, Term.all),
    theft: pick(edit rng, Term.all),
    fire: pick(edit rng, Term.all),
    vandalism: pick(edit rng, Term.all),
    weather: pick(edit rng, Term.all),
    uninsured_driver: pick(edit rng, Term.all),
  }
}

fn draw_insurer(edit rng: Rng) -> Insurer {
  drop = rng.below(3)
  rungs = List.filled_by(3 + rng.below(5), level => Rung {
    discount: ladder.Percent.units(level * 750),
    step_back: [max(0, level - drop), max(0, level - drop - 1)],
  })

  terms = Protection {
    min_level: rng.below(3),
    claims: 1 + rng.below(2),
    window_months: pick(edit rng, spans),
    keeps_earning: rng.below(2) == 0,
  }

  Insurer {
    name: "Drawn",
    ladder: Ladder.new(rungs),
    lapse_months: pick(edit rng, spans),
    protection: if rng.below(4) == 0 { none } else { terms },
    claim_terms: draw_claim_terms(edit rng),
  }
}

pub fn Draw.new(seed: u64) -> Draw {
  var rng = random.new(seed)
  insurer = draw_insurer(edit rng)
  dates: List<Date> = [day(pick(edit rng, origins))]
  Draw { rng, insurer, dates }
}

// Usually leaves the date as it is, and otherwise moves it by a day.
fn Draw.near(edit self, date: Date) -> Date { days_after(date, pick(edit @rng, [-1, 0, 0, 0, 1])) }

// A date that the history already has, or one that's a span after it.
pub fn Draw.date(edit self) -> Date {
  known = pick(edit @rng, @dates)
  @near(if @rng.below(2) == 0 { known } else { months_after(known, pick(edit @rng, spans)) })
}

fn Draw.policy(edit self, id: Name) -> Policy {
  first_day = @date()
  expiry = @near(months_after(first_day, pick(edit @rng, [1, 6, 12, 12, 12, 24, 30, 48])))
  dates = [@date(), @date(), days_after(expiry, -1)].filter(
    date => first_day < date < expiry and @rng.below(4) == 0
  )

  // It may name any policy, even itself or one that isn't there.
  ids = @history.policies.map(policy => policy.id) + [id, "Lost"]
  source = @rng.below(4)
  Policy {
    id,
    vehicle: pick(edit @rng, cars),
    first_day,
    last_day: days_after(expiry, -1),
    protected: @rng.below(3) > 0,
    bonus_from: if source == 0 { pick(edit @rng, cars) } else { none },
    bonus_from_policy: if source == 1 { pick(edit @rng, ids) } else { none },
    vehicle_changes: Set.of(dates)
      .keys()
      .sorted()
      .map(date => VehicleChange { date, vehicle: pick(edit @rng, cars) }),
  }
}

// Adds a policy, unless the model refuses it. Then the library has to give the same reason.
fn Draw.add_policy(edit self, policy: Policy) {
  longer = History { ..@history, policies: @history.policies + [policy] }
  if daily.doubles_cover(@history, policy) {
    expect compare([], longer, policy.first_day) fails :insured_twice(_, _)
    return
  }

  _ = daily.views(@insurer, longer, policy.first_day, :best) catch problem {
    expect compare([], longer, policy.first_day) fails found and found == problem
    return
  }

  @history = longer
  @dates.extend([policy.first_day, days_after(policy.last_day, 1)])
  @dates.append(policy.vehicle_changes.map(change => change.date))
}

fn Draw.add_claim(edit self, id: Name) {
  item = Claim {
    id,
    vehicle: pick(edit @rng, cars),
    date: @date(),
    fault: pick(edit @rng, [Fault.at_fault, :at_fault, :undecided, :undecided, :not_at_fault]),
    kind: pick(edit @rng, Kind.all),
    cost: 100,
    recoveries: List.filled(pick(edit @rng, [0, 0, 0, 1, 2]), 50),
    recovery_pending: @rng.below(4) == 0,
  }

  longer = History { ..@history, claims: @history.claims + [item] }
  if daily.times_insured(@history, item.vehicle, item.date) == 0 {
    expect compare([], longer, item.date) fails :claim_without_cover(_)
  } else {
    @history = longer
    @dates.push(item.date)
  }
}

pub fn drawn(seed: u64) -> Draw {
  var draw = Draw.new(seed)
  for n in 0..16 { draw.add_policy(draw.policy("P{n}")) }
  for n in 0..draw.rng.below(24) { draw.add_claim("C{n}") }
  draw
}

// Policies of a few days, whose bonuses and cars change far more often than those of `drawn` do.
// Its `dates` are all the days from before the first of them to after the last.
pub fn drawn_busy(seed: u64) -> Draw {
  var draw = Draw.new(seed)
  days = draw.dates[0].through(days_after(draw.dates[0], 25))
  for n in 0..40 {
    covered = days[1 + n / 2..].first_items(1 + draw.rng.below(4))
    changes = covered[1..].filter(_ => draw.rng.below(3) == 0)
    draw.add_policy(Policy {
      ..draw.policy("P{n}"),
      first_day: covered[0],
      last_day: covered[covered.size - 1],
      vehicle_changes: changes.map(date => VehicleChange {
        date,
        vehicle: pick(edit draw.rng, cars),
      }),
    })
  }

  for n in 0..8 { draw.add_claim("C{n}") }
  draw.rng.shuffle(edit draw.history.policies)
  Draw { ..draw, dates: days }
}

// A forgiven claim seldom shares its year with a pause, unless the insurer is chosen for that.
pub fn drawn_generous(seed: u64) -> Draw {
  var draw = drawn(seed)
  draw.insurer.claim_terms = ClaimTerms { glass: :pauses, theft: :pauses, fire: :counts }
  draw.insurer.protection = Protection {
    min_level: pick(edit draw.rng, [0, 0, 1]),
    claims: 1 + draw.rng.below(3),
    window_months: pick(edit draw.rng, spans),
    keeps_earning: true,
  }

  draw
}

// Has each car ask for cover in the nth month of 2020, counting from 0, and returns its last day.
// So policies often begin together and want the same entitlement, which those of `drawn` seldom do.
pub fn Draw.add_rivals(edit self, month: Int) -> Date {
  first_day = months_after(day("2020-01-01"), month)
  last_day = days_after(months_after(first_day, 1), -1)
  recent = @history.policies.last_items(4).map(policy => policy.id)
  for vehicle in cars {
    var policy = Policy { id: "{@rng.below(9)}{vehicle}{month}", vehicle, first_day, last_day }
    match @rng.below(4) {
      0 => policy.bonus_from = pick(edit @rng, cars)
      1 | 2 if not recent.is_empty() => policy.bonus_from_policy = pick(edit @rng, recent)
      else => {}
    }

    @add_policy(policy)
  }

  last_day
}
