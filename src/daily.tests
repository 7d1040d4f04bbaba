// The day-by-day model: a plain version of the rules that lives through a history one day at a
// time. It shares no code with monthly.tests or the library, not even a calendar. agreement.tests
// compares the library with it.
import time { Date }
import ./claims { Claim, Outlook }
import ./history { History, Problem }
import ./insurers { Insurer }
import ./kinds { Term }
import ./policies { Policy }

// What the client is told about one entitlement, by one insurer and under one outlook.
pub data View {
  vehicle: Text,
  policy_id: Text,
  since: Date,
  renewal: Date,
  open_claims: List<Text>,
  level: Int,
  has_lapsed: Bool,
  reasons: List<Text>,  // how each year's line in the workings ends
}

// Policies that begin on one day go in this order.
type Turn = names_policy | names_vehicle | renewal

fn turn_of(policy: Policy) -> Turn {
  if policy.bonus_from_policy is not none { return :names_policy }
  if policy.bonus_from is not none { :names_vehicle } else { :renewal }
}

// The model's entitlement.
data Bonus {
  vehicle: Text,
  since: Date,
  used_by: List<Text>,     // the ids of its policies so far
  policy: Policy? = none,  // none while it's out of use
  years: Int = 0,          // how many years of that policy have ended
  renewal: Date,           // when its last year ended
  level: Int = 0,
  has_lapsed: Bool = false,
  claimed: Int = 0,  // this year's claims that count
  charged: Int = 0,  // those of them that weren't forgiven
  is_paused: Bool = false,
  brackets: List<Text> = [],
  reasons: List<Text> = [],
  window_ends: List<Date> = [],
  open_claims: List<Text> = [],
  view: View? = none,
}

pub fn days_after(date: Date, days: Int) -> Date {
  date.plus_days(days) else panic("a test's history is short")
}

pub fn months_after(date: Date, months: Int) -> Date {
  month = date.year * 12 + date.month - 1 + months
  Date.of(month / 12, month % 12 + 1, date.day)
    else Date.of(month / 12, month % 12 + 2, 1)
    else panic("December lacks no date")
}

fn vehicle_of(policy: Policy, day: Date) -> Text? {
  if day < policy.first_day or day > policy.last_day { return none }

  var vehicle: Text = policy.vehicle
  for change in policy.vehicle_changes {
    if change.date <= day { vehicle = change.vehicle }
  }

  vehicle
}

pub fn times_insured(history: History, vehicle: Str, day: Date) -> Int {
  history.policies.count(policy => vehicle_of(policy, day) is some(found) and found == vehicle)
}

// Walks back from `asked` to the car's last day of cover. Returns none if that's `asked` itself.
pub fn uncovered_from(history: History, vehicle: Str, asked: Date) -> Date? {
  var day = asked
  while times_insured(history, vehicle, day) == 0 { day = days_after(day, -1) }
  if day == asked { none } else { days_after(day, 1) }
}

pub fn doubles_cover(history: History, policy: Policy) -> Bool {
  policy.first_day.through(policy.last_day).any(
    day => vehicle_of(policy, day) is some(vehicle) and times_insured(history, vehicle, day) > 0
  )
}

// Returns each entitlement that has begun by `asked`, or fails if a transfer has nothing to take.
pub fn views(insurer: Insurer, history: History, asked: Date, outlook: Outlook) -> List<View> {
  lived_through(insurer, history, asked, outlook).filter_map(bonus => bonus.view)
}

// The policy that goes on to use the same entitlement straight after this one.
pub fn successor(insurer: Insurer, history: History, id: Text) -> Policy? {
  for bonus in lived_through(insurer, history, history.policies[0].first_day, :best) {
    if bonus.used_by.find(id) is some(at) and bonus.used_by.get(at + 1) is some(next) {
      return history.policies.first_where(policy => policy.id == next)
    }
  }

  none
}

fn lived_through(insurer: Insurer, history: History, asked: Date, outlook: Outlook) -> List<Bonus> {
  first_day = history.policies.map(policy => policy.first_day).min() else return []
  last_day = history.policies.map(policy => policy.last_day).max() else return []
  in_turn = history.policies.sorted_by(policy => policy.id[..])
  var bonuses = List<Bonus>()
  for day in first_day.through(days_after(if asked > last_day { asked } else { last_day }, 1)) {
    for edit bonus in bonuses { bonus.wake(insurer, day, asked) }
    for turn in Turn.all {
      for policy in in_turn {
        if policy.first_day == day and turn_of(policy) == turn {
          begin(edit bonuses, policy, history)
        }
      }
    }

    for edit bonus in bonuses {
      bonus.drive(insurer, history.claims, day, outlook)
      if day == asked { bonus.view = bonus.as_of_now() }
    }
  }

  bonuses
}

fn begin(edit bonuses: List<Bonus>, policy: Policy, history: History) {
  if chosen_bonus(bonuses, policy, history) is some(chosen) {
    at = bonuses.find(chosen) else panic("it came from this list")
    bonuses[at] = Bonus { ..chosen, policy, years: 0, has_lapsed: false }
    bonuses[at].used_by.push(policy.id)
    return
  }

  if policy.bonus_from is some(vehicle) { fail Problem.no_free_entitlement(policy.id, vehicle) }
  day = policy.first_day
  bonuses.push(Bonus {
    vehicle: policy.vehicle,
    since: day,
    used_by: [policy.id],
    renewal: day,
    policy,
  })
}

fn chosen_bonus(bonuses: [Bonus], policy: Policy, history: History) -> Bonus? {
  named = policy.bonus_from_policy else {
    source = policy.bonus_from else policy.vehicle
    free = bonuses.filter(bonus => bonus.policy is none and bonus.vehicle == source)
    return free.max_by(bonus => bonus.renewal)
  }

  earlier = history.policies.first_where(each => each.id == named)
    else fail Problem.named_policy_unknown(policy.id, named)
  if policy.first_day <= earlier.last_day { fail Problem.named_policy_not_ended(policy.id, named) }

  bonus = bonuses.first_where(each => each.used_by.has(named)) else panic("it has run")
  for at in 1..bonus.used_by.size {
    if bonus.used_by[at - 1] == named {
      fail Problem.named_policy_continued(policy.id, named, bonus.used_by[at])
    }
  }

  bonus
}

// Does what falls due as the day begins: a lapse, or the end of a policy year.
fn Bonus.wake(edit self, insurer: Insurer, day: Date, asked: Date) {
  policy = @policy else {
    if day == months_after(@renewal, insurer.lapse_months) {
      @level = 0
      @has_lapsed = true
    }

    return
  }

  is_anniversary = day == months_after(policy.first_day, 12 * (@years + 1))
  if not is_anniversary and day <= policy.last_day { return }

  began = months_after(policy.first_day, 12 * @years)
  is_full = day >= days_after(began, 365)
  rungs = insurer.ladder.rungs
  may_earn = @claimed == 0 or insurer.protection?.keeps_earning == true
  if @charged > 0 {
    row = rungs[@level].step_back
    @level = row.get(@charged - 1) else row[row.size - 1]
  } else if may_earn and not @is_paused and is_full and @level + 1 < rungs.size {
    @level += 1
  }

  @reasons.push(@reason(is_full))

  // If the date asked about was in this year, the client is told how the year ended.
  @renewal = day
  if began <= asked and @view is some(earlier) and asked < day {
    @view = View { ..@as_of_now(), vehicle: earlier.vehicle }
  }

  @years += 1
  @claimed = 0
  @charged = 0
  @is_paused = false
  @brackets = []
  if day > policy.last_day { @policy = none }
}

fn Bonus.reason(self, is_full: Bool) -> Text {
  var text: Text = match @claimed {
    0 if @is_paused => "paused"
    0 if is_full => "claim-free"
    0 => "less than a year"
    1 => "1 claim"
    else => "{@claimed} claims"
  }

  if @claimed > @charged { text.add(", {@claimed - @charged} forgiven") }
  if @brackets.size > 0 { text.add(" (" + @brackets.join(", ") + ")") }
  text
}

fn term_of(insurer: Insurer, item: Claim) -> Term {
  terms = insurer.claim_terms
  in_order = [
    terms.accident,
    terms.glass,
    terms.theft,
    terms.fire,
    terms.vandalism,
    terms.weather,
    terms.uninsured_driver,
  ]
  in_order[Int(item.kind)]
}

fn Bonus.drive(edit self, insurer: Insurer, claims: [Claim], day: Date, outlook: Outlook) {
  policy = @policy else return
  @vehicle = vehicle_of(policy, day) else panic("the policy is running")
  today = claims.filter(item => item.date == day and item.vehicle == @vehicle)
  for item in today.sorted_by(item => item.id[..]) {
    if item.cost is some(cost) and item.recoveries.sum(amount => amount.units) >= cost.units {
      continue
    }

    if item.fault == :undecided or item.recovery_pending {
      @open_claims.push(item.id)
      if outlook == :best { continue }
    }

    term = term_of(insurer, item)
    if term != :by_fault { @brackets.push("{item.id} {item.kind.name}: {term.name}") }
    if term == :pauses { @is_paused = true }
    if term is :pauses | :ignored { continue }
    if term == :by_fault and item.fault == :not_at_fault { continue }

    var is_forgiven = false
    if insurer.protection is some(terms) {
      @window_ends.push(months_after(day, terms.window_months))
      is_allowed = @window_ends.count(end => day < end) <= terms.claims
      is_forgiven = policy.protected and @level >= terms.min_level and is_allowed
    }

    @claimed += 1
    if not is_forgiven { @charged += 1 }
  }
}

fn Bonus.as_of_now(self) -> View {
  View {
    vehicle: @vehicle,
    policy_id: @used_by[@used_by.size - 1],
    since: @since,
    renewal: @renewal,
    open_claims: @open_claims,
    level: @level,
    has_lapsed: @has_lapsed,
    reasons: @reasons,
  }
}
