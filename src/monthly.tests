// The month-by-month model, and the test that compares the library with it. Everything happens on
// the 15th, so it needs no calendar. daily.tests has a separate model, which tries the days.
import time { Date }
import ./claims { Claim, Fault, Outlook }
import ./history { History }
import ./insurers { Insurer }
import ./kinds { ClaimTerms, Term }
import ./ladder { Ladder, Rung }
import ./policies { Policy }
import ./protection { Protection }
import ./standings

type Few = Int where 0 <= it <= 3
type Car = golf | mini | polo
type Recovered = nothing | half | everything

// Where a booking's bonus comes from. A policy is named by how many have been booked since.
type Source = own | car(Car) | policy(booked_since: Few)

data Terms {
  top: Few,
  drop: Few,
  lapse: Few,
  min_level: Few,
  allowed: Few,
  window: Few,
  keeps_earning: Bool,
  theft: Term,
}

data Crash { month: u8, fault: Fault, recovered: Recovered, is_theft: Bool, is_pending: Bool }

data Booking {
  car: Car,
  wait: u8,
  years: Few,
  extra_months: Few,
  protected: Bool,
  from: Source,
  crashes: List<Crash>,
}

// A booking that has been given its place in time. Months count from January 2000.
data Cover { booking: Booking, start: Int, end: Int }

// The position of the cover that the one at `at` names. It's negative if there's no such cover.
fn Cover.named(self, at: Int) -> Int? {
  if @booking.from is :policy(booked_since) { at - 1 - booked_since } else { none }
}

fn Booking.from_car(self) -> Car? {
  if @from is :car(car) { car } else { none }
}

fn Terms.top_level(self) -> Int { @top + 3 }
fn Terms.lapse_months(self) -> Int { 1 + 6 * @lapse }
fn Terms.window_months(self) -> Int { 6 + 18 * @window }
fn Terms.after(self, level: Int, claims: Int) -> Int { max(0, level - @drop * min(claims, 3)) }

fn Cover.month_of(self, crash: Crash) -> Int { @start + Int(crash.month) % (@end - @start) }

// The model's entitlement.
data Bonus {
  car: Car,
  free_from: Int,
  last_cover: Int,
  level: Int = 0,
  claim_months: List<Int> = [],
}

fn Bonus.lapse_by(edit self, terms: Terms, month: Int) {
  if month - @free_from >= terms.lapse_months() { @level = 0 }
}

fn Bonus.live_through(edit self, terms: Terms, cover: Cover, outlook: Outlook) {
  @lapse_by(terms, cover.start)
  var claimed = 0, charged = 0, is_paused = false
  for month in cover.start..cover.end {
    for crash in cover.booking.crashes {
      if cover.month_of(crash) != month or crash.recovered == :everything { continue }
      if (crash.fault == :undecided or crash.is_pending) and outlook == :best { continue }

      term = if crash.is_theft { terms.theft } else { Term.by_fault }
      if term == :pauses { is_paused = true }
      is_blamed = term == :counts or (term == :by_fault and crash.fault != :not_at_fault)
      if not is_blamed { continue }

      @claim_months.push(month)
      in_window = @claim_months.count(past => month < past + terms.window_months())
      is_forgiven =
        cover.booking.protected and @level >= terms.min_level and in_window <= terms.allowed
      claimed += 1
      if not is_forgiven { charged += 1 }
    }

    ends_year = (month + 1 - cover.start) % 12 == 0
    if ends_year or month + 1 == cover.end {
      @level = terms.after(@level, charged)
      may_earn = claimed == 0 or (charged == 0 and terms.keeps_earning)
      if ends_year and may_earn and not is_paused { @level = min(@level + 1, terms.top_level()) }

      claimed = 0
      charged = 0
      is_paused = false
    }
  }

  @car = cover.booking.car
  @free_from = cover.end
}

// Returns each entitlement's car and level, or none if a transfer has nothing to take.
fn model(terms: Terms, covers: [Cover], month: Int, outlook: Outlook) -> List<(Text, Int)>? {
  var bonuses = List<Bonus>()
  for number, cover in covers {
    source = cover.booking.from_car() else cover.booking.car
    wanted = match cover.named(number) {
      some(named) => bonuses.filter(bonus => bonus.last_cover == named)
      none => bonuses.filter(bonus => bonus.car == source)
    }

    free = wanted.filter(bonus => bonus.free_from <= cover.start)
    if free.max_by(bonus => bonus.free_from) is some(newest) {
      at = bonuses.find(newest) else panic("it came from this list")
      bonuses[at].last_cover = number
      bonuses[at].live_through(terms, cover, outlook)
    } else {
      if cover.booking.from != :own { return none }
      var bonus = Bonus { car: source, free_from: cover.start, last_cover: number }
      bonus.live_through(terms, cover, outlook)
      bonuses.push(bonus)
    }
  }

  for edit bonus in bonuses { bonus.lapse_by(terms, month) }
  bonuses.map(bonus => ("{bonus.car}", bonus.level))
}

// Starts each booking after the one before it, and once its own car is free.
fn schedule(bookings: [Booking]) -> List<Cover> {
  var covers = List<Cover>()
  for booking in bookings {
    var start = (covers.last()?.start else 0) + 1
    for cover in covers {
      if cover.booking.car == booking.car { start = max(start, cover.end) }
    }

    start += Int(booking.wait) % 24
    end = start + max(1, 12 * booking.years + 3 * booking.extra_months)
    covers.push(Cover { booking, start, end })
  }

  covers
}

fn date_of(month: Int, day: Int = 15) -> Date {
  Date.of(2000 + month / 12, month % 12 + 1, day) else panic("a test's history is short")
}

fn insurer_of(terms: Terms) -> Insurer {
  rungs = List.filled_by(terms.top_level() + 1, level => Rung {
    discount: 0,
    step_back: [terms.after(level, 1), terms.after(level, 2), terms.after(level, 3)],
  })

  protection: Protection? = if terms.allowed == 0 {
    none
  } else {
    Protection {
      min_level: terms.min_level,
      claims: terms.allowed,
      window_months: terms.window_months(),
      keeps_earning: terms.keeps_earning,
    }
  }

  Insurer {
    name: "Model",
    ladder: Ladder.new(rungs),
    lapse_months: terms.lapse_months(),
    protection,
    claim_terms: ClaimTerms { theft: terms.theft },
  }
}

// The lists are made newest first, since their order mustn't matter.
fn history_of(covers: [Cover]) -> History {
  var entered = History { vehicles: ["golf", "mini", "polo"], policies: [] }
  for number, cover in reverse covers {
    entered.policies.push(Policy {
      id: "P{number}",
      vehicle: "{cover.booking.car}",
      first_day: date_of(cover.start),
      last_day: date_of(cover.end, 14),
      protected: cover.booking.protected,
      bonus_from: cover.booking.from_car().map(car => "{car}"),
      bonus_from_policy: cover.named(number).map(named => "P{named}"),
    })

    for crash in cover.booking.crashes {
      entered.claims.push(Claim {
        id: "C{entered.claims.size}",
        vehicle: "{cover.booking.car}",
        date: date_of(cover.month_of(crash)),
        fault: crash.fault,
        kind: if crash.is_theft { :theft } else { :accident },
        recovery_pending: crash.is_pending,
        cost: 100,
        recoveries: match crash.recovered {
          :nothing => []
          :half => [50]
          :everything => [50, 50]
        },
      })
    }
  }

  entered
}

test "the library agrees with the month-by-month model" (
  terms: Terms,
  bookings: List<Booking>,
  wait: Few,
) {
  insurer = insurer_of(terms)
  var covers = List<Cover>()
  for cover in schedule(bookings) {
    covers.push(cover)
    month = (covers.map(each => each.end).max() else 0) + wait
    best = model(terms, covers, month, :best) else {
      refused = history_of(covers)
      if cover.booking.from is :car(_) {
        expect standings.compare([insurer], refused, date_of(month)) fails :no_free_entitlement(
          _, _,
        )
      } else {
        expect standings.compare([insurer], refused, date_of(month)) fails :named_policy_unknown(
          _, _,
        )
          | :named_policy_not_ended(_, _)
          | :named_policy_continued(_, _, _)
      }

      _ = covers.pop()
      continue
    }

    found = standings.compare([insurer], history_of(covers), date_of(month))
    expect found.map(each => (each.vehicle, Int(each.standings[0].best.level))) == best
    expect model(terms, covers, month, :worst)
      == found.map(each => (each.vehicle, Int(each.standings[0].worst.level)))
  }
}
