// An insurer's ladder: the discount at each level, and how far claims set a driver back.
import json { Json }

// A place on a ladder. Everyone starts at 0, and climbs one level for each claim-free year.
pub type Level = Int where it >= 0

pub type Percent = Decimal(2) where 0 <= it <= 100

// Where a year's claims leave a driver: the level after one claim, after two, and so on. The last
// entry also stands for any more claims than that.
pub type StepBacks = List<Level> where it.size > 0, "needs at least the level after one claim"

pub data Rung is Json { discount: Percent, step_back: StepBacks }

// A ladder's rungs, from level 0 upward.
pub type Rungs = List<Rung> where it.size > 0, "needs at least level 0"

// Each of these is almost surely a typing slip, and would make a "worst" outcome untrue.
pub type Problem =
  | claim_raises_level(level: Int)
  | more_claims_cost_less(level: Int)
  | falls_below_lower_level(level: Int)
  | discount_shrinks(level: Int)

Problem is Shown {
  fn text(self) -> Text {
    match self {
      :claim_raises_level(level) => "level {level} steps back to a higher level"
      :more_claims_cost_less(level) => "level {level} steps back less far for more claims"
      :falls_below_lower_level(level) =>
        "level {level} steps back lower than the level below it does"
      :discount_shrinks(level) => "level {level} has a smaller discount than the level below it"
    }
  }
}

pub type Ladder { pub readonly rungs: Rungs }
  // A claim never raises a level, another never helps, and nor does starting lower.
  claim every level, rung in @rungs { rung.step_back[0] <= level and is_falling(rung) }
  claim every level in 1..@rungs.size { is_no_lower(@rungs[level], @rungs[level - 1]) }

  // A higher level never has a smaller discount.
  claim every high, rung in @rungs {
    every low in 0..high { @rungs[low].discount <= rung.discount }
  }

// What a rung's row of the table says for this many claims.
pub spec fn landing(rung: Rung, claims: Int) -> Int {
  rung.step_back[max(1, min(claims, rung.step_back.size)) - 1]
}

spec fn is_falling(rung: Rung) -> Bool {
  every at in 1..rung.step_back.size { rung.step_back[at] <= rung.step_back[at - 1] }
}

spec fn is_no_lower(rung: Rung, below: Rung) -> Bool {
  every claims in 1..=max(rung.step_back.size, below.step_back.size) {
    landing(rung, claims) >= landing(below, claims)
  }
}

spec fn is_fair_at(rungs: [Rung], level: Int) -> Bool {
  rung = rungs.get(level) else return true
  rung.step_back[0] <= level
    and is_falling(rung)
    and (level == 0
      or (is_no_lower(rung, rungs[level - 1]) and rungs[level - 1].discount <= rung.discount))
}

pub fn Ladder.new(take rungs: Rungs) -> Ladder fails Problem {
  // Every fair table is accepted, just as it was given.
  claim succeeds == every level in 0..(old rungs).size { is_fair_at(old rungs, level) }
  claim if succeeds { result.rungs == old rungs }

  for level, rung in rungs {
    if rung.step_back[0] > level { fail Problem.claim_raises_level(level) }
    if not rung.falls_with_each_claim() { fail Problem.more_claims_cost_less(level) }
    if level == 0 { continue }

    below = rungs[level - 1]
    if not rung.lands_no_lower_than(below) { fail Problem.falls_below_lower_level(level) }
    if rung.discount < below.discount { fail Problem.discount_shrinks(level) }
  }

  Ladder { rungs }
}

pub fn Ladder.top(self) -> Level { @rungs.size - 1 }

pub fn Ladder.discount(self, level: Level) -> Percent {
  require level <= @top()

  @rungs[level].discount
}

// The level after a full year with no claims.
pub fn Ladder.climb(self, level: Level) -> Level {
  if level < @top() { level + 1 } else { @top() }
}

// The level after a year with this many claims held against the driver.
pub fn Ladder.step_back(self, level: Level, claims: Int) -> Level {
  require level <= @top(), claims >= 1

  claim result == landing(@rungs[level], claims)
  claim result <= level

  @rungs[level].after(claims)
}

fn Rung.after(self, claims: Int) -> Level {
  require claims >= 1

  @step_back[min(claims, @step_back.size) - 1]
}

fn Rung.falls_with_each_claim(self) -> Bool {
  claim result == is_falling(self)

  for at in 1..@step_back.size {
    if @step_back[at] > @step_back[at - 1] { return false }
  }

  true
}

fn Rung.lands_no_lower_than(self, below: Rung) -> Bool {
  claim result == is_no_lower(self, below)

  for claims in 1..=max(@step_back.size, below.step_back.size) {
    if @after(claims) < below.after(claims) { return false }
  }

  true
}

// A driver who starts no lower, and claims no more often, lands no lower.
pub proof fn table_is_fair(ladder: Ladder, high: Int, low: Int, fewer: Int, more: Int) {
  require 0 <= low <= high < ladder.rungs.size, 1 <= fewer <= more

  claim landing(ladder.rungs[low], more) <= landing(ladder.rungs[high], fewer) <= high

  column_rises(ladder, high, low, more)
}

proof fn column_rises(ladder: Ladder, high: Int, low: Int, claims: Int) {
  require 0 <= low <= high < ladder.rungs.size, claims >= 1

  claim landing(ladder.rungs[low], claims) <= landing(ladder.rungs[high], claims)

  if low < high {
    column_rises(ladder, high - 1, low, claims)
    spec rung = ladder.rungs[high]
    spec below = ladder.rungs[high - 1]
    spec column = min(claims, max(rung.step_back.size, below.step_back.size))
    prove landing(rung, column) >= landing(below, column)
  }
}
