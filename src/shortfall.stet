// Measures rebuilt days against the contract.
import time { Date }
import ./clock { Minutes, Span }
import ./contract { Contract, WeekMinutes }
import ./timeline { Timeline }

// The kinds of claim, in the order in which one day's are listed.
pub table Kind    | title: Str        | is_planning: Bool {
  daily_planning  | "daily planning"  | true
  lunch           | "lunch"           | false
  teaching_run    | "teaching run"    | false
  weekly_planning | "weekly planning" | true
}

// `limit` is what the contract promises or allows, and `actual` is what happened. `payable` is the
// gap between them, less what daily claims already pay for if this is a weekly one. A daily one
// pays `lost_to_covers` instead, if that's more.
pub data Shortfall {
  kind: Kind,
  date: Date,
  limit: WeekMinutes,
  actual: WeekMinutes,
  payable: WeekMinutes,
  lost_to_covers: Minutes = 0,
  run: Span? = none,  // Which teaching run it's for, since a day can have several.
} where (run is not none) == (kind is :teaching_run)

pub spec fn Shortfall.is_for_day(
  self,
  date: Date,
  planning: Int,
  lost_to_covers: Int,
  contract: Contract,
) -> Bool {
  @kind is :daily_planning
    and @date == date
    and @limit == contract.daily_planning
    and @actual == planning
    and @lost_to_covers == lost_to_covers
    and 0 < @payable == max(@limit - @actual, lost_to_covers)
}

// Whether it's that day's planning claim, and pays at least so many minutes.
pub spec fn Shortfall.pays_daily(self, date: Date, minutes: Int) -> Bool {
  @kind is :daily_planning and @date == date and @payable >= minutes
}

pub spec fn Shortfall.is_for_lunch(self, date: Date, unbroken: Int, contract: Contract) -> Bool {
  @kind is :lunch
    and @date == date
    and @limit == contract.lunch
    and @actual == unbroken
    and @lost_to_covers == 0
    and 0 < @payable == @limit - @actual
}

pub spec fn Shortfall.is_for_run(self, date: Date, run: Span, contract: Contract) -> Bool {
  @kind is :teaching_run
    and @run == run
    and @date == date
    and @limit == contract.longest_run
    and @actual == run.end - run.start
    and @lost_to_covers == 0
    and 0 < @payable == @actual - @limit
}

pub data DayPlanning { date: Date, minutes: Minutes, lost_to_covers: Minutes = 0 }

// Takes one week's workdays in order. A weekly shortfall is dated on the last of them.
pub fn in_planning(week: [DayPlanning], contract: Contract) -> List<Shortfall> {
  require 1 <= week.size <= 7

  spec lost_by_day = week.sum(day => max(contract.daily_planning - day.minutes, day.lost_to_covers))
  spec lost_by_week = contract.weekly_minimum(week.size) - week.sum(day => day.minutes)

  // The two measures count the same lost minutes, so the week pays the larger and never their sum.
  claim result.sum(shortfall => shortfall.payable) == max(lost_by_day, lost_by_week)
  claim result.sum(shortfall => if shortfall.kind is :daily_planning {
    shortfall.payable
  } else {
    0
  }) == lost_by_day

  // Each day that's short, or that lost any to covers, has a claim on its own date, for its own
  // minutes.
  claim every day in week {
    if day.minutes < contract.daily_planning or day.lost_to_covers > 0 {
      any found in result {
        found.is_for_day(day.date, day.minutes, day.lost_to_covers, contract)
      }
    }
  }

  // A short week has one claim, on its last workday, and there are no others.
  claim result.count(found => found.kind is :weekly_planning)
    == if lost_by_week > 0 { 1 } else { 0 }
  claim if lost_by_week > 0 { result.any(found => found.kind is :weekly_planning) }
  claim every found in result {
    if found.kind is :weekly_planning {
      found.date == week[week.size - 1].date
        and found.limit == contract.weekly_minimum(week.size)
        and found.limit - found.actual == lost_by_week
        and found.payable == max(lost_by_week - lost_by_day, 0)
        and found.lost_to_covers == 0
    } else {
      any day in week {
        found.is_for_day(day.date, day.minutes, day.lost_to_covers, contract)
      }
    }
  }

  var shortfalls = List<Shortfall>()
  for at, day in week {
    invariant shortfalls.sum(daily => daily.payable)
      == week[..at].sum(done => max(contract.daily_planning - done.minutes, done.lost_to_covers))

    // Without this, the proof that there's one weekly claim takes a long search.
    invariant shortfalls.count(found => found.kind is :weekly_planning) == 0

    payable = max(contract.daily_shortfall(day.minutes), day.lost_to_covers)
    if payable == 0 { continue }
    shortfalls.push(Shortfall {
      kind: :daily_planning,
      date: day.date,
      limit: contract.daily_planning,
      actual: day.minutes,
      payable,
      lost_to_covers: day.lost_to_covers,
    })
  }

  planning = week.map(day => day.minutes)
  limit = contract.weekly_minimum(week.size)
  if planning.sum() < limit {
    paid_daily = shortfalls.sum(daily => daily.payable)
    shortfalls.push(Shortfall {
      kind: :weekly_planning,
      date: week[week.size - 1].date,
      limit,
      actual: planning.sum(),
      payable: contract.weekly_payable(planning, paid_daily),
    })
  }

  shortfalls
}

pub fn in_lunch(
  date: Date,
  timeline: Timeline,
  minutes_at_work: Int,
  contract: Contract,
) -> Shortfall? {
  spec is_due = minutes_at_work >= contract.shortest_day_with_lunch

  claim (result is not none) == (is_due and timeline.unbroken_lunch() < contract.lunch)
  claim if result is some(shortfall) {
    shortfall.is_for_lunch(date, timeline.unbroken_lunch(), contract)
  }

  if minutes_at_work < contract.shortest_day_with_lunch { return none }
  actual = timeline.unbroken_lunch()
  if actual >= contract.lunch { return none }
  Shortfall { kind: :lunch, date, limit: contract.lunch, actual, payable: contract.lunch - actual }
}

pub fn in_teaching_runs(date: Date, timeline: Timeline, contract: Contract) -> List<Shortfall> {
  spec runs = timeline.teaching_runs(contract.shortest_break else 0)

  claim result.sum(shortfall => shortfall.payable)
    == runs.sum(run => max(run.end - run.start - contract.longest_run, 0))

  // Each overlong run has its own claim, on that date, and there are no others.
  claim every run in runs {
    if run.end - run.start > contract.longest_run {
      any found in result { found.is_for_run(date, run, contract) }
    }
  }

  claim every found in result {
    any run in runs { found.is_for_run(date, run, contract) }
  }

  limit = contract.longest_run
  var shortfalls = List<Shortfall>()
  for at, run in timeline.teaching_runs(contract.shortest_break else 0) {
    invariant shortfalls.sum(found => found.payable)
      == runs[..at].sum(done => max(done.end - done.start - limit, 0))

    actual = run.length()
    if actual <= limit { continue }
    shortfalls.push(Shortfall {
      kind: :teaching_run,
      date,
      limit,
      actual,
      payable: actual - limit,
      run,
    })
  }

  shortfalls
}
