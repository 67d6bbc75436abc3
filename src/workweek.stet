// Everything that falls short of the contract in one of a teacher's weeks.
import ./clock { minutes_per_day }
import ./contract { Contract }
import ./measured_day { MeasuredDay, planning_in, planning_minutes }
import ./shortfall { DayPlanning, Shortfall, in_lunch, in_planning, in_teaching_runs }
import ./time_at_work { is_at_work, minutes_at_work }
import ./workday { Workday }

// Takes one week's workdays in order, and lists their shortfalls by date and then by kind.
pub fn shortfalls_in(week: [MeasuredDay], contract: Contract) -> List<Shortfall> {
  require 1 <= week.size <= 7

  claim settles(result, week, contract)

  var shortfalls = planning_shortfalls(week, contract)
  for at, day in week {
    invariant every found in shortfalls { is_owed(found, week, contract) }
    invariant every owed: Shortfall {
      if is_planning(owed) and is_owed(owed, week, contract) { shortfalls.has(owed) }
    }

    invariant every done in week[..at] {
      every owed: Shortfall {
        if is_owed_for_day(owed, done, contract) { shortfalls.has(owed) }
      }
    }

    invariant shortfalls.sum(found => found.payable)
      == lost_planning(week, contract)
        + week[..at].sum(done => lost_lunch_and_runs(done.workday, contract))

    shortfalls.append(lunch_and_run_shortfalls(day, contract))
  }

  // The sort is stable, so a day's teaching runs stay in the order in which they happened.
  shortfalls.sort_by(found => (found.date, Int(found.kind)))
  shortfalls
}

// Whether the shortfalls are exactly those that are owed for a week, with no minute paid twice.
pub spec fn settles(shortfalls: [Shortfall], week: [MeasuredDay], contract: Contract) -> Bool {
  (every found in shortfalls { is_owed(found, week, contract) })
    and (every owed: Shortfall {
      if is_owed(owed, week, contract) { shortfalls.has(owed) }
    })
    and shortfalls.sum(found => found.payable)
      == lost_planning(week, contract) + week.sum(day => lost_lunch_and_runs(day.workday, contract))
}

// A settled week pays each day's minutes lost to covers under that day's claim.
pub proof fn settles_covers(
  shortfalls: [Shortfall],
  week: [MeasuredDay],
  contract: Contract,
  day: MeasuredDay,
) {
  require settles(shortfalls, week, contract) and week.has(day)

  claim day.lost_to_covers == 0
    or any found in shortfalls { found.pays_daily(day.workday.date, day.lost_to_covers) }

  planning = planning_in(day.workday, contract)
  owed = Shortfall {
    kind: :daily_planning,
    date: day.workday.date,
    limit: contract.daily_planning,
    actual: planning,
    payable: max(contract.daily_planning - planning, day.lost_to_covers),
    lost_to_covers: day.lost_to_covers,
  }

  prove if day.lost_to_covers > 0 { is_owed(owed, week, contract) }
}

pub spec fn is_owed(owed: Shortfall, week: [MeasuredDay], contract: Contract) -> Bool {
  if owed.kind != :weekly_planning { return week.any(day => is_owed_for_day(owed, day, contract)) }

  1 <= week.size <= 7
    and owed.date == week[week.size - 1].workday.date
    and owed.limit == contract.weekly_minimum(week.size)
    and owed.actual == week.sum(day => planning_in(day.workday, contract))
    and owed.actual < owed.limit
    and owed.payable == max(owed.limit - owed.actual - lost_by_day(week, contract), 0)
    and owed.lost_to_covers == 0
}

pub spec fn is_owed_for_day(owed: Shortfall, measured: MeasuredDay, contract: Contract) -> Bool {
  day = measured.workday
  match owed.kind {
    :daily_planning =>
      owed.is_for_day(day.date, planning_in(day, contract), measured.lost_to_covers, contract)
    :weekly_planning => false
    :lunch => is_lunch_due(day, contract)
      and owed.is_for_lunch(day.date, day.timeline.unbroken_lunch(), contract)
    :teaching_run => owed.run is some(run)
      and day.timeline.teaching_runs(contract.shortest_break else 0).has(run)
      and owed.is_for_run(day.date, run, contract)
  }
}

// The daily and the weekly minimum measure the same lost minutes, so this is the larger loss.
pub spec fn lost_planning(week: [MeasuredDay], contract: Contract) -> Int {
  if not 1 <= week.size <= 7 { return 0 }
  lost_by_week =
    contract.weekly_minimum(week.size) - week.sum(day => planning_in(day.workday, contract))
  max(lost_by_day(week, contract), lost_by_week)
}

pub spec fn lost_by_day(week: [MeasuredDay], contract: Contract) -> Int {
  week.sum(
    day => max(contract.daily_planning - planning_in(day.workday, contract), day.lost_to_covers)
  )
}

pub spec fn is_lunch_due(day: Workday, contract: Contract) -> Bool {
  range_list(0, minutes_per_day).count(minute => is_at_work(day, minute))
    >= contract.shortest_day_with_lunch
}

pub spec fn lost_lunch_and_runs(day: Workday, contract: Contract) -> Int {
  lunch = if is_lunch_due(day, contract) {
    contract.lunch - day.timeline.unbroken_lunch()
  } else {
    0
  }

  runs = day.timeline.teaching_runs(contract.shortest_break else 0)
  max(lunch, 0) + runs.sum(run => max(run.end - run.start - contract.longest_run, 0))
}

spec fn is_planning(shortfall: Shortfall) -> Bool {
  shortfall.kind is :daily_planning | :weekly_planning
}

fn planning_shortfalls(week: [MeasuredDay], contract: Contract) -> List<Shortfall> {
  require 1 <= week.size <= 7

  claim every found in result { is_owed(found, week, contract) }
  claim every owed: Shortfall {
    if is_planning(owed) and is_owed(owed, week, contract) { result.has(owed) }
  }

  claim result.sum(found => found.payable) == lost_planning(week, contract)

  planning = week.map(day => DayPlanning {
    date: day.workday.date,
    minutes: planning_minutes(day.workday, contract),
    lost_to_covers: day.lost_to_covers,
  })

  prove planning.sum(day => day.minutes) == week.sum(day => planning_in(day.workday, contract))
  prove planning.sum(day => max(contract.daily_planning - day.minutes, day.lost_to_covers))
    == lost_by_day(week, contract)

  in_planning(planning, contract)
}

fn lunch_and_run_shortfalls(day: MeasuredDay, contract: Contract) -> List<Shortfall> {
  claim every found in result { is_owed_for_day(found, day, contract) }
  claim every owed: Shortfall {
    if not is_planning(owed) and is_owed_for_day(owed, day, contract) { result.has(owed) }
  }

  claim result.sum(found => found.payable) == lost_lunch_and_runs(day.workday, contract)

  Workday { date, timeline, .. } = day.workday
  runs = in_teaching_runs(date, timeline, contract)
  lunch = in_lunch(date, timeline, minutes_at_work(day.workday), contract) else return runs
  [lunch] + runs
}
