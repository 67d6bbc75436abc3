// The library's main call: everything that a teacher can grieve, with its pay and its deadline.
import time { Date }
import ./calendar { Calendar, Deadline }
import ./contract { Contract, HourlyRate, PayTooLarge, pay_for }
import ./measured_day { MeasuredDay, measure_days, planning_in }
import ./money { Money, checked_total }
import ./roster { Roster }
import ./shortfall { Kind, Shortfall }
import ./workday { rebuild }
import ./workweek { settles, settles_covers, shortfalls_in }

pub data Grievance {
  teacher: Text,
  shortfall: Shortfall,
  pay: Money,
  deadline: Deadline,
  circumstances: Text,  // What a representative would write on the form.
}

// Lists the teacher's grievances over the whole calendar, by date. A week runs from Monday to
// Sunday.
pub fn find(roster: Roster, teacher: Str, contract: Contract) -> List<Grievance> {
  // Each grievance is paid at its own kind's rate, and its deadline is counted from its own date.
  claim if succeeds {
    every found in result {
      found.teacher == teacher
        and found.is_paid_in_full(contract)
        and found.has_own_deadline(roster.district.calendar, contract)
    }
  }

  // The grievances dated in each week are exactly those that its workdays earn.
  claim if succeeds {
    every monday: Date {
      if measure_days(dates_in_week(roster, monday), roster, teacher, contract) returns week {
        settles(shortfalls_of_week(result, monday), week, contract)
      }
    }
  }

  // No week is skipped because it couldn't be measured.
  claim if succeeds {
    every date in roster.district.calendar.days {
      measure_days(dates_in_week(roster, date.monday()), roster, teacher, contract) returns _
    }
  }

  // Unless the contract always pays for covers, a day is paid just what it falls short by.
  claim if succeeds and contract.cover_pay != :always {
    every found in result {
      found.shortfall.lost_to_covers == 0
        and if found.shortfall.kind is :daily_planning {
          0 < found.shortfall.payable == contract.daily_planning - found.shortfall.actual
        }
    }
  }

  calendar = roster.district.calendar
  var grievances = List<Grievance>()
  weeks = calendar.days.group_by(date => date.monday())
  for monday, dates in weeks {
    invariant every other: Date {
      if _rest.has(other) {
        shortfalls_of_week(grievances, other).is_empty()
      } else {
        if measure_days(dates_in_week(roster, other), roster, teacher, contract) returns week {
          settles(shortfalls_of_week(grievances, other), week, contract)
        }
      }
    }

    invariant every other: Date {
      if weeks.has(other) and not _rest.has(other) {
        measure_days(dates_in_week(roster, other), roster, teacher, contract) returns _
      }
    }

    week = measure_days(dates, roster, teacher, contract)
    if week.is_empty() { continue }

    // Without these steps, the proof takes a long search.
    prove every date in dates { date.monday() == monday }
    prove every day in week { day.workday.date.monday() == monday }

    added = grievances_in(week, teacher, calendar, contract)
    proof adds_to_one_week(grievances, added, monday)
    grievances.append(added)
  }

  grievances
}

// Every minute of planning that a teacher's one-time covers cost is paid under that day's claim.
pub proof fn pays_for_each_minute_that_covers_cost(
  roster: Roster,
  teacher: Str,
  contract: Contract,
  date: Date,
) {
  require contract.cover_pay is :always and roster.district.calendar.days.has(date)

  claim if find(roster, teacher, contract) returns grievances
      and rebuild(roster, teacher, date) returns some(day)
      and day.without_covers(roster.district) returns some(spared) {
    cost = planning_in(spared, contract) - planning_in(day, contract)
    cost <= 0 or any found in grievances { found.shortfall.pays_daily(date, cost) }
  }

  dates = dates_in_week(roster, date.monday())
  if find(roster, teacher, contract) returns grievances
      and rebuild(roster, teacher, date) returns some(day) {
    prove dates.has(date)
    prove measure_days(dates, roster, teacher, contract) returns _
    if measure_days(dates, roster, teacher, contract) returns week {
      if week.first_where(measured => identical(measured.workday, day)) is some(measured) {
        settles_covers(shortfalls_of_week(grievances, date.monday()), week, contract, measured)
        prove measured.lost_to_covers == 0
          or any found in grievances { found.shortfall.pays_daily(date, measured.lost_to_covers) }
      }
    }
  }
}

fn grievances_in(
  week: [MeasuredDay],
  teacher: Str,
  calendar: Calendar,
  contract: Contract,
) -> List<Grievance> {
  require 1 <= week.size <= 7

  claim if succeeds {
    settles(result.map(found => found.shortfall), week, contract)
  }

  claim if succeeds {
    every found in result {
      found.teacher == teacher
        and found.is_paid_in_full(contract)
        and found.has_own_deadline(calendar, contract)
        and week.any(day => day.workday.date == found.shortfall.date)
    }
  }

  shortfalls_in(week, contract).map(found => Grievance {
    teacher,
    shortfall: found,
    pay: pay_for(found.payable, rate_for(found.kind, contract)),
    deadline: calendar.deadline(found.date, contract.filing_window),
    circumstances: circumstances(found, week),
  })
}

proof fn adds_to_one_week(earlier: [Grievance], added: [Grievance], monday: Date) {
  require every found in added { found.shortfall.date.monday() == monday }

  claim identical(
    shortfalls_of_week(earlier + added, monday),
    shortfalls_of_week(earlier, monday) + added.map(found => found.shortfall),
  )

  claim every other: Date {
    other == monday
      or identical(shortfalls_of_week(earlier + added, other), shortfalls_of_week(earlier, other))
  }
}

pub spec fn dates_in_week(roster: Roster, monday: Date) -> [Date] {
  roster.district.calendar.days.filter(date => date.monday() == monday)
}

pub spec fn shortfalls_of_week(grievances: [Grievance], monday: Date) -> [Shortfall] {
  grievances.map(found => found.shortfall).filter(found => found.date.monday() == monday)
}

// Whether the pay is the contract's rate for the payable minutes, to the nearest cent.
pub spec fn Grievance.is_paid_in_full(self, contract: Contract) -> Bool {
  var rate = contract.hourly_rate
  if @shortfall.kind is :lunch and contract.lunch_hourly_rate is some(own) { rate = own }
  if @shortfall.kind is :teaching_run and contract.run_hourly_rate is some(own) { rate = own }
  -30 < @pay.units * 60 - rate.units * @shortfall.payable <= 30
}

pub spec fn Grievance.has_own_deadline(self, calendar: Calendar, contract: Contract) -> Bool {
  calendar.days.has(@shortfall.date)
    and @deadline == calendar.deadline(@shortfall.date, contract.filing_window)
}

pub fn total_pay(grievances: [Grievance]) -> Money {
  claim if succeeds { result.units == grievances.sum(found => found.pay.units) }

  checked_total(grievances.map(found => found.pay)) else fail PayTooLarge {}
}

fn rate_for(kind: Kind, contract: Contract) -> HourlyRate {
  match kind {
    :daily_planning | :weekly_planning => contract.hourly_rate
    :lunch => contract.lunch_hourly_rate else contract.hourly_rate
    :teaching_run => contract.run_hourly_rate else contract.hourly_rate
  }
}

fn circumstances(found: Shortfall, week: [MeasuredDay]) -> Text {
  day = week.first_where(day => day.workday.date == found.date)?.workday
    else panic("a shortfall is on a workday")
  match found.kind {
    :daily_planning => {
      lost = found.lost_to_covers
      day.events() + if lost > 0 { "; {lost} min lost to covers" } else { "" }
    }
    :weekly_planning => {
      paid_daily = found.limit - found.actual - found.payable
      "{week.size}-day week" + if paid_daily > 0 { "; {paid_daily} min paid daily" } else { "" }
    }
    :lunch => {
      has_lunch = day.commitments.any(commitment => commitment.task.activity is :lunch)
      if has_lunch { day.events() } else { "no lunch scheduled; {day.events()}" }
    }
    :teaching_run => {
      run = found.run else panic("a claim for a teaching run says which")
      "{run}; {day.events()}"
    }
  }
}
