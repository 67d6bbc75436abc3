// The library's main call: everything that a teacher can grieve, with its pay and its deadline.
import ./calendar { Deadline }
import ./contract { Contract, HourlyRate, Money, PayTooLarge, pay_for }
import ./roster { Roster }
import ./shortfall { Shortfall, Term }
import ./workday { Workday, rebuild }
import ./workweek { shortfalls_in }

pub data Grievance {
  teacher: Text,
  shortfall: Shortfall,
  pay: Money,
  deadline: Deadline,
  circumstances: Text,  // What a representative would write on the form.
}

// Lists the teacher's grievances over the whole calendar, by date. A week runs from Monday to
// Sunday.
pub fn find(roster: Roster, teacher: Str, contract: Contract) -> List<Grievance> {
  // Each grievance is paid at its own kind's rate, and its deadline is counted from its own date.
  claim if succeeds {
    every found in result { found.teacher == teacher and found.is_paid_in_full(contract) }
  }

  claim if succeeds {
    every found in result {
      roster.district.calendar.days.has(found.shortfall.date)
        and found.deadline
          == roster.district.calendar.deadline(found.shortfall.date, contract.filing_window)
    }
  }

  calendar = roster.district.calendar
  var grievances = List<Grievance>()
  for dates in calendar.days.chunks_by(date => date.monday()) {
    week = dates.filter_map(date => rebuild(roster, teacher, date))
    if week.is_empty() { continue }

    for found in shortfalls_in(week, contract) {
      grievances.push(Grievance {
        teacher,
        shortfall: found,
        pay: pay_for(found.payable, rate_for(found.term, contract)),
        deadline: calendar.deadline(found.date, contract.filing_window),
        circumstances: circumstances(found, week),
      })
    }
  }

  grievances
}

// Whether the pay is the contract's rate for the payable minutes, to the nearest cent.
pub spec fn Grievance.is_paid_in_full(self, contract: Contract) -> Bool {
  var rate = contract.hourly_rate
  if @shortfall.term is :lunch and contract.lunch_hourly_rate is some(own) { rate = own }
  if @shortfall.term is :teaching_run(_) and contract.run_hourly_rate is some(own) { rate = own }
  -30 < @pay.units * 60 - rate.units * @shortfall.payable <= 30
}

pub fn total_pay(grievances: [Grievance]) -> Money {
  claim if succeeds { result.units == grievances.sum(found => found.pay.units) }

  var total: Money = 0
  for grievance in grievances {
    total = total.checked_add(grievance.pay) else fail PayTooLarge {}
  }

  total
}

fn rate_for(term: Term, contract: Contract) -> HourlyRate {
  match term {
    :daily_planning | :weekly_planning => contract.hourly_rate
    :lunch => contract.lunch_hourly_rate else contract.hourly_rate
    :teaching_run(_) => contract.run_hourly_rate else contract.hourly_rate
  }
}

fn circumstances(found: Shortfall, week: [Workday]) -> Text {
  day = week.first_where(day => day.date == found.date) else panic("a shortfall is on a workday")
  match found.term {
    :daily_planning => day.events()
    :weekly_planning => {
      paid_daily = found.limit - found.actual - found.payable
      "{week.size}-day week" + if paid_daily > 0 { "; {paid_daily} min paid daily" } else { "" }
    }
    :lunch => {
      has_lunch = day.commitments.any(commitment => commitment.task.activity is :lunch)
      if has_lunch { day.events() } else { "no lunch scheduled; {day.events()}" }
    }
    :teaching_run(run) => "{run}; {day.events()}"
  }
}
