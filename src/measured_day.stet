// The planning that a day has, and the planning that its one-time covers took.
import time { Date }
import ./clock { Minutes }
import ./contract { Contract }
import ./district { District }
import ./roster { Roster }
import ./workday { Workday, rebuild, workdays_among }

pub data MeasuredDay {
  workday: Workday,
  lost_to_covers: Minutes,  // It's 0 unless the contract always pays for covers.
}

// Whether `lost_to_covers` is what the day's covers took, under a contract that pays for them.
pub spec fn MeasuredDay.counts_its_covers(self, district: District, contract: Contract) -> Bool {
  if contract.cover_pay is :shortfall { return @lost_to_covers == 0 }
  if @workday.without_covers(district) returns spared {
    @lost_to_covers
      == max(planning_in(spared else @workday, contract) - planning_in(@workday, contract), 0)
  }
}

// Measures those of the dates that are the teacher's workdays.
pub fn measure_days(
  dates: [Date],
  roster: Roster,
  teacher: Str,
  contract: Contract,
) -> List<MeasuredDay> {
  claim if succeeds {
    workdays_among(dates, roster, teacher) returns rebuilt
      and identical(result.map(day => day.workday), rebuilt)
  }

  claim if succeeds {
    every day in result {
      dates.has(day.workday.date) and day.counts_its_covers(roster.district, contract)
    }
  }

  claim if succeeds {
    every date in dates {
      if rebuild(roster, teacher, date) returns some(workday) {
        any day in result { identical(day.workday, workday) }
      }
    }
  }

  workdays = workdays_among(dates, roster, teacher)
  var days = List<MeasuredDay>()
  for workday in take workdays {
    lost_to_covers = minutes_lost_to_covers(workday, roster.district, contract)
    days.push(MeasuredDay { workday, lost_to_covers })
  }

  days
}

fn minutes_lost_to_covers(day: Workday, district: District, contract: Contract) -> Minutes {
  if contract.cover_pay != :always { return 0 }
  spared = day.without_covers(district) else return 0
  max(planning_minutes(spared, contract) - planning_minutes(day, contract), 0)
}

pub spec fn planning_in(day: Workday, contract: Contract) -> Int {
  day.timeline.planning(contract.shortest_planning).sum(span => span.end - span.start)
}

pub fn planning_minutes(day: Workday, contract: Contract) -> Minutes {
  claim result == planning_in(day, contract)

  day.timeline.planning(contract.shortest_planning).sum(span => span.length())
}
