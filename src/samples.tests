// Values that several modules' tests share.
import time { Date }
import ./clock { Span, parse_time }
import ./contract { Contract }
import ./district { District, Period, SchoolDay }
import ./roster { Activity, Assignment, Roster, Slot, Task }
import ./workday { Workday, rebuild }

// The Mondays of January 2027 are the 4th, 11th, 18th and 25th.
pub fn january(day: Int) -> Date { Date.of(2027, 1, day) else panic("January has that day") }

// It pays a dollar a minute.
pub fn sample_contract() -> Contract {
  Contract {
    daily_planning: 40,
    weekly_planning: 250,
    shortest_planning: 20,
    lunch: 30,
    longest_run: 170,
    shortest_break: 10,
    hourly_rate: 60,
    filing_window: :school_days(2),
  }
}

// Reads a span such as 8:00-8:50.
pub fn span_of(text: Str) -> Span {
  times = text.split('-').map(time => parse_time(time) else panic("that's a time"))
  Span { start: times[0], end: times[1] }
}

// Adds periods that are written as in "1=8:00-8:50 2=8:55-9:45". All staff attend one named Rally.
pub fn add_bells(edit district: District, building: Str, schedule: Str, periods: Str) {
  for period in periods.words() {
    (name, some(times)) = period.cut('=') else panic("a period has times")
    district.add_period(building, schedule, Period {
      name,
      span: span_of(times),
      is_all_staff: name == "Rally",
    })
  }
}

pub const regular_bells =
  "1=8:00-8:50 2=8:55-9:45 3=9:50-10:40 4=10:45-11:35 L=11:40-12:10 5=12:15-13:05"

pub const late_bells =
  "1=9:20-9:50 2=9:55-10:25 3=10:30-11:00 4=11:05-11:35 L=11:40-12:10 5=12:15-12:45"

// North and South have the same two schedules, and are 15 minutes apart. Neither is open yet.
pub fn sample_district() -> District {
  var district = District()
  for building in ["North", "South"] {
    add_bells(edit district, building, "regular", regular_bells)
    add_bells(edit district, building, "late", late_bells)
  }

  district.add_route("North", "South", 15)
  district
}

pub fn open_all(edit district: District, days: [Int], schedule: Str) {
  for building in district.buildings.keys() {
    for day in days {
      district.open(building, january(day), SchoolDay { schedule })
    }
  }
}

// Reads a task such as "class North 1" or "duty South 9:00-9:10".
pub fn task_of(text: Str) -> Task {
  [activity, building, when] = text.words().list() else panic("a task has three words")
  slot: Slot = if when.has(':') { :clock(span_of(when)) } else { :period(when) }
  Task { building, slot, activity: Activity.from_name(activity) else panic("that's an activity") }
}

// Makes a roster in which Ann has these tasks, separated by commas, every day.
pub fn roster_of(take district: District, tasks: Str) -> Roster {
  var roster = Roster(district)
  for task in tasks.split(',') { roster.assign("Ann", Assignment { task: task_of(task) }) }
  roster
}

// Makes Ann's roster in the sample district, which is open on these days of January.
pub fn roster_on(regular: [Int], tasks: Str = usual_day, late: [Int] = []) -> Roster {
  var district = sample_district()
  open_all(edit district, regular, "regular")
  open_all(edit district, late, "late")
  roster_of(district, tasks)
}

// On regular bells this is exactly what the sample contract promises: 50 minutes of planning a day.
pub const usual_day = "class North 1, class North 2, class North 4, lunch North L, class North 5"

// Rebuilds Ann's day with these bells at North, and regular ones at South.
pub fn day_of(tasks: Str, bells: Str = regular_bells) -> Workday {
  var district = sample_district()
  add_bells(edit district, "North", "today", bells)
  district.open("North", january(4), SchoolDay { schedule: "today" })
  district.open("South", january(4), SchoolDay { schedule: "regular" })
  rebuild(roster_of(district, tasks), "Ann", january(4)) else panic("it's a workday")
}

// Lists that day's planning, where a stretch needs 20 minutes to count.
pub fn planning(tasks: Str, bells: Str = regular_bells) -> Text {
  day_of(tasks, bells).timeline.planning(20).map(span => "{span}").join(" ")
}
