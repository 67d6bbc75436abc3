import ./district { SchoolDay }
import ./samples { add_bells, january, roster_of, sample_district, task_of }

// North's Tuesday starts late, and its Wednesday has only period 2. South only opens on Thursday.
fn sample_roster() -> Roster {
  var district = sample_district()
  add_bells(edit district, "North", "exam", "2=8:00-10:00")
  for (day, schedule, rotation) in [(4, "regular", "A"), (5, "late", "B"), (6, "exam", "A")] {
    district.open("North", january(day), SchoolDay { schedule, rotation })
  }

  district.open("South", january(7), SchoolDay { schedule: "regular" })
  roster_of(district, "class North 1")
}

fn Roster.times(self, teacher: Str, day: Int) -> Text {
  @commitments(teacher, january(day)).map(commitment => "{commitment.span}").join(" ")
}

test "a period moves with the bells, and a clock time stays" {
  var roster = sample_roster()
  roster.assign("Ann", Assignment { task: task_of("duty North 9:00-9:10") })
  expect roster.times("Ann", 4) == "08:00-08:50 09:00-09:10"
  expect roster.times("Ann", 5) == "09:00-09:10 09:20-09:50"
  expect roster.times("Ann", 6) == "09:00-09:10"
  expect roster.times("Ann", 7) == ""
}

test "a day that drops all of a teacher's periods is still a workday" {
  expect sample_roster().workplace("Ann", january(6)) == "North"
  expect sample_roster().workplace("Ann", january(7)) is none
}

fn days_worked(take assignment: Assignment) -> List<Int> {
  var roster = sample_roster()
  roster.assign("Bo", assignment)
  [4, 5, 6, 7].filter(day => roster.times("Bo", day) != "")
}

test "an assignment can be limited by weekday, rotation and dates" {
  task = task_of("class North 2")
  expect days_worked(Assignment { task }) == [4, 5, 6]
  expect days_worked(Assignment { task, weekdays: [2, 3] }) == [5, 6]
  expect days_worked(Assignment { task, rotations: ["A"] }) == [4, 6]
  expect days_worked(Assignment { task, weekdays: [2, 3], rotations: ["A"] }) == [6]
  expect days_worked(Assignment { task, first_day: january(5) }) == [5, 6]
  expect days_worked(Assignment { task, last_day: january(5) }) == [4, 5]
}

test "a one-time task falls on its own day only" {
  var roster = sample_roster()
  roster.add_one_time_task("Ann", january(5), task_of("cover North 2"))
  expect roster.times("Ann", 4) == "08:00-08:50"
  expect roster.times("Ann", 5) == "09:20-09:50 09:55-10:25"
}

test "a one-time class or lunch stops for lunch, or stops a class, as a regular one does" {
  var roster = sample_roster()
  roster.add_one_time_task("Ann", january(4), task_of("lunch North 8:10-8:40"))
  expect roster.times("Ann", 4) == "08:00-08:10 08:10-08:40 08:40-08:50"

  roster.assign("Ann", Assignment { task: task_of("lunch North 9:00-9:30") })
  roster.add_one_time_task("Ann", january(6), task_of("class North 2"))
  expect roster.times("Ann", 6) == "08:00-09:00 09:00-09:30 09:30-10:00"
}

test "an assignment that would silently never take place is refused" {
  task = task_of("class North 1")
  expect days_worked(Assignment { task: task_of("class West 1") }) fails :unknown_building("West")
  expect days_worked(Assignment { task: task_of("class North 9") }) fails :unknown_period(_, "9")
  expect days_worked(Assignment {
    task: task_of("planning North 7:00-8:00"),
  }) fails :planning_by_clock

  expect days_worked(Assignment { task, rotations: ["C"] }) fails :unknown_rotation(_, "C")
  expect days_worked(Assignment {
    task,
    first_day: january(5),
    last_day: january(4),
  }) fails :ends_before_start
}

test "a rotating assignment needs a rotation on each day within its dates" {
  var district = copy sample_roster().district
  district.open("North", january(8), SchoolDay { schedule: "late" })
  var roster = Roster(district)
  rotating = Assignment { task: task_of("class North 1"), rotations: ["A"] }
  expect roster.assign("Bo", rotating) fails :missing_rotation("North", _)
  roster.assign("Bo", Assignment { ..rotating, last_day: january(7) })
}

test "a one-time task that can't have happened is refused" {
  var roster = sample_roster()
  expect roster.add_one_time_task(
    "Anne",
    january(4),
    task_of("cover North 2"),
  ) fails :unknown_teacher(_)
  expect roster.add_one_time_task("Ann", january(4), task_of("cover South 2")) fails :closed(
    "South",
    _,
  )
  expect roster.add_one_time_task(
    "Ann",
    january(6),
    task_of("cover North 3"),
  ) fails :period_not_held(_, _)
  expect roster.add_one_time_task("Ann", january(7), task_of("cover South 2")) fails :not_a_workday(
    _, _,
  )
}

data Entry { span: Span, activity: Activity, is_one_time: Bool }

test "a day is the same whether its tasks are regular or one-time" (entries: List<Entry>) {
  var mixed = sample_roster(), regular = sample_roster()
  for Entry { span, activity, is_one_time } in entries.filter(
    entry => entry.activity != :planning
  ) {
    task = Task { building: "North", slot: :clock(span), activity }
    regular.assign("Ann", Assignment { task })
    if is_one_time {
      mixed.add_one_time_task("Ann", january(4), task)
    } else {
      mixed.assign("Ann", Assignment { task })
    }
  }

  expect mixed.times("Ann", 4) == regular.times("Ann", 4)
}
