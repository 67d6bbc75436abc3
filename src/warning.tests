import ./district { SchoolDay }
import ./samples { add_bells, january, open_all, roster_of, roster_on, sample_district, task_of }

fn warnings_of(roster: Roster) -> List<Warning> { find(roster, roster.teacher_names()) }

test "only a regular lunch counts as having one" {
  var roster = roster_on([4], "class North 1")
  roster.add_one_time_task("Ann", january(4), task_of("lunch North L"))
  expect warnings_of(roster) == [:no_lunch("Ann")]
  expect find(roster, []).is_empty()

  roster.assign("Ann", Assignment { task: task_of("lunch North 11:00-11:30"), weekdays: [5] })
  expect warnings_of(roster).is_empty()
}

test "each rotation that nobody names is given once, with its first date in any building" {
  var district = sample_district()
  for (building, day, rotation) in [
    ("North", 8, "x"),
    ("North", 4, "a"),
    ("North", 7, "y"),
    ("South", 5, "x"),
    ("South", 6, "a"),
  ] {
    district.open(building, january(day), SchoolDay { schedule: "regular", rotation })
  }

  var roster = roster_of(district, "lunch North L")
  expect warnings_of(roster).is_empty()

  roster.assign("Bo", Assignment { task: task_of("class North 1"), rotations: ["a"] })
  expect find(roster, ["Ann"])
    == [:stray_rotation("x", january(5)), :stray_rotation("y", january(7))]
}

// North has a schedule named odd with these bells, and South has one with a period 1st.
fn bell_warnings(bells: Str, tasks: Str = "class North 1", used: Str = "odd") -> List<Warning> {
  var district = sample_district()
  add_bells(edit district, "North", "odd", "{bells} L=11:40-12:10")
  add_bells(edit district, "South", "odd", "1st=8:00-8:50")
  district.open("North", january(4), SchoolDay { schedule: used })
  warnings_of(roster_of(district, "{tasks}, lunch North L, class South 1st, class South 5"))
}

test "a schedule in use is warned of if it both lacks an assigned period and has a stray one" {
  expect bell_warnings("1st=8:00-8:50 2=8:55-9:45 Club=13:00-14:00")
    == [:stray_periods("North", "odd", ["1"], ["1st", "Club"])]
  expect bell_warnings("1st=8:00-8:50", used: "regular").is_empty()
  expect bell_warnings("1=8:00-8:50 Club=13:00-14:00").is_empty()
}

test "a period isn't stray if it's all-staff, assigned there or in another schedule there" {
  expect bell_warnings("Rally=8:00-8:50").is_empty()
  expect bell_warnings("Exam=8:00-8:50", "class North 1, duty North Exam").is_empty()
  expect bell_warnings("2=8:00-8:50").is_empty()
}

// North has a schedule named spare with these bells, and uses each of `used` on a day of its own.
fn spare_warnings(bells: Str, used: [Str]) -> List<Warning> {
  var district = sample_district()
  add_bells(edit district, "North", "half", "1=8:00-8:50 L=11:40-12:10")
  for building in ["North", "South"] { add_bells(edit district, building, "spare", bells) }
  for at, schedule in used {
    district.open("North", january(4 + at), SchoolDay { schedule })
  }

  find(roster_of(district, "lunch North L"), [])
}

test "an unused schedule is warned of once, if any in use there has none of its periods' names" {
  warned: List<Warning> = [:stray_schedule("North", "spare")]
  expect spare_warnings("6=13:10-14:00 7=14:05-15:00", ["regular", "late", "regular"]) == warned
  expect spare_warnings("Rally=13:10-14:00", ["regular"]) == warned
  expect spare_warnings("2=8:55-9:45", ["regular", "half"]) == warned

  expect spare_warnings("2=8:55-9:45", ["regular", "late"]).is_empty()
  expect spare_warnings("1=8:00-8:50 6=13:10-14:00", ["regular", "half"]).is_empty()
  expect spare_warnings("6=13:10-14:00", []).is_empty()
}

test "a schedule that only another building uses is unused, and one in use is never stray" {
  var district = sample_district()
  for building in ["North", "South"] {
    add_bells(edit district, building, "exam", "Exam=8:00-9:00")
  }

  open_all(edit district, [4], "regular")
  district.open("South", january(5), SchoolDay { schedule: "exam" })
  district.open("South", january(6), SchoolDay { schedule: "late" })
  expect warnings_of(roster_of(district, "lunch North L")) == [:stray_schedule("North", "exam")]
}

fn clashes(tasks: Str) -> List<Warning> { warnings_of(roster_on([4], "lunch North L, {tasks}")) }

test "a day with clashing or unreached work gets one warning" {
  expect clashes("class North 1, duty South 8:49-10:00") is [:double_booked("Ann", _, _, _)]
  expect clashes("class North 1, duty South 8:50-9:05") is [:unreached_work("Ann", _, _)]
  expect clashes("class North 1, class South 2, duty South 8:56-9:00") is [:unreached_work(_, _, _)]
  expect clashes("class North 1, cover South 1, duty South 8:50-9:05").size == 1
}

test "being late, missing lunch or planning, and overlaps in one building aren't warned of" {
  expect clashes("class North 1, duty South 8:50-9:06").is_empty()
  expect clashes("cover South L, planning North 1, class South 1").is_empty()
  expect clashes("class North 1, duty North 8:10-8:20").is_empty()
  expect clashes("class South 4, class North 11:35-13:00").is_empty()
}

test "a class that lunches leave nothing of isn't unreached" {
  expect clashes("class North 1, lunch North 8:00-8:20, lunch North 8:20-8:50").is_empty()
}
