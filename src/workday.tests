import ./district { SchoolDay }
import ./samples {
  day_of, january, late_bells, planning, roster_of, roster_on, sample_district, span_of, task_of,
  usual_day,
}

test "there's no day to rebuild when school is closed" {
  expect rebuild(roster_of(sample_district(), usual_day), "Ann", january(4)) is none
}

test "a class stops for a lunch that's inside its period" {
  day = day_of("class North 4, lunch North L", "4=11:00-12:30 L=11:30-12:00")
  expect day.timeline.unbroken_lunch() == 30
  expect day.timeline.teaching_runs(10).map(run => "{run}") == ["11:00-11:30", "12:00-12:30"]
  expect planning("lunch North L", "4=11:00-12:30 L=11:00-11:30") == "11:30-12:30"
}

test "a class stops for each of the lunches inside it" {
  bells = "4=11:00-12:00 L1=11:30-11:45 L2=11:45-12:00"
  expect day_of("class North 4, lunch North L1, lunch North L2", bells).timeline.unbroken_lunch()
    == 30
  expect day_of("class North 4, lunch North 11:10-11:30, lunch North 11:20-11:40", bells).timeline
      .unbroken_lunch()
    == 30
}

test "a class in place of lunch, or in another building, doesn't stop for it" {
  expect day_of("class North L, lunch North L").timeline.unbroken_lunch() == 0
  expect day_of("class North 4, lunch South L", "4=11:00-12:30").timeline.unbroken_lunch() == 0
}

test "a teacher with nothing before an evening duty spends the day where they're assigned" {
  tasks = each("class North 1, duty South 19:00-20:00", "duty South 19:00-20:00, class North 1")
  expect planning(tasks, "Exam=8:00-10:00") == "08:00-10:00"
  expect day_of(tasks, "Exam=8:00-10:00").trips.map(trip => trip.span) == [span_of("18:45-19:00")]
}

test "a duty is only after school once the last bell has rung in both buildings" {
  expect day_of("class North 1, duty South 13:00-13:30", "1=8:00-8:50").trips[0].span
    == span_of("8:50-9:05")
  expect day_of("class North 1, duty South 13:30-14:00", "1=8:00-8:50 2=13:00-13:31").trips[0].span
    == span_of("8:50-9:05")
}

test "an assignment adds its building to the school day if it begins before the last bell there" {
  expect day_of("class North 1, duty South 13:04-13:30", late_bells).hours == span_of("8:00-13:05")
  expect day_of("class North 1, duty South 7:00-7:30", late_bells).hours == span_of("8:00-13:05")
  expect day_of("class North 1, duty South 13:05-13:30", late_bells).hours == span_of("9:20-12:45")
  expect day_of("class South 1, class North 1", "Exam=7:00-14:00").hours == span_of("8:00-13:05")
}

// Rebuilds Ann's day on regular bells with these one-time tasks, and then without its covers.
fn day_without_covers(tasks: Str, one_time: [Str]) -> Workday? {
  var roster = roster_on([4], tasks)
  for task in one_time { roster.add_one_time_task("Ann", january(4), task_of(task)) }
  day = rebuild(roster, "Ann", january(4)) else panic("it's a workday")
  day.without_covers(roster.district)
}

test "neither a duty nor an assigned cover is a one-time cover" {
  expect day_without_covers("cover North 1", ["duty North 2", "class North 3"]) is none
}

test "a day without its covers loses their trips too, and keeps all its other work" {
  one_time: [Str] = ["cover South 2", "duty North 9:50-10:00", "cover North 4"]
  day = day_without_covers("class North 1, lunch North L, cover North 5", one_time)
    else panic("it has covers")
  expect day.events() == "regular bells; duty 09:50-10:00"
  expect day.timeline.planning(20) == ["8:55-9:45", "10:00-10:40", "10:45-11:35"].map(span_of)
}

test "only the part of a period that's after the teacher's own first bell counts" {
  var district = sample_district()
  district.open("North", january(4), SchoolDay { schedule: "late" })
  district.open("South", january(4), SchoolDay { schedule: "regular" })
  var roster = roster_of(district, "class North 3, class North 4, lunch North L, class North 5")
  for task in ["cover South 1", "duty South 9:40-10:15"] {
    roster.add_one_time_task("Ann", january(4), task_of(task))
  }

  day = rebuild(roster, "Ann", january(4)) else panic("it's a workday")
  expect day.timeline.planning(20) == [span_of("9:20-9:40")]
  expect day.timeline.planning(21).is_empty()
}
