import ./samples { day_of, late_bells, planning, span_of }

const all_but_2 = "class North 1, class North 3, class North 4, lunch North L, class North 5"

test "a free period is planning, without the passing time around it" {
  expect planning(all_but_2) == "08:55-09:45"
  expect planning(all_but_2, late_bells) == "09:55-10:25"
}

test "passing time splits free periods, and periods that touch are one stretch" {
  expect planning("class North 1", "1=8:00-8:50 2=8:55-9:10 3=9:11-9:26") == ""
  expect planning("class North 1", "1=8:00-8:50 2=8:55-9:10 3=9:10-9:25") == "08:55-09:25"
}

test "covering and duties eat into planning" {
  expect planning("{all_but_2}, cover North 2") == ""
  expect planning("{all_but_2}, planning North 2, duty North 9:10-9:20") == "09:20-09:45"
}

test "an assembly isn't planning, though nobody is assigned to it" {
  expect planning("class North 1", "1=8:00-8:50 Rally=8:55-9:45 2=9:30-10:15") == "09:45-10:15"
}

test "travel isn't planning, and afterward the other building's bells count" {
  tasks = "class North 1, class South 4, lunch South L, class South 5"
  expect planning(tasks) == "09:05-09:45 09:50-10:40"
  expect planning(tasks, "1=8:00-8:50 2=8:55-10:00 Rally=10:00-11:00") == "09:05-09:45 09:50-10:40"
  expect planning(tasks, late_bells) == "10:05-10:40"
}

test "planning that was assigned in another building doesn't make passing time free" {
  tasks =
    "planning North 1, cover South 1, class South 3, class South 4, lunch South L, class South 5"
  expect planning(tasks, "1=8:30-9:50") == "08:55-09:45"
}

test "travel and duties cut lunch" {
  expect day_of(all_but_2).timeline.unbroken_lunch() == 30
  expect day_of("class North 4, lunch South L").timeline.unbroken_lunch() == 20
  expect day_of("lunch North L, duty North 11:45-11:48").timeline.unbroken_lunch() == 22
}

test "a cover is teaching, even during lunch, an assembly or a trip" {
  runs = day_of("lunch North L, cover North 11:50-12:00").timeline.teaching_runs(10)
  expect runs == [span_of("11:50-12:00")]
  expect day_of("cover North Rally", "Rally=8:00-9:00").timeline.teaching_runs(10)
    == [span_of("8:00-9:00")]
  expect day_of("class North 1, cover South 2").timeline.teaching_runs(10) == [span_of("8:00-9:45")]
}
