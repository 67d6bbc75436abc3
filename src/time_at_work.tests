import ./samples { day_of }

test "the day runs from first bell to last, plus the duties and travel outside them" {
  expect minutes_at_work(day_of("class North 1")) == 305
  expect minutes_at_work(day_of("class North 1, duty North 7:30-7:45")) == 320
  expect minutes_at_work(day_of("class North 5, duty South 14:00-14:10")) == 330
}

test "a day that's never within bells is as long as its work and travel" {
  tasks = "class North 12:00-13:00, duty South 13:30-14:00, lunch South 14:00-14:30"
  expect minutes_at_work(day_of(tasks, "1=14:00-15:00")) == 60 + 15 + 30
}

test "a class that stops for lunch is still within the day's bells" {
  day = day_of("class North 2, lunch North 9:30-10:00", "1=8:00-8:50 2=8:55-10:25")
  expect minutes_at_work(day) == 145
}
