import ./samples { january }

// Monday the 18th is a holiday.
fn sample() -> Calendar {
  var calendar = Calendar {}
  for day in [19, 14, 20, 15, 14, 13] { calendar.add(january(day)) }
  calendar
}

test "days are kept in order, once each" {
  expect sample().days == [13, 14, 15, 19, 20].map(january)
}

test "school days are counted from the next one, past weekends and holidays" {
  expect sample().deadline(january(14), :school_days(0)) == Deadline { date: january(14) }
  expect sample().deadline(january(14), :school_days(2)) == Deadline { date: january(19) }
  expect sample().deadline(january(14), :school_days(3)) == Deadline { date: january(20) }
}

test "a window that ends on a day off shows the school day before it, and stays open to its end" {
  allowed = each(2..=4)
  deadline = sample().deadline(january(14), :calendar_days(allowed))
  expect deadline == Deadline { date: january(15), days_beyond: allowed - 1 }
  expect not deadline.has_passed(january(14 + allowed))
  expect deadline.has_passed(january(15 + allowed))
}

test "a window of school days doesn't take in the days off that follow it" {
  expect sample().deadline(january(14), :school_days(1)).has_passed(january(16))
}

test "a window that ends on a school day closes on it" {
  expect sample().deadline(january(14), :calendar_days(1)) == Deadline { date: january(15) }
  expect sample().deadline(january(14), :calendar_days(5)) == Deadline { date: january(19) }
  expect sample().deadline(january(14), :calendar_days(6)) == Deadline { date: january(20) }
}

test "a deadline beyond the calendar isn't guessed" {
  deadline = sample().deadline(january(14), :school_days(each(4, Int.max_value())))
  expect deadline == Deadline { date: january(20), outlasts_calendar: true }
  expect not deadline.has_passed(january(31))
}

test "a window of calendar days stays open beyond the calendar, until its last day" {
  deadline = sample().deadline(january(14), :calendar_days(7))
  expect deadline == Deadline { date: january(20), outlasts_calendar: true, days_beyond: 1 }
  expect not deadline.has_passed(january(21))
  expect deadline.has_passed(january(each(22, 31)))
  expect not sample().deadline(january(14), :calendar_days(Int.max_value())).has_passed(january(31))
}

test "a grievance can still be filed on its last day" {
  expect not Deadline { date: january(19) }.has_passed(january(19))
  expect Deadline { date: january(19) }.has_passed(january(20))
}
