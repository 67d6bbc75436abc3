test "times are read on either clock" {
  expect parse_time(each("8:05", "08:05", "8:05am", "8:05:00 AM")) == 485
  expect parse_time(each("13:05", "1:05 pm", "01:05PM", "13:05:00")) == 785
  expect parse_time("12:00 am") == 0
  expect parse_time(each("12:00", "12:00 pm")) == 720
  expect parse_time("24:00") == 1440
}

test "a time that could be night or afternoon is refused" {
  expect parse_time(each("1:00", "6:59")) is none
  expect parse_time("01:00") == 60
  expect parse_time("7:00") == 420
}

test "what isn't a time is refused" {
  expect parse_time(each("", "8", "8:5", "8:60", "-8:00", "24:01", "8:05:30", "pm")) is none
  expect parse_time(each("13:00 pm", "0:30 am", "99999999999999999999:00")) is none
}

test "a printed time reads back" (time: Minutes) { expect parse_time(time_text(time)) == time }

test "spans that only touch don't overlap" {
  first = Span { start: 480, end: 530 }
  expect not first.overlaps(Span { start: 530, end: 540 })
  expect first.shared_with(Span { start: 530, end: 540 }) is none
  expect first.shared_with(Span { start: 529, end: 540 }) == Span { start: 529, end: 530 }
}
