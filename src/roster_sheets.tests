import ./samples { january, span_of, task_of }

fn sample() -> Sheets {
  Sheets {
    bells: """
      building,schedule,period,start,end,all_staff
      North,regular,1,8:00,8:50,
      North,late,1,9:00,9:30,no
      North,late,Rally,9:35,10:00,yes
      South,regular,1,8:10,9:00,
      """,
    calendar: """
      date,schedule,building,rotation
      2027-01-05,late,North,B
      2027-01-04,regular,,A
      2027-01-05,regular,,B
      2027-01-06,late,,A
      2027-01-06,Closed,South,
      """,
    assignments: "teacher,building,period,activity\nAnn Lee,North,1,class",
  }
}

fn error_in(sheets: Sheets) -> Text {
  _ = parse(sheets) catch error { return "{error}" }
  ""
}

test "a building's own calendar row wins, wherever it stands" {
  district = parse(sample()).district
  expect district.periods("North", january(5)).map(period => period.is_all_staff) == [false, true]
  expect district.periods("South", january(5)).map(period => period.span) == [span_of("8:10-9:00")]
  expect district.school_day("North", january(6))?.schedule == "late"
  expect district.school_day("South", january(6)) is none
}

test "names match whatever their case and spacing" {
  var sheets = sample()
  sheets.assignments += "\nann  lee,NORTH,rally,Duty"
  sheets.duties = "teacher,date,building,start,end,activity,note\nANN LEE,2027-01-05,south,11:00,1:00 pm,cover,for Bo"
  sheets.travel = "from,to,minutes\nnorth,south,12"
  roster = parse(sheets)

  expect roster.teacher_names() == ["Ann Lee"]
  expect roster.district.travel_time("North", "South") == 12
  expect roster.commitments("Ann Lee", january(5)).map(commitment => commitment.task) == [
    task_of("class North 1"),
    task_of("duty North Rally"),
    Task { ..task_of("cover South 11:00-13:00"), note: "for Bo" },
  ]
}

test "a name that was pasted with another kind of space or apostrophe is the same teacher" {
  var sheets = sample()
  space = each("\u{a0}", "\u{202f}", "\u{3000}", " \u{a0}")
  sheets.assignments += "\nAnn{space}Lee,North,Rally,duty\nO'Neil,North,1,class\nO’Neil,North,Rally,duty"
  expect parse(sheets).teacher_names() == ["Ann Lee", "O'Neil"]
}

fn limited_by(column: Str, cell: Str) -> Sheets {
  Sheets {
    ..sample(),
    assignments: "teacher,building,period,activity,{column}\nBo,North,1,class,\"{cell}\"",
  }
}

fn days_worked(column: Str, cell: Str) -> List<Int> {
  roster = parse(limited_by(column, cell))
  [4, 5, 6].filter(day => roster.workplace("Bo", january(day)) is not none)
}

test "each column that limits an assignment is read" {
  expect days_worked("weekdays", "") == [4, 5, 6]
  expect days_worked("weekdays", each("Mon Tue", "M, Tuesday", "tu,m,th")) == [4, 5]
  expect days_worked("rotations", "a") == [4, 6]
  expect days_worked("first_day", "2027-01-06") == [6]
  expect days_worked("last_day", "2027-01-04") == [4]
}

test "a mistake in an assignment is traced to its line" {
  expect error_in(limited_by("weekdays", "T"))
    == `assignments.csv, line 2: weekdays must be like Mon Wed Fri, and not "T"`
  expect error_in(limited_by("end", "9:00"))
    == "assignments.csv, line 2: give either a period, or a start and an end"
  expect error_in(limited_by("rotations", "3"))
    == "assignments.csv, line 2: no day at North has the rotation 3"
}

fn calendar_error(row: Str) -> Text {
  error_in(Sheets { ..sample(), calendar: "{sample().calendar}\n{row}" })
    .trim_prefix("calendar.csv, ")
}

test "a mistake in the calendar is traced to its line" {
  expect calendar_error("2027-01-04,late,,") == "line 7: 2027-01-04 is already listed"
  expect calendar_error("2027-01-07,late,,") == "line 7: South has no bell schedule named late"
  expect calendar_error("2027-01-04,closed,Suoth,")
    == "line 7: no bell schedule is for a building named Suoth"
  expect calendar_error("1/7/2027,regular,,")
    == `line 7: date must be a date such as 2027-01-31, and not "1/7/2027"`
}

test "a day can't have a rotation that no assignment could name" {
  expect calendar_error("2027-01-07,regular,,A B")
    == `line 7: rotation must be one word such as A, and not "A B"`
  expect calendar_error(`2027-01-07,regular,,"A,B"`)
    == `line 7: rotation must be one word such as A, and not "A,B"`
  expect calendar_error("2027-01-07,closed,,no school") == ""
}

test "with no days or no teachers, it doesn't go on to find nothing owed" {
  expect error_in(Sheets { ..sample(), calendar: "date,schedule" })
    == "calendar.csv: it lists no school days"
  expect error_in(Sheets { ..sample(), assignments: "" }) == "assignments.csv: it lists no teachers"
}

type Piece = letter | digit | space | comma | no_break_space | slash

test "a rotation is either refused, or an assignment that's written the same way is held on it" (
  pieces: List<Piece>,
) {
  rotation = "A" + pieces.map(piece => ["B", "1", " ", ",", "\u{a0}", "/"][Int(piece)]).join("")
  sheets = Sheets {
    ..limited_by("rotations", rotation),
    calendar: "date,schedule,rotation\n2027-01-04,regular,\"{rotation}\"",
  }

  if error_in(sheets).starts_with("calendar.csv, line 2: rotation must be one word") { return }
  expect error_in(sheets) == ""
  expect parse(sheets).workplace("Bo", january(4)) == "North"
}
