// These tests run the real main on a simulated machine.
import server/scenarios { CommandResult, run_command, write_file }
import ./end_to_end/harness {
  School, add_row, contents_of, example, failure, hall_duty, hall_duty_warning, lunds_school,
  okafors_school, okafors_title, replace_in, usual_terms, warned, with_example, with_school,
  write_filings, write_sheet,
}

test "the example's report" with scenarios {
  expected = """
    Okafor is owed $91.00
    Date        Claim            Contract  Actual  Payable    Pay  File by     Circumstances
    2027-01-12  daily planning         40      30       10   7.00  2027-01-20  late start bells
    2027-01-14  daily planning         40       0       40  28.00  2027-01-22  regular bells; cover (for Chen) 09:50-10:40
    2027-01-14  teaching run          170     215       45  31.50  2027-01-22  08:00-11:35; regular bells; cover (for Chen) 09:50-10:40
    2027-01-15  weekly planning       250     180       20  14.00  2027-01-25  5-day week; 50 min paid daily
    2027-01-22  daily planning         40      35        5   3.50  2027-01-29  assembly bells
    2027-01-22  weekly planning       200     185       10   7.00  2027-01-29  4-day week; 5 min paid daily

    Reyes is owed $52.50
    Date        Claim            Contract  Actual  Payable    Pay  File by      Circumstances
    2027-01-12  daily planning         40      30       10   7.00  2027-01-20   late start bells; travel 12:00-12:15
    2027-01-12  lunch                  30      20       10  10.50  2027-01-20   late start bells; travel 12:00-12:15
    2027-01-15  weekly planning       250     230       10   7.00  2027-01-25   5-day week; 10 min paid daily
    2027-01-22  daily planning         40      35        5   3.50  2027-01-29   assembly bells; regular bells; travel 12:10-12:25
    2027-01-22  weekly planning       200     185       10   7.00  2027-01-29   4-day week; 5 min paid daily
    2027-01-26  daily planning         40      25       15  10.50  2027-01-29*  regular bells; duty (fire drill) 09:10-09:20; travel 12:10-12:25
    2027-01-29  weekly planning       250     225       10   7.00  2027-01-29*  5-day week; 15 min paid daily

    Total owed: $143.50
    * The calendar ends on this day, so the real deadline may be later.

    """

  with_example(() => {
    expect run_command("report school") == CommandResult { stdout: expected }
  })
}

test "bad input gets a message, and no part of a report" with scenarios {
  with_example(() => {
    expect run_command("report").exit_code == 2
    expect run_command("report nowhere")
      == failure(`"nowhere/contract.csv": no such file or folder`)
    write_file("school/travel.csv", "from,to,minutes\nHigh,Middle,soon")
    expect run_command("report school")
      == failure(`travel.csv, line 2: minutes must be 0 to 1440 minutes, and not "soon"`)
    write_file("school/travel.csv", "")
    expect run_command("report school")
      == failure("no travel time is given between High and Middle")
  })
}

test "a damaged sheet never crashes the command" (file: u8, position: u16, byte: u8?)
    with scenarios {
  (name, contents) = example[Int(file) % example.size]
  var damaged = copy contents
  at = Int(position) % damaged.size
  if byte is some(replacement) { damaged[at] = replacement } else { damaged.truncate(at) }

  with_example(() => {
    write_file("school/{name}", damaged)
    for command in ["report school", "status school 2027-01-26"] {
      outcome = run_command(command)
      expect outcome.exit_code == if outcome.stdout.is_empty() { 1 } else { 0 }
    }
  })
}

test "one teacher's grievances as CSV" with scenarios {
  expected = """
    \u{feff}Teacher,Date,Claim,Contract,Actual,Payable,Pay,File by,Circumstances,Deadline may be later
    "Reyes","2027-01-22","daily planning","40","35","5","3.50","2027-01-29","assembly bells; regular bells; travel 12:10-12:25","no"
    "Reyes","2027-01-22","weekly planning","200","185","10","7.00","2027-01-29","4-day week; 5 min paid daily","no"
    "Reyes","2027-01-26","daily planning","40","25","15","10.50","2027-01-29","regular bells; duty (fire drill) 09:10-09:20; travel 12:10-12:25","yes"

    """

  with_example(() => {
    expect run_command("report school --csv --teacher reyes --from 2027-01-22 --to 2027-01-26")
      == CommandResult { stdout: expected }
    expect run_command("report school --teacher Chen")
      == failure("no assignment is for a teacher named Chen")
  })
}

test "splitting a week between two reports doesn't change what's owed" with scenarios {
  with_example(() => {
    expect okafors_title("--to 2027-01-14") == "Okafor is owed $66.50"
    expect okafors_title("--from 2027-01-15") == "Okafor is owed $24.50"
    expect run_command("report school --from 2027-01-15 --to 2027-01-14").exit_code == 2
  })
}

test "a grievance is open from its own day through its deadline" with scenarios {
  with_example(() => {
    expect okafors_title("--open-on 2027-01-11") == "No shortfalls to list."
    expect okafors_title("--open-on 2027-01-12") == "Okafor is owed $7.00"
    expect okafors_title("--open-on 2027-01-29") == "Okafor is owed $10.50"
    expect okafors_title("--open-on 2027-01-30") == "No shortfalls to list."
  })
}

test "a window of calendar days runs out, even after the calendar has ended" with scenarios {
  with_example(() => {
    write_file(
      "school/contract.csv",
      "term,value\ndaily_planning,40\nshortest_planning,20\nhourly_rate,42\nfiling_window,30 calendar days",
    )
    expect okafors_title("--open-on 2027-02-21") == "Okafor is owed $3.50"
    expect okafors_title("--open-on 2027-02-22") == "No shortfalls to list."
  })
}

test "a day shows where each minute went" with scenarios {
  expected = """
    Reyes, 2027-01-26: 25 min of planning, 30 min of unbroken lunch
    08:00-08:50  50  class (Band)        High (regular)
    08:50-08:55   5  passing             High (regular)
    08:55-09:10  15  too short to count  High (regular)
    09:10-09:20  10  duty (fire drill)   High (regular)
    09:20-09:45  25  planning            High (regular)
    09:45-09:50   5  passing             High (regular)
    09:50-10:40  50  class (Choir)       High (regular)
    10:40-10:45   5  passing             High (regular)
    10:45-11:35  50  class (Theory)      High (regular)
    11:35-11:40   5  passing             High (regular)
    11:40-12:10  30  lunch               High (regular)
    12:10-12:25  15  travel              High to Middle
    12:25-13:15  50  class (Band)        Middle (regular)

    """

  with_example(() => {
    expect run_command("day school Reyes 2027-01-26") == CommandResult { stdout: expected }
    expect run_command("day school okafor 2027-01-22").stdout.contains("10:40-11:35  55  Pep rally")
    expect run_command("day school Reyes 2027-01-18")
      == failure("2027-01-18 isn't a workday for Reyes")
  })
}

test "an evening duty in another building doesn't move a teacher there at midday" with scenarios {
  expected = """
    Okafor is owed $80.50
    Date        Claim            Contract  Actual  Payable    Pay  File by     Circumstances
    2027-01-12  daily planning         40      30       10   7.00  2027-01-20  late start bells
    2027-01-14  daily planning         40       0       40  28.00  2027-01-22  regular bells; cover (for Chen) 09:50-10:40; duty (concert) 19:00-20:00; travel 18:45-19:00
    2027-01-14  teaching run          170     215       45  31.50  2027-01-22  08:00-11:35; regular bells; cover (for Chen) 09:50-10:40; duty (concert) 19:00-20:00; travel 18:45-19:00
    2027-01-15  weekly planning       250     180       20  14.00  2027-01-25  5-day week; 50 min paid daily

    Total owed: $80.50

    """

  with_example(() => {
    add_row("bells.csv", "Middle,regular,6,13:20,14:10,")
    add_row("duties.csv", "Okafor,2027-01-14,Middle,,19:00,20:00,duty,concert")
    expect run_command("report school --teacher Okafor --to 2027-01-15")
      == CommandResult { stdout: expected }
  })
}

test "a teacher leaves just in time for work that starts at or after the last bell" with scenarios {
  school = School {
    ..lunds_school(),
    bells: [
      "High,regular,1,10:45,11:35,", "High,regular,Lunch,11:40,12:10,",
      "High,regular,2,12:15,13:05,", "Annex,regular,1,10:45,11:35,",
    ],
    assignments: ["Lund,High,class,1,,", "Lund,High,lunch,Lunch,,"],
    duties: [
      "Lund,2027-01-11,Annex,duty,,19:00,20:00", "Lund,2027-01-12,Annex,duty,,13:05,13:30",
      "Lund,2027-01-13,Annex,duty,,13:04,13:30", "Lund,2027-01-14,High,duty,,12:55,13:10",
      "Lund,2027-01-14,Annex,duty,,13:15,14:00",
    ],
  }

  expected = """
    Lund is owed $75.00
    Date        Claim           Contract  Actual  Payable    Pay  File by     Circumstances
    2027-01-12  daily planning        50      35       15  15.00  2027-01-13  regular bells; duty 13:05-13:30; travel 12:50-13:05
    2027-01-13  daily planning        50       0       50  50.00  2027-01-14  regular bells; duty 13:04-13:30; travel 12:10-12:25
    2027-01-14  daily planning        50      40       10  10.00  2027-01-15  regular bells; duty 12:55-13:10; duty 13:15-14:00; travel 13:10-13:25

    Total owed: $75.00

    """

  school.check("report school", expected)
}

test "nobody is paid for driving to a duty that's already over" with scenarios {
  with_example(() => {
    add_row("duties.csv", hall_duty)
    expect run_command("report school --teacher Okafor --from 2027-01-13 --to 2027-01-13")
      == warned("No shortfalls to list.\n", [hall_duty_warning])
  })
}

test "a teacher travels for a minute of work, and work that they miss still counts" with scenarios {
  school = lunds_school(duties: [
    "Lund,2027-01-11,Annex,duty,,8:55,9:05", "Lund,2027-01-12,Annex,duty,,8:55,9:06",
  ])
  expected = """
    Lund is owed $36.00
    Date        Claim           Contract  Actual  Payable    Pay  File by     Circumstances
    2027-01-11  daily planning        50      40       10  10.00  2027-01-12  regular bells; duty 08:55-09:05
    2027-01-12  daily planning        50      24       26  26.00  2027-01-13  regular bells; duty 08:55-09:06; travel 08:50-09:05; travel 09:06-09:21

    Total owed: $36.00

    """

  school.check("report school", expected, [
    "on 2027-01-11, Lund never reaches duty 08:55-09:05 at Annex. Check its building, date and time.",
  ])
}

const okafer_warning = "Okafer has no lunch in assignments.csv. Check the spelling of the name, and that their lunch is listed."

test "a misspelled teacher is warned of, and still reported" with scenarios {
  expected = """
    Okafer is owed $31.50
    Date        Claim  Contract  Actual  Payable    Pay  File by     Circumstances
    2027-01-11  lunch        30       0       30  31.50  2027-01-19  no lunch scheduled; regular bells

    Total owed: $31.50

    """

  with_example(() => {
    replace_in("assignments.csv", "Okafor,High,2", "Okafer,High,2")
    expect run_command("report school --to 2027-01-11") == warned(expected, [okafer_warning])
  })
}

const second_period_warning = `the late start schedule at High lacks "2", and has "2nd", which no assignment or other schedule there has. Check the names of its periods in bells.csv.`

test "a period that one schedule spells differently is warned of" with scenarios {
  with_example(() => {
    replace_in("bells.csv", "High,late start,2,", "High,late start,2nd,")
    expect run_command("report school --teacher Okafor --to 2027-01-12")
      == warned("No shortfalls to list.\n", [second_period_warning])
  })
}

test "a misspelled rotation in the calendar is warned of" with scenarios {
  expected = """
    Lund is owed $50.00
    Date        Claim           Contract  Actual  Payable    Pay  File by     Circumstances
    2027-01-11  daily planning        50       0       50  50.00  2027-01-12  regular bells

    Total owed: $50.00

    """

  with_school(lunds_school(), () => {
    write_sheet("assignments.csv", "teacher,building,activity,period,rotations", [
      "Lund,High,class,1,",
      "Lund,High,class,2,blue",
      "Lund,High,class,3,blue gold",
      "Lund,High,lunch,Lunch,",
    ])

    write_sheet("calendar.csv", "date,schedule,rotation", [
      "2027-01-11,regular,blue", "2027-01-12,regular,gold", "2027-01-13,regular,bleu",
      "2027-01-14,regular,gold",
    ])

    expect run_command("report school") == warned(expected, [
      `no assignment names the rotation "bleu", first used on 2027-01-13. Check its spelling in calendar.csv.`,
    ])
  })
}

test "work in two buildings at once is warned of" with scenarios {
  school = lunds_school(duties: ["Lund,2027-01-13,Annex,duty,,8:30,9:15"])
  expected = """
    Lund is owed $50.00
    Date        Claim           Contract  Actual  Payable    Pay  File by     Circumstances
    2027-01-13  daily planning        50       0       50  50.00  2027-01-14  regular bells; duty 08:30-09:15; travel 08:50-09:05; travel 09:15-09:30

    Total owed: $50.00

    """

  school.check("report school", expected, [
    "on 2027-01-13, Lund has both class 08:00-08:50 at High and duty 08:30-09:15 at Annex. Check their buildings, dates and times.",
  ])
}

test "no misspelled name changes the example's report without a word" with scenarios {
  name = each("assignments.csv", "bells.csv", "calendar.csv", "duties.csv", "travel.csv")
  heading = each("teacher", "building", "schedule", "period", "from", "to")
  with_example(() => {
    original = contents_of(name)
    column = original.lines()[0].split(',').list().find(heading) else return
    right = run_command("report school")
    for row in original.lines()[1..] {
      var cells: List<Text> = row.split(',').map(cell => "{cell}")
      cells[column].add("x")
      write_file("school/{name}", original.replace(row, cells.join(",")))
      outcome = run_command("report school")
      expect outcome.stdout == right.stdout or not outcome.stderr.is_empty()
    }
  })
}

test "--teacher leaves out only other teachers' warnings, and dates leave out none" with scenarios {
  with_example(() => {
    replace_in("assignments.csv", "Okafor,High,4", "Okafer,High,4")
    replace_in("bells.csv", "High,late start,2,", "High,late start,2nd,")
    add_row("duties.csv", hall_duty)

    report = "report school {each("--from 2027-02-01", "--to 2027-01-01", "--open-on 2027-01-01")}"
    nothing = "No shortfalls to list.\n"
    expect run_command(report)
      == warned(nothing, [second_period_warning, okafer_warning, hall_duty_warning])
    expect run_command("{report} --teacher okafor")
      == warned(nothing, [second_period_warning, hall_duty_warning])
    expect run_command("{report} --teacher Reyes") == warned(nothing, [second_period_warning])
    expect run_command("{report} --csv").stderr == run_command(report).stderr
  })
}

test "looking for warnings doesn't stop a report over another teacher's route" with scenarios {
  with_example(() => {
    expected = run_command("report school --teacher Okafor").stdout
    write_file("school/travel.csv", "")
    expect run_command("report school --teacher Okafor") == CommandResult { stdout: expected }
  })
}

test "a warning is one line, whatever is in a name" with scenarios {
  with_example(() => {
    add_row("assignments.csv", "\"Oka\nfor\",High,3,class,")
    expect run_command("report school").stderr.count("\n") == 1
  })
}

test "with a missing or empty record, each case is missed or to file" with scenarios {
  expected = """
    Okafor
    Date        Claim             Owed  Paid  Credit  Balance  File by     Status
    2027-01-12  daily planning    7.00  0.00    0.00     7.00  2027-01-20  missed
    2027-01-14  daily planning   28.00  0.00    0.00    28.00  2027-01-22  to file
    2027-01-14  teaching run     31.50  0.00    0.00    31.50  2027-01-22  to file
    2027-01-15  weekly planning  14.00  0.00    0.00    14.00  2027-01-25  to file
    2027-01-22  daily planning    3.50  0.00    0.00     3.50  2027-01-29  to file
    2027-01-22  weekly planning   7.00  0.00    0.00     7.00  2027-01-29  to file

    Reyes
    Date        Claim             Owed  Paid  Credit  Balance  File by     Status
    2027-01-12  daily planning    7.00  0.00    0.00     7.00  2027-01-20  missed
    2027-01-12  lunch            10.50  0.00    0.00    10.50  2027-01-20  missed
    2027-01-15  weekly planning   7.00  0.00    0.00     7.00  2027-01-25  to file
    2027-01-22  daily planning    3.50  0.00    0.00     3.50  2027-01-29  to file
    2027-01-22  weekly planning   7.00  0.00    0.00     7.00  2027-01-29  to file

    To file: $101.50
    Awaiting payment: $0.00
    Missed or dropped: $24.50
    Overpaid: $0.00
    Paid so far: $0.00

    """

  with_example(without: "filings.csv", () => {
    expect run_command("status school 2027-01-22") == CommandResult { stdout: expected }
    write_file("school/filings.csv", "")
    expect run_command("status school 2027-01-22") == CommandResult { stdout: expected }
  })
}

test "filings, payments and denials in any order set each case's status" with scenarios {
  filings = """
    Okafor,2027-01-12,daily planning,paid,2027-01-25,$7.00,
    Okafor,2027-01-12,daily planning,filed,2027-01-13,,grievance 27-04
    okafor,2027-01-14,Daily Planning,Filed,2027-01-25,,filed again
    Okafor,2027-01-14,daily planning,filed,2027-01-22,,
    Okafor,2027-01-14,daily planning,paid,2027-01-25,10,
    Okafor,2027-01-14,daily planning,paid,2027-01-26,5.50,
    Okafor,2027-01-14,daily planning,paid,2027-01-27,12.50,
    Okafor,2027-01-14,teaching run,filed,2027-01-23,,
    Okafor,2027-01-11,weekly planning,filed,2027-01-25,,
    Reyes,2027-01-12,lunch,filed,2027-01-13,,
    Reyes,2027-01-12,lunch,dropped,2027-01-21,,denied
    Reyes,2027-01-13,lunch,filed,2027-01-14,,
    Reyes,2027-01-26,daily planning,filed,2027-01-27,,
    """

  expected = """
    Okafor
    Date        Claim             Owed   Paid  Credit  Balance  File by     Status
    2027-01-12  daily planning    7.00   7.00    0.00     0.00  2027-01-20  settled
    2027-01-14  daily planning   28.00  15.50    0.00    12.50  2027-01-22  filed
    2027-01-14  teaching run     31.50   0.00    0.00    31.50  2027-01-22  filed late
    2027-01-15  weekly planning  14.00   0.00    0.00    14.00  2027-01-25  filed
    2027-01-22  daily planning    3.50   0.00    0.00     3.50  2027-01-29  to file
    2027-01-22  weekly planning   7.00   0.00    0.00     7.00  2027-01-29  to file

    Reyes
    Date        Claim             Owed  Paid  Credit  Balance  File by      Status
    2027-01-12  daily planning    7.00  0.00    0.00     7.00  2027-01-20   missed
    2027-01-12  lunch            10.50  0.00    0.00    10.50  2027-01-20   dropped
    2027-01-13  lunch             0.00  0.00    0.00     0.00               not owed
    2027-01-15  weekly planning   7.00  0.00    0.00     7.00  2027-01-25   missed
    2027-01-22  daily planning    3.50  0.00    0.00     3.50  2027-01-29   to file
    2027-01-22  weekly planning   7.00  0.00    0.00     7.00  2027-01-29   to file
    2027-01-26  daily planning   10.50  0.00    0.00    10.50  2027-01-29*  to file

    To file: $31.50
    Awaiting payment: $58.00
    Missed or dropped: $24.50
    Overpaid: $0.00
    Paid so far: $22.50
    * The calendar ends on this day, so the real deadline may be later.

    """

  with_example(() => {
    write_filings(filings)
    expect run_command("status school 2027-01-26") == CommandResult { stdout: expected }
  })
}

test "in the example, one sum for a week goes toward its days" with scenarios {
  expected = """
    Okafor
    Date        Claim             Owed   Paid  Credit  Balance  File by     Status
    2027-01-12  daily planning    7.00   0.00    7.00     0.00  2027-01-20  settled
    2027-01-14  daily planning   28.00   0.00   19.00     9.00  2027-01-22  filed
    2027-01-14  teaching run     31.50   0.00    0.00    31.50  2027-01-22  missed
    2027-01-15  weekly planning  14.00  40.00  -26.00     0.00  2027-01-25  settled
    2027-01-22  daily planning    3.50   0.00    0.00     3.50  2027-01-29  to file
    2027-01-22  weekly planning   7.00   0.00    0.00     7.00  2027-01-29  to file

    Reyes
    Date        Claim             Owed   Paid  Credit  Balance  File by     Status
    2027-01-12  daily planning    7.00   0.00    7.00     0.00  2027-01-20  settled
    2027-01-12  lunch            10.50   0.00    0.00    10.50  2027-01-20  missed
    2027-01-15  weekly planning   7.00  20.00   -7.00    -6.00  2027-01-25  overpaid
    2027-01-22  daily planning    3.50   0.00    0.00     3.50  2027-01-29  to file
    2027-01-22  weekly planning   7.00   0.00    0.00     7.00  2027-01-29  to file

    To file: $21.00
    Awaiting payment: $9.00
    Missed or dropped: $42.00
    Overpaid: $6.00
    Paid so far: $60.00

    """

  with_example(() => {
    expect run_command("status school 2027-01-25") == CommandResult { stdout: expected }
  })
}

test "pay under a wrong date is credit for planning, but not for a run" with scenarios {
  filings = """
    Okafor,2027-01-13,daily planning,filed,2027-01-15,,the cover was really on the 14th
    Okafor,2027-01-13,daily planning,paid,2027-01-20,28.00,
    Okafor,2027-01-13,teaching run,paid,2027-01-20,31.50,
    Okafor,2027-01-12,daily planning,paid,2027-01-20,10.00,
    Okafor,2027-01-17,weekly planning,paid,2027-01-20,14.00,
    """

  expected = """
    Okafor
    Date        Claim             Owed   Paid  Credit  Balance  File by     Status
    2027-01-12  daily planning    7.00  10.00   -3.00     0.00  2027-01-20  settled
    2027-01-13  daily planning    0.00  28.00  -25.00    -3.00              overpaid
    2027-01-13  teaching run      0.00  31.50    0.00   -31.50              overpaid
    2027-01-14  daily planning   28.00   0.00   28.00     0.00  2027-01-22  settled
    2027-01-14  teaching run     31.50   0.00    0.00    31.50  2027-01-22  to file
    2027-01-15  weekly planning  14.00  14.00    0.00     0.00  2027-01-25  settled

    To file: $31.50
    Awaiting payment: $0.00
    Missed or dropped: $0.00
    Overpaid: $34.50
    Paid so far: $83.50

    """

  with_example(() => {
    write_filings(filings)
    expect run_command("status school 2027-01-21 --teacher Okafor")
      == CommandResult { stdout: expected }
  })
}

test "a snow day keeps a weekly filing, and one day's runs are one case" with scenarios {
  filings = """
    Okafor,2027-01-15,weekly planning,filed,2027-01-19,,
    Okafor,2027-01-13,teaching run,filed,2027-01-19,,
    Okafor,2027-01-13,teaching run,paid,2027-01-29,10.00,
    Reyes,2027-01-26,daily planning,filed,2027-02-02,,
    """

  expected = """
    \u{feff}Teacher,Date,Claim,Owed,Paid,Credit,Balance,File by,Status,Deadline may be later
    Okafor,2027-01-13,teaching run,24.50,10.00,0.00,14.50,2027-01-22,filed,no
    Okafor,2027-01-14,weekly planning,14.00,0.00,0.00,14.00,2027-01-25,filed,no
    Reyes,2027-01-26,daily planning,10.50,0.00,0.00,10.50,2027-01-29,filed,yes

    """

  with_example(() => {
    replace_in("calendar.csv", "15,regular,,", "15,closed,,snow")
    add_row("duties.csv", "Okafor,2027-01-13,High,,06:45,07:55,cover,zero hour")
    add_row("duties.csv", "Okafor,2027-01-13,High,,13:10,15:30,cover,credit recovery")
    write_filings(filings)
    expect run_command("status school 2027-02-15 --only filed --csv")
      == CommandResult { stdout: expected }
  })
}

test "the report's warnings follow, even with no cases" with scenarios {
  with_example(() => {
    add_row("duties.csv", hall_duty)
    write_filings("Okafor,2027-01-12,daily planning,filed,2027-01-13,,")
    expect run_command("status school 2027-01-11")
      == warned("No cases to list.\n", [hall_duty_warning])
    expect run_command("status school 2027-01-11 --teacher Reyes")
      == CommandResult { stdout: "No cases to list.\n" }
  })
}

test "a mistake in the record stops only status, whatever its options" with scenarios {
  filings = """
    Okafor,2027-01-12,daily planning,filed,2027-01-13,,
    Reyes,2027-01-22,daily planning,paid,2027-01-29,3.505,
    """

  with_example(() => {
    others: [Str] = ["report school", "day school Reyes 2027-01-22"]
    before = others.map(command => run_command(command))
    write_filings(filings)
    expect run_command("status school 2027-01-15 --teacher Okafor") == failure(
      `filings.csv, line 3: amount must be positive and in whole cents, such as 42.50, and not "3.505"`
    )
    expect others.map(command => run_command(command)) == before
  })
}

test "an unknown status is a mistake in the command line" with scenarios {
  with_example(() => {
    write_filings("")
    outcome = run_command("status school 2027-01-22 --only pending")
    expect outcome.exit_code == 2 and outcome.stdout.is_empty()
    expect outcome.stderr.contains("pending")
    expect run_command("status nowhere 2027-01-22 --only pending") == outcome
  })
}

fn status_rows(options: Str) -> List<Text> {
  stdout = run_command("status school 2027-01-25 --csv {options}").stdout
  stdout.lines()[1..].map(line => line.replace("\"", ""))
}

test "options choose rows and never change one" with scenarios {
  title = each(Status.all).title
  with_example(() => {
    add_row("filings.csv", "Okafor,2027-01-14,teaching run,filed,2027-01-25,,")
    add_row("filings.csv", "Reyes,2027-01-22,daily planning,dropped,2027-01-25,,")
    add_row("filings.csv", "Reyes,2027-01-13,lunch,filed,2027-01-14,,")

    wanted = status_rows("").filter(row => row.ends_with(",{title},no"))
    expect not wanted.is_empty()
    expect status_rows("--only '{title.upper_ascii()}'") == wanted
    expect status_rows("--only '{title}' --teacher reyes")
      == wanted.filter(row => row.starts_with("Reyes"))
  })
}

test "the totals and the footnote are for the rows shown" with scenarios {
  expected = """
    Reyes
    Date        Claim            Owed     Paid  Credit   Balance  File by     Status
    2027-01-15  weekly planning  7.00  1020.00   -7.00  -1006.00  2027-01-25  overpaid

    To file: $0.00
    Awaiting payment: $0.00
    Missed or dropped: $0.00
    Overpaid: $1,006.00
    Paid so far: $1,020.00

    """

  with_example(() => {
    add_row("filings.csv", "Reyes,2027-01-17,weekly planning,paid,2027-01-26,1000,")
    expect run_command("status school 9999-12-31 --only overpaid")
      == CommandResult { stdout: expected }
  })
}

test "a record that can't be read isn't taken for a missing one" with scenarios {
  with_example(() => {
    write_file("school/filings.csv", [u8(0xff)])
    outcome = run_command("status school 2027-01-25")
    expect outcome.exit_code == 1 and outcome.stdout.is_empty()
    expect outcome.stderr.contains("filings.csv")
  })
}

test "a total of payments that's too large gets a message" with scenarios {
  with_example(() => {
    write_filings("Okafor,2027-01-11,lunch,paid,2027-01-11,92233720368547758.07,")
    add_row("filings.csv", "Reyes,2027-01-11,lunch,paid,2027-01-11,0.01,")
    expect run_command("status school 2027-01-11") == failure(
      "the amounts are too large to add up, so check the payments and the contract's rates"
    )
  })
}

test "a window of calendar days stays open through a last day that has no school" with scenarios {
  duties: [Str] = [
    "2027-01-11,High,cover,3,,", "2027-01-12,High,cover,3,,", "2027-01-12,High,duty,Lunch,,",
    "2027-01-13,High,cover,3,,", "2027-01-14,High,cover,3,,",
  ]

  expected = """
    Okafor
    Date        Claim            Owed  Paid  Credit  Balance  File by     Status
    2027-01-11  daily planning  28.00  0.00    0.00    28.00  2027-01-15  filed late
    2027-01-12  daily planning  28.00  0.00    0.00    28.00  2027-01-15  filed
    2027-01-12  lunch           21.00  0.00    0.00    21.00  2027-01-15  missed
    2027-01-13  daily planning  28.00  0.00    0.00    28.00  2027-01-15  to file
    2027-01-14  daily planning  28.00  0.00    0.00    28.00  2027-01-19  to file

    To file: $56.00
    Awaiting payment: $56.00
    Missed or dropped: $21.00
    Overpaid: $0.00
    Paid so far: $0.00

    """

  with_school(
    okafors_school([1, 2, 4, 5], ["filing_window,5 calendar days", "daily_planning,40"], duties),
    () => {
      write_filings("Okafor,2027-01-11,daily planning,filed,2027-01-17,,")
      add_row("filings.csv", "Okafor,2027-01-12,daily planning,filed,2027-01-17,,")
      expect run_command("status school 2027-01-18") == CommandResult { stdout: expected }

      expect okafors_title("--open-on 2027-01-16") == "Okafor is owed $133.00"
      expect okafors_title("--open-on 2027-01-17") == "Okafor is owed $105.00"
      expect okafors_title("--open-on 2027-01-18") == "Okafor is owed $56.00"
      expect okafors_title("--open-on 2027-01-19") == "Okafor is owed $28.00"
    },
  )
}

const paying_for_covers: [Str] = [
  "filing_window,5 school days",
  "daily_planning,40",
  "cover_pay,always",
]

test "cover_pay says whether a cover is paid on a day that meets its minimum" with scenarios {
  duties: [Str] = [
    "2027-01-11,High,cover,2,,",
    "2027-01-12,High,cover,,08:55,09:25",
    "2027-01-13,High,cover,,08:55,09:26",
    "2027-01-14,High,cover,2,,",
    "2027-01-14,High,cover,4,,",
  ]

  for_each_cover = """
    Okafor is owed $161.00
    Date        Claim           Contract  Actual  Payable    Pay  File by     Circumstances
    2027-01-11  daily planning        40      50       50  35.00  2027-01-19  regular bells; cover 08:55-09:45; 50 min lost to covers
    2027-01-12  daily planning        40      70       30  21.00  2027-01-20  regular bells; cover 08:55-09:25; 30 min lost to covers
    2027-01-13  daily planning        40      50       50  35.00  2027-01-21  regular bells; cover 08:55-09:26; 50 min lost to covers
    2027-01-14  daily planning        40       0      100  70.00  2027-01-22  regular bells; cover 08:55-09:45; cover 10:45-11:35; 100 min lost to covers

    Total owed: $161.00

    """

  for_the_shortfall = """
    Okafor is owed $28.00
    Date        Claim           Contract  Actual  Payable    Pay  File by     Circumstances
    2027-01-14  daily planning        40       0       40  28.00  2027-01-22  regular bells; cover 08:55-09:45; cover 10:45-11:35

    Total owed: $28.00

    """

  with_school(okafors_school([1, 3, 5], paying_for_covers, duties), () => {
    expect run_command("report school") == CommandResult { stdout: for_each_cover }
    day = run_command("day school Okafor 2027-01-12").stdout

    replace_in("contract.csv", "always", "Shortfall")
    expect run_command("report school") == CommandResult { stdout: for_the_shortfall }
    expect run_command("day school Okafor 2027-01-12") == CommandResult { stdout: day }

    replace_in("contract.csv", "Shortfall", "yes")
    expect run_command("report school")
      == failure(`contract.csv, line 7: value must be shortfall or always, and not "yes"`)
  })
}

test "a day is paid the larger of its shortfall and its minutes lost to covers" with scenarios {
  terms: [Str] = ["filing_window,5 school days", "daily_planning,40", "cover_pay,ALWAYS"]
  duties: [Str] = ["2027-01-11,High,cover,3,,", "2027-01-12,High,cover,3,,"]
  expected = """
    Okafor is owed $70.00
    Date        Claim           Contract  Actual  Payable    Pay  File by     Circumstances
    2027-01-11  daily planning        40       0       50  35.00  2027-01-19  regular bells; cover 09:50-10:40; 50 min lost to covers
    2027-01-12  daily planning        40       0       40  28.00  2027-01-20  late start bells; cover 10:30-11:00; 30 min lost to covers
    2027-01-13  daily planning        40      30       10   7.00  2027-01-21  late start bells

    Total owed: $70.00

    """

  with_school(okafors_school([1, 2, 4, 5], terms, duties), () => {
    for day in [12, 13] {
      replace_in("calendar.csv", "{day},regular", "{day},late start")
    }

    expect run_command("report school") == CommandResult { stdout: expected }
  })
}

test "only the planning that a one-time cover takes is lost to covers" with scenarios {
  duties: [Str] = [
    "2027-01-11,High,duty,2,,",
    "2027-01-12,High,cover,Lunch,,",
    "2027-01-13,High,cover,,13:30,14:00",
    "2027-01-14,High,duty,,08:55,09:05",
    "2027-01-14,High,cover,,09:35,09:45",
  ]

  expected = """
    Okafor is owed $28.00
    Date        Claim           Contract  Actual  Payable    Pay  File by     Circumstances
    2027-01-12  lunch                 30       0       30  21.00  2027-01-20  regular bells; cover 11:40-12:10
    2027-01-14  daily planning        40      80       10   7.00  2027-01-22  regular bells; duty 08:55-09:05; cover 09:35-09:45; 10 min lost to covers

    Total owed: $28.00

    """

  with_school(okafors_school([1, 3, 5], paying_for_covers, duties), () => {
    write_sheet("assignments.csv", "teacher,building,activity,period,weekdays", [
      "Okafor,High,class,1,", "Okafor,High,class,3,", "Okafor,High,class,5,",
      "Okafor,High,lunch,Lunch,", "Okafor,High,cover,2,Fri",
    ])

    expect run_command("report school") == CommandResult { stdout: expected }
  })
}

test "a cover's travel is paid too, even with no daily minimum" with scenarios {
  terms: [Str] = ["filing_window,5 school days", "cover_pay,always"]
  expected = """
    Okafor is owed $21.00
    Date        Claim           Contract  Actual  Payable    Pay  File by     Circumstances
    2027-01-12  daily planning         0      70       30  21.00  2027-01-20  regular bells; cover 09:05-09:10; travel 08:50-09:05; travel 09:10-09:25; 30 min lost to covers

    Total owed: $21.00

    """

  with_school(okafors_school([1, 3, 5], terms, ["2027-01-12,Middle,cover,,09:05,09:10"]), () => {
    expect run_command("report school") == CommandResult { stdout: expected }
  })
}

test "status follows the pay for covers" with scenarios {
  duties: [Str] = ["2027-01-11,High,cover,2,,", "2027-01-12,High,cover,,08:55,09:25"]
  expected = """
    Okafor
    Date        Claim            Owed   Paid  Credit  Balance  File by     Status
    2027-01-11  daily planning  35.00  28.00    0.00     7.00  2027-01-19  filed
    2027-01-12  daily planning  21.00   0.00    0.00    21.00  2027-01-20  to file

    To file: $21.00
    Awaiting payment: $7.00
    Missed or dropped: $0.00
    Overpaid: $0.00
    Paid so far: $28.00

    """

  with_school(okafors_school([1, 3, 5], paying_for_covers, duties), () => {
    write_filings("Okafor,2027-01-11,daily planning,filed,2027-01-12,,")
    add_row("filings.csv", "Okafor,2027-01-11,daily planning,paid,2027-01-15,28.00,")
    expect run_command("status school 2027-01-19") == CommandResult { stdout: expected }
  })
}

test "another grade's longer period doesn't turn passing time into planning" with scenarios {
  school = School {
    bells: [
      "High,regular,1,8:00,8:45,", "High,regular,2,8:50,9:35,", "High,regular,L,9:40,10:10,",
      "High,regular,1b,8:00,8:50,", "High,regular,Lb,8:55,9:25,", "High,regular,2b,9:30,10:10,",
    ],
    assignments: [
      "Ann,High,planning,1,,", "Ann,High,class,2,,", "Ann,High,lunch,L,,", "Bo,High,class,1,,",
      "Bo,High,planning,2,,", "Bo,High,lunch,L,,",
    ],
  }

  expected = """
    Ann is owed $5.00
    Date        Claim           Contract  Actual  Payable   Pay  File by      Circumstances
    2027-01-11  daily planning        50      45        5  5.00  2027-01-11*  regular bells

    Bo is owed $5.00
    Date        Claim           Contract  Actual  Payable   Pay  File by      Circumstances
    2027-01-11  daily planning        50      45        5  5.00  2027-01-11*  regular bells

    Total owed: $10.00
    * The calendar ends on this day, so the real deadline may be later.

    """

  school.check("report school", expected)
}

test "a longer period is free if it sticks out by eleven minutes, but never around planning"
    with scenarios {
  school = School {
    bells: [
      "High,regular,1,8:00,8:40,", "High,regular,1b,8:00,8:50,", "High,regular,2,8:50,9:35,",
      "High,regular,L,9:40,10:10,", "Middle,regular,1,8:00,8:39,", "Middle,regular,1b,8:00,8:50,",
      "Middle,regular,2,8:50,9:35,", "Middle,regular,L,9:40,10:10,", "Annex,regular,1,8:00,8:30,",
      "Annex,regular,1b,8:00,9:00,", "Annex,regular,2,9:05,9:35,", "Annex,regular,L,9:40,10:10,",
    ],
    assignments: [
      "Ann,High,class,1,,", "Ann,High,lunch,L,,", "Bo,Middle,class,1,,", "Bo,Middle,lunch,L,,",
      "Cy,Annex,planning,1,,", "Cy,Annex,class,2,,", "Cy,Annex,lunch,L,,",
    ],
  }

  expected = """
    Ann is owed $5.00
    Date        Claim           Contract  Actual  Payable   Pay  File by      Circumstances
    2027-01-11  daily planning        50      45        5  5.00  2027-01-11*  regular bells

    Cy is owed $20.00
    Date        Claim           Contract  Actual  Payable    Pay  File by      Circumstances
    2027-01-11  daily planning        50      30       20  20.00  2027-01-11*  regular bells

    Total owed: $25.00
    * The calendar ends on this day, so the real deadline may be later.

    """

  school.check("report school", expected)
}

test "a cover in a building whose day ends later is paid for the planning that it takes"
    with scenarios {
  school = School {
    bells: [
      "High,regular,1,8:00,8:50,", "High,regular,L,8:55,9:25,", "High,regular,2,9:30,10:20,",
      "Middle,regular,1,9:40,10:30,", "Middle,regular,2,10:35,11:25,",
    ],
    assignments: [
      "Ann,High,class,1,,", "Ann,High,lunch,L,,", "Bo,High,class,1,,", "Bo,High,lunch,L,,",
      "Bo,Middle,class,1,,",
    ],
    duties: ["Ann,2027-01-11,Middle,cover,1,,"],
    travel: ["High,Middle,15"],
    contract: usual_terms + ["cover_pay,always"],
  }

  expected = """
    Ann is owed $50.00
    Date        Claim           Contract  Actual  Payable    Pay  File by      Circumstances
    2027-01-11  daily planning        50       0       50  50.00  2027-01-11*  regular bells; cover 09:40-10:30; travel 09:25-09:40; 50 min lost to covers

    Total owed: $50.00
    * The calendar ends on this day, so the real deadline may be later.

    """

  school.check("report school", expected)
}

test "another building's bells stop counting when the teacher's own day ends" with scenarios {
  school = School {
    bells: [
      "High,regular,1,8:00,8:50,", "High,regular,L,8:55,9:25,", "High,regular,2,9:30,11:00,",
      "Middle,regular,1,9:40,10:30,", "Middle,regular,2,10:35,11:25,",
      "Middle,regular,Rally,11:30,12:00,yes",
    ],
    assignments: ["Ann,High,class,1,,", "Ann,High,lunch,L,,"],
    duties: ["Ann,2027-01-11,Middle,duty,1,,"],
    travel: ["High,Middle,15"],
  }

  expected = """
    Ann, 2027-01-11: 25 min of planning, 30 min of unbroken lunch
    08:00-08:50  50  class     High (regular)
    08:50-08:55   5  passing   High (regular)
    08:55-09:25  30  lunch     High (regular)
    09:25-09:40  15  travel    High to Middle
    09:40-10:30  50  duty      Middle (regular)
    10:30-10:35   5  passing   Middle (regular)
    10:35-11:00  25  planning  Middle (regular)

    """

  school.check("day school Ann 2027-01-11", expected)
}

test "an assembly after the teacher's own day isn't shown, and doesn't cut lunch" with scenarios {
  school = School {
    bells: ["High,regular,1,8:00,9:30,", "Middle,regular,Rally,9:00,11:00,yes"],
    assignments: ["Ann,High,class,,8:00,9:00"],
    duties: ["Ann,2027-01-11,Middle,duty,,9:15,10:00", "Ann,2027-01-11,Middle,lunch,,10:00,10:30"],
    travel: ["High,Middle,15"],
  }

  expected = """
    Ann, 2027-01-11: 0 min of planning, 30 min of unbroken lunch
    08:00-09:00  60  class           High (regular)
    09:00-09:15  15  travel          High to Middle
    09:15-09:30  15  duty and Rally  Middle (regular)
    09:30-10:00  30  duty            Middle (regular)
    10:00-10:30  30  lunch           Middle (regular)

    """

  school.check("day school Ann 2027-01-11", expected)
}

test "a wait for a second building's first bell counts toward lunch being due" with scenarios {
  school = School {
    bells: [
      "High,regular,1,8:00,8:50,", "High,regular,L,11:40,12:10,", "Middle,regular,1,10:10,11:45,",
      "Middle,regular,L,11:50,12:20,", "Middle,regular,2,12:25,13:15,",
    ],
    assignments: ["Ann,High,class,1,,", "Ann,Middle,class,1,,", "Ann,Middle,lunch,L,,"],
    duties: ["Ann,2027-01-11,Middle,duty,L,,"],
    travel: ["High,Middle,15"],
    contract: usual_terms + ["shortest_day_with_lunch,315"],
  }

  expected = """
    Ann is owed $30.00
    Date        Claim  Contract  Actual  Payable    Pay  File by      Circumstances
    2027-01-11  lunch        30       0       30  30.00  2027-01-11*  regular bells; duty 11:50-12:20; travel 08:50-09:05

    Total owed: $30.00
    * The calendar ends on this day, so the real deadline may be later.

    """

  school.check("report school", expected)
}

test "a lunch after the last bell doesn't count toward lunch being due" with scenarios {
  school = School {
    bells: ["High,regular,1,8:00,9:35,", "High,regular,2,9:40,11:10,"],
    assignments: [
      "Ann,High,class,1,,", "Ann,High,lunch,,11:10,11:40", "Bo,High,class,1,,",
      "Bo,High,lunch,,11:10,11:40",
    ],
    duties: ["Ann,2027-01-11,High,duty,,11:10,11:25", "Bo,2027-01-11,High,duty,,11:10,11:30"],
    contract: usual_terms + ["shortest_day_with_lunch,210"],
  }

  expected = """
    Bo is owed $20.00
    Date        Claim  Contract  Actual  Payable    Pay  File by      Circumstances
    2027-01-11  lunch        30      10       20  20.00  2027-01-11*  regular bells; duty 11:10-11:30

    Total owed: $20.00
    * The calendar ends on this day, so the real deadline may be later.

    """

  school.check("report school", expected)
}

test "a drill takes only its own minutes from a free period that holds homeroom" with scenarios {
  school = School {
    bells: [
      "High,regular,1,8:00,9:10,", "High,regular,HR,8:00,8:10,", "High,regular,2,9:15,10:15,",
      "High,regular,L,10:20,10:50,", "High,regular,Drill,9:00,9:10,yes",
    ],
    assignments: ["Ann,High,class,HR,,", "Ann,High,class,2,,", "Ann,High,lunch,L,,"],
  }

  expected = """
    Ann, 2027-01-11: 50 min of planning, 30 min of unbroken lunch
    08:00-08:10  10  class     High (regular)
    08:10-09:00  50  planning  High (regular)
    09:00-09:10  10  Drill     High (regular)
    09:10-09:15   5  passing   High (regular)
    09:15-10:15  60  class     High (regular)
    10:15-10:20   5  passing   High (regular)
    10:20-10:50  30  lunch     High (regular)

    """

  school.check("day school Ann 2027-01-11", expected)
}

test "a schedule that's misspelled in one row of the bells is warned of" with scenarios {
  school = School {
    bells: ["High,regular,1,8:00,8:50,", "High,regualr,2,8:55,9:45,", "High,regular,L,9:50,10:20,"],
    assignments: ["Ann,High,class,1,,", "Ann,High,lunch,L,,"],
  }

  expected = """
    Ann is owed $50.00
    Date        Claim           Contract  Actual  Payable    Pay  File by      Circumstances
    2027-01-11  daily planning        50       0       50  50.00  2027-01-11*  regular bells

    Total owed: $50.00
    * The calendar ends on this day, so the real deadline may be later.

    """

  school.check("report school", expected, [
    `no date uses the schedule "regualr" at High, and a schedule in use there has none of its periods. Check its spelling in bells.csv.`,
  ])
}
