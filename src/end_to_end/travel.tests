// When a teacher moves between buildings, and what that costs them.
import server/scenarios { CommandResult, run_command }
import ./harness {
  School, add_row, hall_duty, hall_duty_warning, lunds_school, warned, with_example,
}

test "an evening duty in another building doesn't move a teacher there at midday" with scenarios {
  expected = """
    Okafor is owed $80.50
    Date        Claim            Contract  Actual  Payable    Pay  File by     Circumstances
    2027-01-12  daily planning         40      30       10   7.00  2027-01-20  late start bells
    2027-01-14  daily planning         40       0       40  28.00  2027-01-22  regular bells; cover (for Chen) 09:50-10:40; duty (concert) 19:00-20:00; travel 18:45-19:00
    2027-01-14  teaching run          170     215       45  31.50  2027-01-22  08:00-11:35; regular bells; cover (for Chen) 09:50-10:40; duty (concert) 19:00-20:00; travel 18:45-19:00
    2027-01-15  weekly planning       250     180       20  14.00  2027-01-25  5-day week; 50 min paid daily

    Total owed: $80.50

    """

  with_example(() => {
    add_row("bells.csv", "Middle,regular,6,13:20,14:10,")
    add_row("duties.csv", "Okafor,2027-01-14,Middle,,19:00,20:00,duty,concert")
    expect run_command("report school --teacher Okafor --to 2027-01-15")
      == CommandResult { stdout: expected }
  })
}

test "a teacher leaves just in time for work that starts at or after the last bell" with scenarios {
  school = School {
    ..lunds_school(),
    bells: [
      "High,regular,1,10:45,11:35,", "High,regular,Lunch,11:40,12:10,",
      "High,regular,2,12:15,13:05,", "Annex,regular,1,10:45,11:35,",
    ],
    assignments: ["Lund,High,class,1,,", "Lund,High,lunch,Lunch,,"],
    duties: [
      "Lund,2027-01-11,Annex,duty,,19:00,20:00", "Lund,2027-01-12,Annex,duty,,13:05,13:30",
      "Lund,2027-01-13,Annex,duty,,13:04,13:30", "Lund,2027-01-14,High,duty,,12:55,13:10",
      "Lund,2027-01-14,Annex,duty,,13:15,14:00",
    ],
  }

  expected = """
    Lund is owed $75.00
    Date        Claim           Contract  Actual  Payable    Pay  File by     Circumstances
    2027-01-12  daily planning        50      35       15  15.00  2027-01-13  regular bells; duty 13:05-13:30; travel 12:50-13:05
    2027-01-13  daily planning        50       0       50  50.00  2027-01-14  regular bells; duty 13:04-13:30; travel 12:10-12:25
    2027-01-14  daily planning        50      40       10  10.00  2027-01-15  regular bells; duty 12:55-13:10; duty 13:15-14:00; travel 13:10-13:25

    Total owed: $75.00

    """

  school.check("report school", expected)
}

test "nobody is paid for driving to a duty that's already over" with scenarios {
  with_example(() => {
    add_row("duties.csv", hall_duty)
    expect run_command("report school --teacher Okafor --from 2027-01-13 --to 2027-01-13")
      == warned("No shortfalls to list.\n", [hall_duty_warning])
  })
}

test "a teacher travels for a minute of work, and work that they miss still counts" with scenarios {
  school = lunds_school(duties: [
    "Lund,2027-01-11,Annex,duty,,8:55,9:05", "Lund,2027-01-12,Annex,duty,,8:55,9:06",
  ])
  expected = """
    Lund is owed $36.00
    Date        Claim           Contract  Actual  Payable    Pay  File by     Circumstances
    2027-01-11  daily planning        50      40       10  10.00  2027-01-12  regular bells; duty 08:55-09:05
    2027-01-12  daily planning        50      24       26  26.00  2027-01-13  regular bells; duty 08:55-09:06; travel 08:50-09:05; travel 09:06-09:21

    Total owed: $36.00

    """

  school.check("report school", expected, [
    "on 2027-01-11, Lund never reaches duty 08:55-09:05 at Annex. Check its building, date and time.",
  ])
}

test "planning far from an after-school duty is kept, if the day ends nearby" with scenarios {
  school = School {
    bells: [
      "High,regular,1,8:00,8:50,", "High,regular,2,8:55,9:45,", "High,regular,3,9:50,10:40,",
      "Middle,regular,1,8:00,8:50,", "Middle,regular,2,8:55,9:45,", "Middle,regular,3,9:50,10:40,",
      "Annex,regular,1,8:00,8:50,",
    ],
    assignments: ["Ann,High,class,1,,", "Ann,Middle,planning,3,,", "Ann,High,class,,10:30,10:40"],
    duties: ["Ann,2027-01-11,Annex,duty,,10:50,11:30"],
    travel: ["High,Middle,15", "High,Annex,10", "Middle,Annex,90"],
  }

  expected = """
    Ann, 2027-01-11: 65 min of planning, 0 min of unbroken lunch
    08:00-08:50  50  class     High (regular)
    08:50-09:05  15  travel    High to Middle
    09:05-09:45  40  planning  Middle (regular)
    09:45-09:50   5  passing   Middle (regular)
    09:50-10:15  25  planning  Middle (regular)
    10:15-10:30  15  travel    Middle to High
    10:30-10:40  10  class     High (regular)
    10:40-10:50  10  travel    High to Annex
    10:50-11:30  40  duty      Annex (regular)

    """

  school.check("day school Ann 2027-01-11", expected)
}

test "work that a teacher never reaches doesn't keep them from lunch where they are"
    with scenarios {
  school = School {
    bells: [
      "High,regular,1,8:00,8:50,", "High,regular,L,8:55,9:25,", "Middle,regular,1,8:00,8:50,",
      "Middle,regular,2,9:40,10:30,",
    ],
    assignments: ["Ann,High,class,1,,", "Ann,High,lunch,L,,", "Ann,Middle,class,2,,"],
    duties: ["Ann,2027-01-11,Middle,duty,,8:50,9:00"],
    travel: ["High,Middle,15"],
  }

  expected = """
    Ann, 2027-01-11: 0 min of planning, 25 min of unbroken lunch
    08:00-08:50  50  class   High (regular)
    08:50-09:00  10  duty    High (regular)
    09:00-09:25  25  lunch   High (regular)
    09:25-09:40  15  travel  High to Middle
    09:40-10:30  50  class   Middle (regular)

    """

  school.check("day school Ann 2027-01-11", expected)
}
