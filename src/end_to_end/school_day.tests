// What `day` prints, and which bells are within a teacher's own school day.
import server/scenarios { CommandResult, run_command }
import ./harness { School, failure, usual_terms, with_example }

test "a day shows where each minute went" with scenarios {
  expected = """
    Reyes, 2027-01-26: 25 min of planning, 30 min of unbroken lunch
    08:00-08:50  50  class (Band)        High (regular)
    08:50-08:55   5  passing             High (regular)
    08:55-09:10  15  too short to count  High (regular)
    09:10-09:20  10  duty (fire drill)   High (regular)
    09:20-09:45  25  planning            High (regular)
    09:45-09:50   5  passing             High (regular)
    09:50-10:40  50  class (Choir)       High (regular)
    10:40-10:45   5  passing             High (regular)
    10:45-11:35  50  class (Theory)      High (regular)
    11:35-11:40   5  passing             High (regular)
    11:40-12:10  30  lunch               High (regular)
    12:10-12:25  15  travel              High to Middle
    12:25-13:15  50  class (Band)        Middle (regular)

    """

  with_example(() => {
    expect run_command("day school Reyes 2027-01-26") == CommandResult { stdout: expected }
    expect run_command("day school okafor 2027-01-22").stdout.contains("10:40-11:35  55  Pep rally")
    expect run_command("day school Reyes 2027-01-18")
      == failure("2027-01-18 isn't a workday for Reyes")
  })
}

test "another building's bells stop counting when the teacher's own day ends" with scenarios {
  school = School {
    bells: [
      "High,regular,1,8:00,8:50,", "High,regular,L,8:55,9:25,", "High,regular,2,9:30,11:00,",
      "Middle,regular,1,9:40,10:30,", "Middle,regular,2,10:35,11:25,",
      "Middle,regular,Rally,11:30,12:00,yes",
    ],
    assignments: ["Ann,High,class,1,,", "Ann,High,lunch,L,,"],
    duties: ["Ann,2027-01-11,Middle,duty,1,,"],
    travel: ["High,Middle,15"],
  }

  expected = """
    Ann, 2027-01-11: 25 min of planning, 30 min of unbroken lunch
    08:00-08:50  50  class     High (regular)
    08:50-08:55   5  passing   High (regular)
    08:55-09:25  30  lunch     High (regular)
    09:25-09:40  15  travel    High to Middle
    09:40-10:30  50  duty      Middle (regular)
    10:30-10:35   5  passing   Middle (regular)
    10:35-11:00  25  planning  Middle (regular)

    """

  school.check("day school Ann 2027-01-11", expected)
}

test "an assembly after the teacher's own day isn't shown, and doesn't cut lunch" with scenarios {
  school = School {
    bells: ["High,regular,1,8:00,9:30,", "Middle,regular,Rally,9:00,11:00,yes"],
    assignments: ["Ann,High,class,,8:00,9:00"],
    duties: ["Ann,2027-01-11,Middle,duty,,9:15,10:00", "Ann,2027-01-11,Middle,lunch,,10:00,10:30"],
    travel: ["High,Middle,15"],
  }

  expected = """
    Ann, 2027-01-11: 0 min of planning, 30 min of unbroken lunch
    08:00-09:00  60  class           High (regular)
    09:00-09:15  15  travel          High to Middle
    09:15-09:30  15  duty and Rally  Middle (regular)
    09:30-10:00  30  duty            Middle (regular)
    10:00-10:30  30  lunch           Middle (regular)

    """

  school.check("day school Ann 2027-01-11", expected)
}

test "a cover in a building whose day ends later is paid for the planning that it takes"
    with scenarios {
  school = School {
    bells: [
      "High,regular,1,8:00,8:50,", "High,regular,L,8:55,9:25,", "High,regular,2,9:30,10:20,",
      "Middle,regular,1,9:40,10:30,", "Middle,regular,2,10:35,11:25,",
    ],
    assignments: [
      "Ann,High,class,1,,", "Ann,High,lunch,L,,", "Bo,High,class,1,,", "Bo,High,lunch,L,,",
      "Bo,Middle,class,1,,",
    ],
    duties: ["Ann,2027-01-11,Middle,cover,1,,"],
    travel: ["High,Middle,15"],
    contract: usual_terms + ["cover_pay,always"],
  }

  expected = """
    Ann is owed $50.00
    Date        Claim           Contract  Actual  Payable    Pay  File by      Circumstances
    2027-01-11  daily planning        50       0       50  50.00  2027-01-11*  regular bells; cover 09:40-10:30; travel 09:25-09:40; 50 min lost to covers

    Total owed: $50.00
    * The calendar ends on this day, so the real deadline may be later.

    """

  school.check("report school", expected)
}
