// Whether a day is long enough for lunch to be due.
import server/scenarios
import ./harness { School, usual_terms }

test "a wait for a second building's first bell counts toward lunch being due" with scenarios {
  school = School {
    bells: [
      "High,regular,1,8:00,8:50,", "High,regular,L,11:40,12:10,", "Middle,regular,1,10:10,11:45,",
      "Middle,regular,L,11:50,12:20,", "Middle,regular,2,12:25,13:15,",
    ],
    assignments: ["Ann,High,class,1,,", "Ann,Middle,class,1,,", "Ann,Middle,lunch,L,,"],
    duties: ["Ann,2027-01-11,Middle,duty,L,,"],
    travel: ["High,Middle,15"],
    contract: usual_terms + ["shortest_day_with_lunch,315"],
  }

  expected = """
    Ann is owed $30.00
    Date        Claim  Contract  Actual  Payable    Pay  File by      Circumstances
    2027-01-11  lunch        30       0       30  30.00  2027-01-11*  regular bells; duty 11:50-12:20; travel 08:50-09:05

    Total owed: $30.00
    * The calendar ends on this day, so the real deadline may be later.

    """

  school.check("report school", expected)
}

test "a lunch after the last bell doesn't count toward lunch being due" with scenarios {
  school = School {
    bells: ["High,regular,1,8:00,9:35,", "High,regular,2,9:40,11:10,"],
    assignments: [
      "Ann,High,class,1,,", "Ann,High,lunch,,11:10,11:40", "Bo,High,class,1,,",
      "Bo,High,lunch,,11:10,11:40",
    ],
    duties: ["Ann,2027-01-11,High,duty,,11:10,11:25", "Bo,2027-01-11,High,duty,,11:10,11:30"],
    contract: usual_terms + ["shortest_day_with_lunch,210"],
  }

  expected = """
    Bo is owed $20.00
    Date        Claim  Contract  Actual  Payable    Pay  File by      Circumstances
    2027-01-11  lunch        30      10       20  20.00  2027-01-11*  regular bells; duty 11:10-11:30

    Total owed: $20.00
    * The calendar ends on this day, so the real deadline may be later.

    """

  school.check("report school", expected)
}
