// Which periods are a teacher's, when the bells list several at once.
import server/scenarios
import ./harness { School }

test "another grade's longer period doesn't turn passing time into planning" with scenarios {
  school = School {
    bells: [
      "High,regular,1,8:00,8:45,", "High,regular,2,8:50,9:35,", "High,regular,L,9:40,10:10,",
      "High,regular,1b,8:00,8:50,", "High,regular,Lb,8:55,9:25,", "High,regular,2b,9:30,10:10,",
    ],
    assignments: [
      "Ann,High,planning,1,,", "Ann,High,class,2,,", "Ann,High,lunch,L,,", "Bo,High,class,1,,",
      "Bo,High,planning,2,,", "Bo,High,lunch,L,,",
    ],
  }

  expected = """
    Ann is owed $5.00
    Date        Claim           Contract  Actual  Payable   Pay  File by      Circumstances
    2027-01-11  daily planning        50      45        5  5.00  2027-01-11*  regular bells

    Bo is owed $5.00
    Date        Claim           Contract  Actual  Payable   Pay  File by      Circumstances
    2027-01-11  daily planning        50      45        5  5.00  2027-01-11*  regular bells

    Total owed: $10.00
    * The calendar ends on this day, so the real deadline may be later.

    """

  school.check("report school", expected)
}

test "a longer period is free if it sticks out by eleven minutes, but never around planning"
    with scenarios {
  school = School {
    bells: [
      "High,regular,1,8:00,8:40,", "High,regular,1b,8:00,8:50,", "High,regular,2,8:50,9:35,",
      "High,regular,L,9:40,10:10,", "Middle,regular,1,8:00,8:39,", "Middle,regular,1b,8:00,8:50,",
      "Middle,regular,2,8:50,9:35,", "Middle,regular,L,9:40,10:10,", "Annex,regular,1,8:00,8:30,",
      "Annex,regular,1b,8:00,9:00,", "Annex,regular,2,9:05,9:35,", "Annex,regular,L,9:40,10:10,",
    ],
    assignments: [
      "Ann,High,class,1,,", "Ann,High,lunch,L,,", "Bo,Middle,class,1,,", "Bo,Middle,lunch,L,,",
      "Cy,Annex,planning,1,,", "Cy,Annex,class,2,,", "Cy,Annex,lunch,L,,",
    ],
  }

  expected = """
    Ann is owed $5.00
    Date        Claim           Contract  Actual  Payable   Pay  File by      Circumstances
    2027-01-11  daily planning        50      45        5  5.00  2027-01-11*  regular bells

    Cy is owed $20.00
    Date        Claim           Contract  Actual  Payable    Pay  File by      Circumstances
    2027-01-11  daily planning        50      30       20  20.00  2027-01-11*  regular bells

    Total owed: $25.00
    * The calendar ends on this day, so the real deadline may be later.

    """

  school.check("report school", expected)
}

test "a drill takes only its own minutes from a free period that holds homeroom" with scenarios {
  school = School {
    bells: [
      "High,regular,1,8:00,9:10,", "High,regular,HR,8:00,8:10,", "High,regular,2,9:15,10:15,",
      "High,regular,L,10:20,10:50,", "High,regular,Drill,9:00,9:10,yes",
    ],
    assignments: ["Ann,High,class,HR,,", "Ann,High,class,2,,", "Ann,High,lunch,L,,"],
  }

  expected = """
    Ann, 2027-01-11: 50 min of planning, 30 min of unbroken lunch
    08:00-08:10  10  class     High (regular)
    08:10-09:00  50  planning  High (regular)
    09:00-09:10  10  Drill     High (regular)
    09:10-09:15   5  passing   High (regular)
    09:15-10:15  60  class     High (regular)
    10:15-10:20   5  passing   High (regular)
    10:20-10:50  30  lunch     High (regular)

    """

  school.check("day school Ann 2027-01-11", expected)
}
