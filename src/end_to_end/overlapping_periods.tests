// Which periods are a teacher's, when the bells list several at once.
import server/scenarios
import ./harness { School }

test "another grade's longer period doesn't turn passing time into planning" with scenarios {
  school = School {
    bells: [
      "High,regular,1,8:00,8:45,", "High,regular,2,8:50,9:35,", "High,regular,L,9:40,10:10,",
      "High,regular,1b,8:00,8:50,", "High,regular,Lb,8:55,9:25,", "High,regular,2b,9:30,10:10,",
    ],
    assignments: [
      "Ann,High,planning,1,,", "Ann,High,class,2,,", "Ann,High,lunch,L,,", "Bo,High,class,1,,",
      "Bo,High,planning,2,,", "Bo,High,lunch,L,,",
    ],
  }

  expected = """
    Ann is owed $5.00
    Date        Claim           Contract  Actual  Payable   Pay  File by      Circumstances
    2027-01-11  daily planning        50      45        5  5.00  2027-01-11*  regular bells

    Bo is owed $5.00
    Date        Claim           Contract  Actual  Payable   Pay  File by      Circumstances
    2027-01-11  daily planning        50      45        5  5.00  2027-01-11*  regular bells

    Total owed: $10.00
    * The calendar ends on this day, so the real deadline may be later.

    """

  school.check("report school", expected)
}

test "a longer period is free if it sticks out by eleven minutes, but never around planning"
    with scenarios {
  school = School {
    bells: [
      "High,regular,1,8:00,8:40,", "High,regular,1b,8:00,8:50,", "High,regular,2,8:50,9:35,",
      "High,regular,L,9:40,10:10,", "Middle,regular,1,8:00,8:39,", "Middle,regular,1b,8:00,8:50,",
      "Middle,regular,2,8:50,9:35,", "Middle,regular,L,9:40,10:10,", "Annex,regular,1,8:00,8:30,",
      "Annex,regular,1b,8:00,9:00,", "Annex,regular,2,9:05,9:35,", "Annex,regular,L,9:40,10:10,",
    ],
    assignments: [
      "Ann,High,class,1,,", "Ann,High,lunch,L,,", "Bo,Middle,class,1,,", "Bo,Middle,lunch,L,,",
      "Cy,Annex,planning,1,,", "Cy,Annex,class,2,,", "Cy,Annex,lunch,L,,",
    ],
  }

  expected = """
    Ann is owed $5.00
    Date        Claim           Contract  Actual  Payable   Pay  File by      Circumstances
    2027-01-11  daily planning        50      45        5  5.00  2027-01-11*  regular bells

    Cy is owed $20.00
    Date        Claim           Contract  Actual  Payable    Pay  File by      Circumstances
    2027-01-11  daily planning        50      30       20  20.00  2027-01-11*  regular bells

    Total owed: $25.00
    * The calendar ends on this day, so the real deadline may be later.

    """

  school.check("report school", expected)
}

test "a drill takes only its own minutes from a free period that holds homeroom" with scenarios {
  school = School {
    bells: [
      "High,regular,1,8:00,9:10,", "High,regular,HR,8:00,8:10,", "High,regular,2,9:15,10:15,",
      "High,regular,L,10:20,10:50,", "High,regular,Drill,9:00,9:10,yes",
    ],
    assignments: ["Ann,High,class,HR,,", "Ann,High,class,2,,", "Ann,High,lunch,L,,"],
  }

  expected = """
    Ann, 2027-01-11: 50 min of planning, 30 min of unbroken lunch
    08:00-08:10  10  class     High (regular)
    08:10-09:00  50  planning  High (regular)
    09:00-09:10  10  Drill     High (regular)
    09:10-09:15   5  passing   High (regular)
    09:15-10:15  60  class     High (regular)
    10:15-10:20   5  passing   High (regular)
    10:20-10:50  30  lunch     High (regular)

    """

  school.check("day school Ann 2027-01-11", expected)
}

test "a long period is free around lunch waves, but not as a double period or a class"
    with scenarios {
  school = School {
    bells: [
      "High,regular,4,11:00,12:30,", "High,regular,LA,11:00,11:30,", "High,regular,LB,12:00,12:30,",
      "Middle,regular,4,11:00,11:45,", "Middle,regular,5,11:50,12:35,",
      "Middle,regular,Lab,11:00,12:35,", "Annex,regular,4,11:00,12:30,",
      "Annex,regular,L,11:30,12:00,", "West,regular,LA,11:00,11:30,",
      "West,regular,4A,11:35,12:25,", "West,regular,4B,11:00,11:50,",
      "West,regular,LB,11:55,12:25,",
    ],
    assignments: [
      "Ann,High,lunch,LA,,", "Bo,Middle,lunch,,11:00,11:45", "Cy,Annex,class,4,,",
      "Cy,Annex,lunch,L,,", "Di,West,lunch,,13:00,13:30",
    ],
    contract: [
      "daily_planning,90",
      "shortest_planning,20",
      "lunch,30",
      "hourly_rate,60",
      "filing_window,10 school days",
    ],
  }

  expected = """
    Ann is owed $30.00
    Date        Claim           Contract  Actual  Payable    Pay  File by      Circumstances
    2027-01-11  daily planning        90      60       30  30.00  2027-01-11*  regular bells

    Bo is owed $45.00
    Date        Claim           Contract  Actual  Payable    Pay  File by      Circumstances
    2027-01-11  daily planning        90      45       45  45.00  2027-01-11*  regular bells

    Cy is owed $90.00
    Date        Claim           Contract  Actual  Payable    Pay  File by      Circumstances
    2027-01-11  daily planning        90       0       90  90.00  2027-01-11*  regular bells

    Di is owed $10.00
    Date        Claim           Contract  Actual  Payable    Pay  File by      Circumstances
    2027-01-11  daily planning        90      80       10  10.00  2027-01-11*  regular bells

    Total owed: $175.00
    * The calendar ends on this day, so the real deadline may be later.

    """

  school.check("report school", expected)
}
