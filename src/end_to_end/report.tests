// What `report` prints, and its options.
import server/scenarios { CommandResult, run_command }
import ./harness { School, anns_school, failure, okafors_title, with_example }

test "the example's report" with scenarios {
  expected = """
    Okafor is owed $91.00
    Date        Claim            Contract  Actual  Payable    Pay  File by     Circumstances
    2027-01-12  daily planning         40      30       10   7.00  2027-01-20  late start bells
    2027-01-14  daily planning         40       0       40  28.00  2027-01-22  regular bells; cover (for Chen) 09:50-10:40
    2027-01-14  teaching run          170     215       45  31.50  2027-01-22  08:00-11:35; regular bells; cover (for Chen) 09:50-10:40
    2027-01-15  weekly planning       250     180       20  14.00  2027-01-25  5-day week; 50 min paid daily
    2027-01-22  daily planning         40      35        5   3.50  2027-01-29  assembly bells
    2027-01-22  weekly planning       200     185       10   7.00  2027-01-29  4-day week; 5 min paid daily

    Reyes is owed $52.50
    Date        Claim            Contract  Actual  Payable    Pay  File by      Circumstances
    2027-01-12  daily planning         40      30       10   7.00  2027-01-20   late start bells; travel 12:00-12:15
    2027-01-12  lunch                  30      20       10  10.50  2027-01-20   late start bells; travel 12:00-12:15
    2027-01-15  weekly planning       250     230       10   7.00  2027-01-25   5-day week; 10 min paid daily
    2027-01-22  daily planning         40      35        5   3.50  2027-01-29   assembly bells; regular bells; travel 12:10-12:25
    2027-01-22  weekly planning       200     185       10   7.00  2027-01-29   4-day week; 5 min paid daily
    2027-01-26  daily planning         40      25       15  10.50  2027-01-29*  regular bells; duty (fire drill) 09:10-09:20; travel 12:10-12:25
    2027-01-29  weekly planning       250     225       10   7.00  2027-01-29*  5-day week; 15 min paid daily

    Total owed: $143.50
    * The calendar ends on this day, so the real deadline may be later.

    """

  with_example(() => {
    expect run_command("report school") == CommandResult { stdout: expected }
  })
}

test "one teacher's grievances as CSV" with scenarios {
  expected = """
    \u{feff}Teacher,Date,Claim,Contract,Actual,Payable,Pay,File by,Circumstances,Deadline may be later
    "Reyes","2027-01-22","daily planning","40","35","5","3.50","2027-01-29","assembly bells; regular bells; travel 12:10-12:25","no"
    "Reyes","2027-01-22","weekly planning","200","185","10","7.00","2027-01-29","4-day week; 5 min paid daily","no"
    "Reyes","2027-01-26","daily planning","40","25","15","10.50","2027-01-29","regular bells; duty (fire drill) 09:10-09:20; travel 12:10-12:25","yes"

    """

  with_example(() => {
    expect run_command("report school --csv --teacher reyes --from 2027-01-22 --to 2027-01-26")
      == CommandResult { stdout: expected }
    expect run_command("report school --teacher Chen")
      == failure("no assignment is for a teacher named Chen")
  })
}

test "splitting a week between two reports doesn't change what's owed" with scenarios {
  with_example(() => {
    expect okafors_title("--to 2027-01-14") == "Okafor is owed $66.50"
    expect okafors_title("--from 2027-01-15") == "Okafor is owed $24.50"
    expect run_command("report school --from 2027-01-15 --to 2027-01-14").exit_code == 2
  })
}

test "a day lists its planning, then its lunch, then its runs in order, and then its week"
    with scenarios {
  school = School {
    ..anns_school(),
    duties: [
      "Ann,2027-01-14,High,cover,,10:30,12:01", "Ann,2027-01-14,High,duty,,9:50,9:55",
      "Ann,2027-01-14,High,cover,2,,",
    ],
    days: [11, 12, 13, 14, 19, 20, 21],
    contract: [
      "daily_planning,50",
      "shortest_planning,20",
      "lunch,30",
      "hourly_rate,60",
      "filing_window,2 school days",
      "weekly_planning,250",
      "short_weeks,4=190",
      "longest_run,90",
      "shortest_break,10",
      "run_hourly_rate,37.50",
    ],
  }

  expected = """
    Ann is owed $165.01
    Date        Claim            Contract  Actual  Payable     Pay  File by      Circumstances
    2027-01-14  daily planning         50       0       50   50.00  2027-01-20   regular bells; cover 08:55-09:45; duty 09:50-09:55; cover 10:30-12:01
    2027-01-14  lunch                  30      25        5    5.00  2027-01-20   regular bells; cover 08:55-09:45; duty 09:50-09:55; cover 10:30-12:01
    2027-01-14  teaching run           90     105       15    9.38  2027-01-20   08:00-09:45; regular bells; cover 08:55-09:45; duty 09:50-09:55; cover 10:30-12:01
    2027-01-14  teaching run           90      91        1    0.63  2027-01-20   10:30-12:01; regular bells; cover 08:55-09:45; duty 09:50-09:55; cover 10:30-12:01
    2027-01-14  weekly planning       190     150        0    0.00  2027-01-20   4-day week; 40 min paid daily
    2027-01-21  weekly planning       250     150      100  100.00  2027-01-21*  3-day week

    Total owed: $165.01
    * The calendar ends on this day, so the real deadline may be later.

    """

  school.check("report school", expected)
}
