// What `report` prints, and its options.
import server/scenarios { CommandResult, run_command }
import ./harness { failure, okafors_title, with_example }

test "the example's report" with scenarios {
  expected = """
    Okafor is owed $91.00
    Date        Claim            Contract  Actual  Payable    Pay  File by     Circumstances
    2027-01-12  daily planning         40      30       10   7.00  2027-01-20  late start bells
    2027-01-14  daily planning         40       0       40  28.00  2027-01-22  regular bells; cover (for Chen) 09:50-10:40
    2027-01-14  teaching run          170     215       45  31.50  2027-01-22  08:00-11:35; regular bells; cover (for Chen) 09:50-10:40
    2027-01-15  weekly planning       250     180       20  14.00  2027-01-25  5-day week; 50 min paid daily
    2027-01-22  daily planning         40      35        5   3.50  2027-01-29  assembly bells
    2027-01-22  weekly planning       200     185       10   7.00  2027-01-29  4-day week; 5 min paid daily

    Reyes is owed $52.50
    Date        Claim            Contract  Actual  Payable    Pay  File by      Circumstances
    2027-01-12  daily planning         40      30       10   7.00  2027-01-20   late start bells; travel 12:00-12:15
    2027-01-12  lunch                  30      20       10  10.50  2027-01-20   late start bells; travel 12:00-12:15
    2027-01-15  weekly planning       250     230       10   7.00  2027-01-25   5-day week; 10 min paid daily
    2027-01-22  daily planning         40      35        5   3.50  2027-01-29   assembly bells; regular bells; travel 12:10-12:25
    2027-01-22  weekly planning       200     185       10   7.00  2027-01-29   4-day week; 5 min paid daily
    2027-01-26  daily planning         40      25       15  10.50  2027-01-29*  regular bells; duty (fire drill) 09:10-09:20; travel 12:10-12:25
    2027-01-29  weekly planning       250     225       10   7.00  2027-01-29*  5-day week; 15 min paid daily

    Total owed: $143.50
    * The calendar ends on this day, so the real deadline may be later.

    """

  with_example(() => {
    expect run_command("report school") == CommandResult { stdout: expected }
  })
}

test "one teacher's grievances as CSV" with scenarios {
  expected = """
    \u{feff}Teacher,Date,Claim,Contract,Actual,Payable,Pay,File by,Circumstances,Deadline may be later
    "Reyes","2027-01-22","daily planning","40","35","5","3.50","2027-01-29","assembly bells; regular bells; travel 12:10-12:25","no"
    "Reyes","2027-01-22","weekly planning","200","185","10","7.00","2027-01-29","4-day week; 5 min paid daily","no"
    "Reyes","2027-01-26","daily planning","40","25","15","10.50","2027-01-29","regular bells; duty (fire drill) 09:10-09:20; travel 12:10-12:25","yes"

    """

  with_example(() => {
    expect run_command("report school --csv --teacher reyes --from 2027-01-22 --to 2027-01-26")
      == CommandResult { stdout: expected }
    expect run_command("report school --teacher Chen")
      == failure("no assignment is for a teacher named Chen")
  })
}

test "splitting a week between two reports doesn't change what's owed" with scenarios {
  with_example(() => {
    expect okafors_title("--to 2027-01-14") == "Okafor is owed $66.50"
    expect okafors_title("--from 2027-01-15") == "Okafor is owed $24.50"
    expect run_command("report school --from 2027-01-15 --to 2027-01-14").exit_code == 2
  })
}
