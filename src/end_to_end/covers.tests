// What a contract with `cover_pay` pays for one-time covers.
import server/scenarios { CommandResult, run_command }
import ./harness {
  add_row, failure, okafors_school, replace_in, with_school, write_filings, write_sheet,
}

const paying_for_covers: [Str] = [
  "filing_window,5 school days",
  "daily_planning,40",
  "cover_pay,always",
]

test "cover_pay says whether a cover is paid on a day that meets its minimum" with scenarios {
  duties: [Str] = [
    "2027-01-11,High,cover,2,,",
    "2027-01-12,High,cover,,08:55,09:25",
    "2027-01-13,High,cover,,08:55,09:26",
    "2027-01-14,High,cover,2,,",
    "2027-01-14,High,cover,4,,",
  ]

  for_each_cover = """
    Okafor is owed $161.00
    Date        Claim           Contract  Actual  Payable    Pay  File by     Circumstances
    2027-01-11  daily planning        40      50       50  35.00  2027-01-19  regular bells; cover 08:55-09:45; 50 min lost to covers
    2027-01-12  daily planning        40      70       30  21.00  2027-01-20  regular bells; cover 08:55-09:25; 30 min lost to covers
    2027-01-13  daily planning        40      50       50  35.00  2027-01-21  regular bells; cover 08:55-09:26; 50 min lost to covers
    2027-01-14  daily planning        40       0      100  70.00  2027-01-22  regular bells; cover 08:55-09:45; cover 10:45-11:35; 100 min lost to covers

    Total owed: $161.00

    """

  for_the_shortfall = """
    Okafor is owed $28.00
    Date        Claim           Contract  Actual  Payable    Pay  File by     Circumstances
    2027-01-14  daily planning        40       0       40  28.00  2027-01-22  regular bells; cover 08:55-09:45; cover 10:45-11:35

    Total owed: $28.00

    """

  with_school(okafors_school([1, 3, 5], paying_for_covers, duties), () => {
    expect run_command("report school") == CommandResult { stdout: for_each_cover }
    day = run_command("day school Okafor 2027-01-12").stdout

    replace_in("contract.csv", "always", "Shortfall")
    expect run_command("report school") == CommandResult { stdout: for_the_shortfall }
    expect run_command("day school Okafor 2027-01-12") == CommandResult { stdout: day }

    replace_in("contract.csv", "Shortfall", "yes")
    expect run_command("report school")
      == failure(`contract.csv, line 7: value must be shortfall or always, and not "yes"`)
  })
}

test "a day is paid the larger of its shortfall and its minutes lost to covers" with scenarios {
  terms: [Str] = ["filing_window,5 school days", "daily_planning,40", "cover_pay,ALWAYS"]
  duties: [Str] = ["2027-01-11,High,cover,3,,", "2027-01-12,High,cover,3,,"]
  expected = """
    Okafor is owed $70.00
    Date        Claim           Contract  Actual  Payable    Pay  File by     Circumstances
    2027-01-11  daily planning        40       0       50  35.00  2027-01-19  regular bells; cover 09:50-10:40; 50 min lost to covers
    2027-01-12  daily planning        40       0       40  28.00  2027-01-20  late start bells; cover 10:30-11:00; 30 min lost to covers
    2027-01-13  daily planning        40      30       10   7.00  2027-01-21  late start bells

    Total owed: $70.00

    """

  with_school(okafors_school([1, 2, 4, 5], terms, duties), () => {
    for day in [12, 13] {
      replace_in("calendar.csv", "{day},regular", "{day},late start")
    }

    expect run_command("report school") == CommandResult { stdout: expected }
  })
}

test "only the planning that a one-time cover takes is lost to covers" with scenarios {
  duties: [Str] = [
    "2027-01-11,High,duty,2,,",
    "2027-01-12,High,cover,Lunch,,",
    "2027-01-13,High,cover,,13:30,14:00",
    "2027-01-14,High,duty,,08:55,09:05",
    "2027-01-14,High,cover,,09:35,09:45",
  ]

  expected = """
    Okafor is owed $28.00
    Date        Claim           Contract  Actual  Payable    Pay  File by     Circumstances
    2027-01-12  lunch                 30       0       30  21.00  2027-01-20  regular bells; cover 11:40-12:10
    2027-01-14  daily planning        40      80       10   7.00  2027-01-22  regular bells; duty 08:55-09:05; cover 09:35-09:45; 10 min lost to covers

    Total owed: $28.00

    """

  with_school(okafors_school([1, 3, 5], paying_for_covers, duties), () => {
    write_sheet("assignments.csv", "teacher,building,activity,period,weekdays", [
      "Okafor,High,class,1,", "Okafor,High,class,3,", "Okafor,High,class,5,",
      "Okafor,High,lunch,Lunch,", "Okafor,High,cover,2,Fri",
    ])

    expect run_command("report school") == CommandResult { stdout: expected }
  })
}

test "a cover's travel is paid too, even with no daily minimum" with scenarios {
  terms: [Str] = ["filing_window,5 school days", "cover_pay,always"]
  expected = """
    Okafor is owed $21.00
    Date        Claim           Contract  Actual  Payable    Pay  File by     Circumstances
    2027-01-12  daily planning         0      70       30  21.00  2027-01-20  regular bells; cover 09:05-09:10; travel 08:50-09:05; travel 09:10-09:25; 30 min lost to covers

    Total owed: $21.00

    """

  with_school(okafors_school([1, 3, 5], terms, ["2027-01-12,Middle,cover,,09:05,09:10"]), () => {
    expect run_command("report school") == CommandResult { stdout: expected }
  })
}

test "status follows the pay for covers" with scenarios {
  duties: [Str] = ["2027-01-11,High,cover,2,,", "2027-01-12,High,cover,,08:55,09:25"]
  expected = """
    Okafor
    Date        Claim            Owed   Paid  Credit  Balance  File by     Status
    2027-01-11  daily planning  35.00  28.00    0.00     7.00  2027-01-19  filed
    2027-01-12  daily planning  21.00   0.00    0.00    21.00  2027-01-20  to file

    To file: $21.00
    Awaiting payment: $7.00
    Missed or dropped: $0.00
    Overpaid: $0.00
    Paid so far: $28.00

    """

  with_school(okafors_school([1, 3, 5], paying_for_covers, duties), () => {
    write_filings("Okafor,2027-01-11,daily planning,filed,2027-01-12,,")
    add_row("filings.csv", "Okafor,2027-01-11,daily planning,paid,2027-01-15,28.00,")
    expect run_command("status school 2027-01-19") == CommandResult { stdout: expected }
  })
}
