// When a grievance can still be filed.
import server/scenarios { CommandResult, run_command, write_file }
import ./harness {
  add_row, anns_school, okafors_school, okafors_title, replace_in, with_example, with_school,
  write_filings, write_sheet,
}

test "a grievance is open from its own day through its deadline" with scenarios {
  with_example(() => {
    expect okafors_title("--open-on 2027-01-11") == "No shortfalls to list."
    expect okafors_title("--open-on 2027-01-12") == "Okafor is owed $7.00"
    expect okafors_title("--open-on 2027-01-29") == "Okafor is owed $10.50"
    expect okafors_title("--open-on 2027-01-30") == "No shortfalls to list."
  })
}

test "a window of calendar days runs out, even after the calendar has ended" with scenarios {
  with_example(() => {
    write_file(
      "school/contract.csv",
      "term,value\ndaily_planning,40\nshortest_planning,20\nhourly_rate,42\nfiling_window,30 calendar days",
    )
    expect okafors_title("--open-on 2027-02-21") == "Okafor is owed $3.50"
    expect okafors_title("--open-on 2027-02-22") == "No shortfalls to list."
  })
}

test "a window of calendar days stays open through a last day that has no school" with scenarios {
  duties: [Str] = [
    "2027-01-11,High,cover,3,,", "2027-01-12,High,cover,3,,", "2027-01-12,High,duty,Lunch,,",
    "2027-01-13,High,cover,3,,", "2027-01-14,High,cover,3,,",
  ]

  expected = """
    Okafor
    Date        Claim            Owed  Paid  Credit  Balance  File by     Status
    2027-01-11  daily planning  28.00  0.00    0.00    28.00  2027-01-15  filed late
    2027-01-12  daily planning  28.00  0.00    0.00    28.00  2027-01-15  filed
    2027-01-12  lunch           21.00  0.00    0.00    21.00  2027-01-15  missed
    2027-01-13  daily planning  28.00  0.00    0.00    28.00  2027-01-15  to file
    2027-01-14  daily planning  28.00  0.00    0.00    28.00  2027-01-19  to file

    To file: $56.00
    Awaiting payment: $56.00
    Missed or dropped: $21.00
    Overpaid: $0.00
    Paid so far: $0.00

    """

  school =
    okafors_school([1, 2, 4, 5], ["filing_window,5 calendar days", "daily_planning,40"], duties)
  with_school(school, () => {
    write_filings("Okafor,2027-01-11,daily planning,filed,2027-01-17,,")
    add_row("filings.csv", "Okafor,2027-01-12,daily planning,filed,2027-01-17,,")
    expect run_command("status school 2027-01-18") == CommandResult { stdout: expected }

    expect okafors_title("--open-on 2027-01-16") == "Okafor is owed $133.00"
    expect okafors_title("--open-on 2027-01-17") == "Okafor is owed $105.00"
    expect okafors_title("--open-on 2027-01-18") == "Okafor is owed $56.00"
    expect okafors_title("--open-on 2027-01-19") == "Okafor is owed $28.00"
  })
}

test "grievances that share a File by date can close on different days" with scenarios {
  expected = """
    \u{feff}Teacher,Date,Claim,Contract,Actual,Payable,Pay,File by,Circumstances,Deadline may be later
    Ann,2027-01-12,daily planning,50,30,20,20.00,2027-01-15,late bells,no
    Ann,2027-01-13,daily planning,50,30,20,20.00,2027-01-15,late bells,no

    """

  with_school(anns_school(), () => {
    replace_in("contract.csv", "10 school days", "5 calendar days")
    write_sheet("calendar.csv", "date,schedule", [
      "2027-01-11,late", "2027-01-12,late", "2027-01-13,late", "2027-01-14,regular",
      "2027-01-15,regular", "2027-01-19,late", "2027-01-20,regular",
    ])

    expect run_command("report school --open-on 2027-01-17 --csv")
      == CommandResult { stdout: expected }
  })
}
