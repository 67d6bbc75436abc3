// What `status` prints, and its options.
import server/scenarios { CommandResult, run_command, write_file }
import ../status { Status }
import ./harness {
  School, add_row, anns_school, replace_in, with_example, with_school, write_filings, write_sheet,
}

fn status_rows(options: Str) -> List<Text> {
  stdout = run_command("status school 2027-01-25 --csv {options}").stdout
  stdout.lines()[1..].map(line => line.replace("\"", ""))
}

test "with a missing or empty record, each case is missed or to file" with scenarios {
  expected = """
    Okafor
    Date        Claim             Owed  Paid  Credit  Balance  File by     Status
    2027-01-12  daily planning    7.00  0.00    0.00     7.00  2027-01-20  missed
    2027-01-14  daily planning   28.00  0.00    0.00    28.00  2027-01-22  to file
    2027-01-14  teaching run     31.50  0.00    0.00    31.50  2027-01-22  to file
    2027-01-15  weekly planning  14.00  0.00    0.00    14.00  2027-01-25  to file
    2027-01-22  daily planning    3.50  0.00    0.00     3.50  2027-01-29  to file
    2027-01-22  weekly planning   7.00  0.00    0.00     7.00  2027-01-29  to file

    Reyes
    Date        Claim             Owed  Paid  Credit  Balance  File by     Status
    2027-01-12  daily planning    7.00  0.00    0.00     7.00  2027-01-20  missed
    2027-01-12  lunch            10.50  0.00    0.00    10.50  2027-01-20  missed
    2027-01-15  weekly planning   7.00  0.00    0.00     7.00  2027-01-25  to file
    2027-01-22  daily planning    3.50  0.00    0.00     3.50  2027-01-29  to file
    2027-01-22  weekly planning   7.00  0.00    0.00     7.00  2027-01-29  to file

    To file: $101.50
    Awaiting payment: $0.00
    Missed or dropped: $24.50
    Overpaid: $0.00
    Paid so far: $0.00

    """

  with_example(without: "filings.csv", () => {
    expect run_command("status school 2027-01-22") == CommandResult { stdout: expected }
    write_file("school/filings.csv", "")
    expect run_command("status school 2027-01-22") == CommandResult { stdout: expected }
  })
}

test "filings, payments and denials in any order set each case's status" with scenarios {
  filings = """
    Okafor,2027-01-12,daily planning,paid,2027-01-25,$7.00,
    Okafor,2027-01-12,daily planning,filed,2027-01-13,,grievance 27-04
    okafor,2027-01-14,Daily Planning,Filed,2027-01-25,,filed again
    Okafor,2027-01-14,daily planning,filed,2027-01-22,,
    Okafor,2027-01-14,daily planning,paid,2027-01-25,10,
    Okafor,2027-01-14,daily planning,paid,2027-01-26,5.50,
    Okafor,2027-01-14,daily planning,paid,2027-01-27,12.50,
    Okafor,2027-01-14,teaching run,filed,2027-01-23,,
    Okafor,2027-01-11,weekly planning,filed,2027-01-25,,
    Reyes,2027-01-12,lunch,filed,2027-01-13,,
    Reyes,2027-01-12,lunch,dropped,2027-01-21,,denied
    Reyes,2027-01-13,lunch,filed,2027-01-14,,
    Reyes,2027-01-26,daily planning,filed,2027-01-27,,
    """

  expected = """
    Okafor
    Date        Claim             Owed   Paid  Credit  Balance  File by     Status
    2027-01-12  daily planning    7.00   7.00    0.00     0.00  2027-01-20  settled
    2027-01-14  daily planning   28.00  15.50    0.00    12.50  2027-01-22  filed
    2027-01-14  teaching run     31.50   0.00    0.00    31.50  2027-01-22  filed late
    2027-01-15  weekly planning  14.00   0.00    0.00    14.00  2027-01-25  filed
    2027-01-22  daily planning    3.50   0.00    0.00     3.50  2027-01-29  to file
    2027-01-22  weekly planning   7.00   0.00    0.00     7.00  2027-01-29  to file

    Reyes
    Date        Claim             Owed  Paid  Credit  Balance  File by      Status
    2027-01-12  daily planning    7.00  0.00    0.00     7.00  2027-01-20   missed
    2027-01-12  lunch            10.50  0.00    0.00    10.50  2027-01-20   dropped
    2027-01-13  lunch             0.00  0.00    0.00     0.00               not owed
    2027-01-15  weekly planning   7.00  0.00    0.00     7.00  2027-01-25   missed
    2027-01-22  daily planning    3.50  0.00    0.00     3.50  2027-01-29   to file
    2027-01-22  weekly planning   7.00  0.00    0.00     7.00  2027-01-29   to file
    2027-01-26  daily planning   10.50  0.00    0.00    10.50  2027-01-29*  to file

    To file: $31.50
    Awaiting payment: $58.00
    Missed or dropped: $24.50
    Overpaid: $0.00
    Paid so far: $22.50
    * The calendar ends on this day, so the real deadline may be later.

    """

  with_example(() => {
    write_filings(filings)
    expect run_command("status school 2027-01-26") == CommandResult { stdout: expected }
  })
}

test "in the example, one sum for a week goes toward its days" with scenarios {
  expected = """
    Okafor
    Date        Claim             Owed   Paid  Credit  Balance  File by     Status
    2027-01-12  daily planning    7.00   0.00    7.00     0.00  2027-01-20  settled
    2027-01-14  daily planning   28.00   0.00   19.00     9.00  2027-01-22  filed
    2027-01-14  teaching run     31.50   0.00    0.00    31.50  2027-01-22  missed
    2027-01-15  weekly planning  14.00  40.00  -26.00     0.00  2027-01-25  settled
    2027-01-22  daily planning    3.50   0.00    0.00     3.50  2027-01-29  to file
    2027-01-22  weekly planning   7.00   0.00    0.00     7.00  2027-01-29  to file

    Reyes
    Date        Claim             Owed   Paid  Credit  Balance  File by     Status
    2027-01-12  daily planning    7.00   0.00    7.00     0.00  2027-01-20  settled
    2027-01-12  lunch            10.50   0.00    0.00    10.50  2027-01-20  missed
    2027-01-15  weekly planning   7.00  20.00   -7.00    -6.00  2027-01-25  overpaid
    2027-01-22  daily planning    3.50   0.00    0.00     3.50  2027-01-29  to file
    2027-01-22  weekly planning   7.00   0.00    0.00     7.00  2027-01-29  to file

    To file: $21.00
    Awaiting payment: $9.00
    Missed or dropped: $42.00
    Overpaid: $6.00
    Paid so far: $60.00

    """

  with_example(() => {
    expect run_command("status school 2027-01-25") == CommandResult { stdout: expected }
  })
}

test "pay under a wrong date is credit for planning, but not for a run" with scenarios {
  filings = """
    Okafor,2027-01-13,daily planning,filed,2027-01-15,,the cover was really on the 14th
    Okafor,2027-01-13,daily planning,paid,2027-01-20,28.00,
    Okafor,2027-01-13,teaching run,paid,2027-01-20,31.50,
    Okafor,2027-01-12,daily planning,paid,2027-01-20,10.00,
    Okafor,2027-01-17,weekly planning,paid,2027-01-20,14.00,
    """

  expected = """
    Okafor
    Date        Claim             Owed   Paid  Credit  Balance  File by     Status
    2027-01-12  daily planning    7.00  10.00   -3.00     0.00  2027-01-20  settled
    2027-01-13  daily planning    0.00  28.00  -25.00    -3.00              overpaid
    2027-01-13  teaching run      0.00  31.50    0.00   -31.50              overpaid
    2027-01-14  daily planning   28.00   0.00   28.00     0.00  2027-01-22  settled
    2027-01-14  teaching run     31.50   0.00    0.00    31.50  2027-01-22  to file
    2027-01-15  weekly planning  14.00  14.00    0.00     0.00  2027-01-25  settled

    To file: $31.50
    Awaiting payment: $0.00
    Missed or dropped: $0.00
    Overpaid: $34.50
    Paid so far: $83.50

    """

  with_example(() => {
    write_filings(filings)
    expect run_command("status school 2027-01-21 --teacher Okafor")
      == CommandResult { stdout: expected }
  })
}

test "a snow day keeps a weekly filing, and one day's runs are one case" with scenarios {
  filings = """
    Okafor,2027-01-15,weekly planning,filed,2027-01-19,,
    Okafor,2027-01-13,teaching run,filed,2027-01-19,,
    Okafor,2027-01-13,teaching run,paid,2027-01-29,10.00,
    Reyes,2027-01-26,daily planning,filed,2027-02-02,,
    """

  expected = """
    \u{feff}Teacher,Date,Claim,Owed,Paid,Credit,Balance,File by,Status,Deadline may be later
    Okafor,2027-01-13,teaching run,24.50,10.00,0.00,14.50,2027-01-22,filed,no
    Okafor,2027-01-14,weekly planning,14.00,0.00,0.00,14.00,2027-01-25,filed,no
    Reyes,2027-01-26,daily planning,10.50,0.00,0.00,10.50,2027-01-29,filed,yes

    """

  with_example(() => {
    replace_in("calendar.csv", "15,regular,,", "15,closed,,snow")
    add_row("duties.csv", "Okafor,2027-01-13,High,,06:45,07:55,cover,zero hour")
    add_row("duties.csv", "Okafor,2027-01-13,High,,13:10,15:30,cover,credit recovery")
    write_filings(filings)
    expect run_command("status school 2027-02-15 --only filed --csv")
      == CommandResult { stdout: expected }
  })
}

test "options choose rows and never change one" with scenarios {
  title = each(Status.all).title
  with_example(() => {
    add_row("filings.csv", "Okafor,2027-01-14,teaching run,filed,2027-01-25,,")
    add_row("filings.csv", "Reyes,2027-01-22,daily planning,dropped,2027-01-25,,")
    add_row("filings.csv", "Reyes,2027-01-13,lunch,filed,2027-01-14,,")

    wanted = status_rows("").filter(row => row.ends_with(",{title},no"))
    expect not wanted.is_empty()
    expect status_rows("--only '{title.upper_ascii()}'") == wanted
    expect status_rows("--only '{title}' --teacher reyes")
      == wanted.filter(row => row.starts_with("Reyes"))
  })
}

test "the totals and the footnote are for the rows shown" with scenarios {
  expected = """
    Reyes
    Date        Claim            Owed     Paid  Credit   Balance  File by     Status
    2027-01-15  weekly planning  7.00  1020.00   -7.00  -1006.00  2027-01-25  overpaid

    To file: $0.00
    Awaiting payment: $0.00
    Missed or dropped: $0.00
    Overpaid: $1,006.00
    Paid so far: $1,020.00

    """

  with_example(() => {
    add_row("filings.csv", "Reyes,2027-01-17,weekly planning,paid,2027-01-26,1000,")
    expect run_command("status school 9999-12-31 --only overpaid")
      == CommandResult { stdout: expected }
  })
}

test "a teacher, a claim, an event and a status match however they're typed" with scenarios {
  school = School {
    ..anns_school(),
    assignments: ["Jo O'Neil,High,class,1,,", "jo  o’neil,HIGH,lunch,l,,"],
  }

  expected = """
    Jo O'Neil
    Date        Claim            Owed  Paid  Credit  Balance  File by     Status
    2027-01-11  daily planning  20.00  0.00    0.00    20.00  2027-01-12  filed late

    To file: $0.00
    Awaiting payment: $20.00
    Missed or dropped: $0.00
    Overpaid: $0.00
    Paid so far: $0.00

    """

  with_school(school, () => {
    replace_in("contract.csv", "10 school days", "1 school days")
    write_sheet("calendar.csv", "date,schedule", [
      "2027-01-11,late", "2027-01-12,late", "2027-01-13,regular",
    ])
    write_filings("JO  O’Neil,2027-01-11,Daily  Planning,FILED,2027-01-13,,")
    expect run_command("status school 2027-01-13 --teacher 'JO O’NEIL' --only 'Filed  Late'")
      == CommandResult { stdout: expected }
  })
}
