// The warnings about likely typos.
import server/scenarios { CommandResult, run_command, write_file }
import ./harness {
  School, add_row, contents_of, hall_duty, hall_duty_warning, lunds_school, replace_in, warned,
  with_example, with_school, write_filings, write_sheet,
}

const okafer_warning = "Okafer has no lunch in assignments.csv. Check the spelling of the name, and that their lunch is listed."

const second_period_warning = `the late start schedule at High lacks "2", and has "2nd", which no assignment or other schedule there has. Check the names of its periods in bells.csv.`

test "a misspelled teacher is warned of, and still reported" with scenarios {
  expected = """
    Okafer is owed $31.50
    Date        Claim  Contract  Actual  Payable    Pay  File by     Circumstances
    2027-01-11  lunch        30       0       30  31.50  2027-01-19  no lunch scheduled; regular bells

    Total owed: $31.50

    """

  with_example(() => {
    replace_in("assignments.csv", "Okafor,High,2", "Okafer,High,2")
    expect run_command("report school --to 2027-01-11") == warned(expected, [okafer_warning])
  })
}

test "a period that one schedule spells differently is warned of" with scenarios {
  with_example(() => {
    replace_in("bells.csv", "High,late start,2,", "High,late start,2nd,")
    expect run_command("report school --teacher Okafor --to 2027-01-12")
      == warned("No shortfalls to list.\n", [second_period_warning])
  })
}

test "a schedule that's misspelled in one row of the bells is warned of" with scenarios {
  school = School {
    bells: ["High,regular,1,8:00,8:50,", "High,regualr,2,8:55,9:45,", "High,regular,L,9:50,10:20,"],
    assignments: ["Ann,High,class,1,,", "Ann,High,lunch,L,,"],
  }

  expected = """
    Ann is owed $50.00
    Date        Claim           Contract  Actual  Payable    Pay  File by      Circumstances
    2027-01-11  daily planning        50       0       50  50.00  2027-01-11*  regular bells

    Total owed: $50.00
    * The calendar ends on this day, so the real deadline may be later.

    """

  school.check("report school", expected, [
    `no date uses the schedule "regualr" at High, and a schedule in use there has none of its periods. Check its spelling in bells.csv.`,
  ])
}

test "a misspelled rotation in the calendar is warned of" with scenarios {
  expected = """
    Lund is owed $50.00
    Date        Claim           Contract  Actual  Payable    Pay  File by     Circumstances
    2027-01-11  daily planning        50       0       50  50.00  2027-01-12  regular bells

    Total owed: $50.00

    """

  with_school(lunds_school(), () => {
    write_sheet("assignments.csv", "teacher,building,activity,period,rotations", [
      "Lund,High,class,1,",
      "Lund,High,class,2,blue",
      "Lund,High,class,3,blue gold",
      "Lund,High,lunch,Lunch,",
    ])

    write_sheet("calendar.csv", "date,schedule,rotation", [
      "2027-01-11,regular,blue", "2027-01-12,regular,gold", "2027-01-13,regular,bleu",
      "2027-01-14,regular,gold",
    ])

    expect run_command("report school") == warned(expected, [
      `no assignment names the rotation "bleu", first used on 2027-01-13. Check its spelling in calendar.csv.`,
    ])
  })
}

test "work in two buildings at once is warned of" with scenarios {
  school = lunds_school(duties: ["Lund,2027-01-13,Annex,duty,,8:30,9:15"])
  expected = """
    Lund is owed $50.00
    Date        Claim           Contract  Actual  Payable    Pay  File by     Circumstances
    2027-01-13  daily planning        50       0       50  50.00  2027-01-14  regular bells; duty 08:30-09:15; travel 08:50-09:05; travel 09:15-09:30

    Total owed: $50.00

    """

  school.check("report school", expected, [
    "on 2027-01-13, Lund has both class 08:00-08:50 at High and duty 08:30-09:15 at Annex. Check their buildings, dates and times.",
  ])
}

test "no misspelled name changes the example's report without a word" with scenarios {
  name = each("assignments.csv", "bells.csv", "calendar.csv", "duties.csv", "travel.csv")
  heading = each("teacher", "building", "schedule", "period", "from", "to")
  with_example(() => {
    original = contents_of(name)
    column = original.lines()[0].split(',').list().find(heading) else return
    right = run_command("report school")
    for row in original.lines()[1..] {
      var cells: List<Text> = row.split(',').map(cell => "{cell}")
      cells[column].add("x")
      write_file("school/{name}", original.replace(row, cells.join(",")))
      outcome = run_command("report school")
      expect outcome.stdout == right.stdout or not outcome.stderr.is_empty()
    }
  })
}

test "--teacher leaves out only other teachers' warnings, and dates leave out none" with scenarios {
  with_example(() => {
    replace_in("assignments.csv", "Okafor,High,4", "Okafer,High,4")
    replace_in("bells.csv", "High,late start,2,", "High,late start,2nd,")
    add_row("duties.csv", hall_duty)

    report = "report school {each("--from 2027-02-01", "--to 2027-01-01", "--open-on 2027-01-01")}"
    nothing = "No shortfalls to list.\n"
    expect run_command(report)
      == warned(nothing, [second_period_warning, okafer_warning, hall_duty_warning])
    expect run_command("{report} --teacher okafor")
      == warned(nothing, [second_period_warning, hall_duty_warning])
    expect run_command("{report} --teacher Reyes") == warned(nothing, [second_period_warning])
    expect run_command("{report} --csv").stderr == run_command(report).stderr
  })
}

test "the report's warnings follow, even with no cases" with scenarios {
  with_example(() => {
    add_row("duties.csv", hall_duty)
    write_filings("Okafor,2027-01-12,daily planning,filed,2027-01-13,,")
    expect run_command("status school 2027-01-11")
      == warned("No cases to list.\n", [hall_duty_warning])
    expect run_command("status school 2027-01-11 --teacher Reyes")
      == CommandResult { stdout: "No cases to list.\n" }
  })
}

test "looking for warnings doesn't stop a report over another teacher's route" with scenarios {
  with_example(() => {
    expected = run_command("report school --teacher Okafor").stdout
    write_file("school/travel.csv", "")
    expect run_command("report school --teacher Okafor") == CommandResult { stdout: expected }
  })
}

test "a warning is one line, whatever is in a name" with scenarios {
  with_example(() => {
    add_row("assignments.csv", "\"Oka\nfor\",High,3,class,")
    expect run_command("report school").stderr.count("\n") == 1
  })
}
