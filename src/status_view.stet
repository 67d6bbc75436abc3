// Writes cases out for a representative, in the manner of the report.
import ./contract { Money }
import ./report { csv_text, deadline_footnote, titled_table }
import ./status { Case, Totals }

// Gives each teacher a table. A teacher's cases have to be next to each other.
pub fn as_tables(cases: [Case]) -> Text {
  if cases.is_empty() { return "No cases to list.\n" }

  var text = ""
  for own in cases.chunks_by(case => case.teacher[..]) { text.add("{teacher_table(own)}\n") }

  totals = Totals(cases)
  text.add(total_line("To file", totals.to_file))
  text.add(total_line("Awaiting payment", totals.awaiting_payment))
  text.add(total_line("Missed or dropped", totals.missed_or_dropped))
  text.add(total_line("Overpaid", totals.overpaid))
  text.add(total_line("Paid so far", totals.paid))
  if cases.any(may_be_later) { text.add(deadline_footnote) }
  text
}

fn total_line(label: Str, amount: Money) -> Text { "{label}: ${amount.text().with_commas()}\n" }

const headings: List<Text> = [
  "Date", "Claim", "Owed", "Paid", "Credit", "Balance", "File by", "Status",
]

fn teacher_table(cases: [Case]) -> Text {
  var rows: List<List<Text>> = [headings]
  for case in cases {
    rows.push(cells(case, deadline_mark: if may_be_later(case) { "*" } else { "" }))
  }

  titled_table(cases[0].teacher, rows)
}

pub fn as_csv(cases: [Case]) -> Text {
  csv_text(
    headings,
    cases,
    case => [case.teacher] + cells(case) + [if may_be_later(case) { "yes" } else { "no" }],
  )
}

fn may_be_later(case: Case) -> Bool {
  case.deadline is some(deadline) and deadline.outlasts_calendar
}

fn cells(case: Case, deadline_mark: Str = "") -> List<Text> {
  [
    "{case.date}",
    case.kind.title,
    "{case.owed}",
    "{case.paid}",
    "{case.credit}",
    "{case.balance()}",
    if case.deadline is some(deadline) { "{deadline.date}{deadline_mark}" } else { "" },
    case.status().title,
  ]
}
