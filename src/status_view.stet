// Writes cases out for a representative, in the manner of the report.
import ./listing { Line }
import ./money { Money }
import ./status { Case, Totals }

const headings: List<Text> = [
  "Date", "Claim", "Owed", "Paid", "Credit", "Balance", "File by", "Status",
]

// Gives each teacher a table. A teacher's cases have to be next to each other.
pub fn as_tables(cases: [Case]) -> Text {
  if cases.is_empty() { return "No cases to list.\n" }

  var text = ""
  for own in cases.chunks_by(case => case.teacher[..]) {
    text.add("{listing.as_table(own[0].teacher, headings, own, line_for)}\n")
  }

  totals = Totals(cases)
  text.add(total_line("To file", totals.to_file))
  text.add(total_line("Awaiting payment", totals.awaiting_payment))
  text.add(total_line("Missed or dropped", totals.missed_or_dropped))
  text.add(total_line("Overpaid", totals.overpaid))
  text.add(total_line("Paid so far", totals.paid))
  text.add(listing.footnote(cases.map(case => case.deadline)))
  text
}

fn total_line(label: Str, amount: Money) -> Text { "{label}: ${amount.text().with_commas()}\n" }

pub fn as_csv(cases: [Case]) -> Text { listing.as_csv(headings, cases, line_for) }

fn line_for(case: Case) -> Line {
  Line {
    teacher: case.teacher,
    date: case.date,
    kind: case.kind,
    figures: ["{case.owed}", "{case.paid}", "{case.credit}", "{case.balance()}"],
    deadline: case.deadline,
    remark: case.status().title,
  }
}
