// Writes grievances out for a representative.
import ./grievance { Grievance, total_pay }
import ./listing { Line }
import ./shortfall { Shortfall }

const headings: List<Text> = [
  "Date", "Claim", "Contract", "Actual", "Payable", "Pay", "File by", "Circumstances",
]

// Gives each teacher a table. A teacher's grievances have to be next to each other.
pub fn as_tables(grievances: [Grievance]) -> Text {
  if grievances.is_empty() { return "No shortfalls to list.\n" }

  var text = ""
  for own in grievances.chunks_by(found => found.teacher[..]) {
    title = "{own[0].teacher} is owed ${total_pay(own).text().with_commas()}"
    text.add("{listing.as_table(title, headings, own, line_for)}\n")
  }

  text.add("Total owed: ${total_pay(grievances).text().with_commas()}\n")
  text.add(listing.footnote(grievances.map(found => some(found.deadline))))
  text
}

pub fn as_csv(grievances: [Grievance]) -> Text { listing.as_csv(headings, grievances, line_for) }

fn line_for(found: Grievance) -> Line {
  Shortfall { date, kind, limit, actual, payable, .. } = found.shortfall
  Line {
    teacher: found.teacher,
    date,
    kind,
    figures: ["{limit}", "{actual}", "{payable}", "{found.pay}"],
    deadline: found.deadline,
    remark: found.circumstances,
  }
}
