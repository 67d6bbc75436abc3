// Writes grievances out for a representative.
import csv
import unicode
import ./grievance { Grievance, total_pay }

pub const deadline_footnote =
  "* The calendar ends on this day, so the real deadline may be later.\n"

// Gives each teacher a table. A teacher's grievances have to be next to each other.
pub fn as_tables(grievances: [Grievance]) -> Text {
  if grievances.is_empty() { return "No shortfalls to list.\n" }

  var text = ""
  for own in grievances.chunks_by(found => found.teacher[..]) { text.add("{teacher_table(own)}\n") }
  text.add("Total owed: ${total_pay(grievances).text().with_commas()}\n")
  if grievances.any(found => found.deadline.outlasts_calendar) { text.add(deadline_footnote) }
  text
}

const headings: List<Text> = [
  "Date", "Claim", "Contract", "Actual", "Payable", "Pay", "File by", "Circumstances",
]

fn teacher_table(grievances: [Grievance]) -> Text {
  title = "{grievances[0].teacher} is owed ${total_pay(grievances).text().with_commas()}"
  var rows: List<List<Text>> = [headings]
  for found in grievances {
    rows.push(cells(found, deadline_mark: if found.deadline.outlasts_calendar { "*" } else { "" }))
  }

  titled_table(title, rows)
}

// The third to the sixth columns hold numbers.
pub fn titled_table(title: Str, rows: [List<Text>]) -> Text {
  // The title is a table too, so that control characters in a name can't reach the terminal.
  unicode.format_table([[title]], [])
    + unicode.format_table(rows, [:left, :left, :right, :right, :right, :right])
}

pub fn as_csv(grievances: [Grievance]) -> Text {
  csv_text(headings, grievances, found => {
    may_be_later: Text = if found.deadline.outlasts_calendar { "yes" } else { "no" }
    [found.teacher] + cells(found) + [may_be_later]
  })
}

// Each row has the teacher, a cell for each of `columns`, and whether the deadline may be later.
pub fn csv_text<T>(columns: [Text], items: [T], row_for: fn(T) -> List<Text>) -> Text {
  var writer = csv.Writer.for_people(',', line_ending: :lf)
  writer.write_row(["Teacher"] + columns + ["Deadline may be later"])
  for item in items { writer.write_row(row_for(item)) }

  // Without a byte-order mark, Excel garbles names that have accents.
  "\u{feff}{writer.take_text()}"
}

fn cells(found: Grievance, deadline_mark: Str = "") -> List<Text> {
  [
    "{found.shortfall.date}",
    found.shortfall.kind.title,
    "{found.shortfall.limit}",
    "{found.shortfall.actual}",
    "{found.shortfall.payable}",
    "{found.pay}",
    "{found.deadline.date}{deadline_mark}",
    found.circumstances,
  ]
}
