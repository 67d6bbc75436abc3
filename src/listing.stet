// Writes a list of claims as a table or as CSV. The report and the list of cases both use it.
import csv
import time { Date }
import unicode
import ./calendar { Deadline }
import ./shortfall { Kind }

// The fields are in the order of the columns. A table has the teacher in its title instead.
pub data Line {
  teacher: Str,
  date: Date,
  kind: Kind,
  figures: [Text; 4],
  deadline: Deadline?,
  remark: Str,
}

pub fn as_table<T>(title: Str, headings: [Text], items: [T], line_for: fn(T) -> Line) -> Text {
  var rows: List<List<Text>> = [headings]
  for item in items {
    line = line_for(item)
    rows.push(line.cells(deadline_mark: if may_be_later(line.deadline) { "*" } else { "" }))
  }

  // The title is a table too, so that control characters in a name can't reach the terminal.
  unicode.format_table([[title]], [])
    + unicode.format_table(rows, [:left, :left, :right, :right, :right, :right])
}

// Explains the tables' mark, or is empty if none of these deadlines has it.
pub fn footnote(deadlines: [Deadline?]) -> Str {
  if not deadlines.any(may_be_later) { return "" }
  "* The calendar ends on this day, so the real deadline may be later.\n"
}

// A mark would stop a spreadsheet from reading the date, so CSV has a column for it instead.
pub fn as_csv<T>(headings: [Text], items: [T], line_for: fn(T) -> Line) -> Text {
  var writer = csv.Writer.for_people(',', line_ending: :lf)
  writer.write_row(["Teacher"] + headings + ["Deadline may be later"])
  for item in items {
    line = line_for(item)
    is_marked: Text = if may_be_later(line.deadline) { "yes" } else { "no" }
    writer.write_row([Text(line.teacher)] + line.cells() + [is_marked])
  }

  // Without a byte-order mark, Excel garbles names that have accents.
  "\u{feff}{writer.take_text()}"
}

fn may_be_later(deadline: Deadline?) -> Bool { deadline is some(last) and last.outlasts_calendar }

fn Line.cells(take self, deadline_mark: Str = "") -> List<Text> {
  file_by = if @deadline is some(last) { "{last.date}{deadline_mark}" } else { "" }
  [first, second, third, fourth] = take @figures
  ["{@date}", @kind.title, first, second, third, fourth, file_by, @remark]
}
