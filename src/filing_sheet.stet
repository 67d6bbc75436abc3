// Reads filings.csv, which has a row for each time that a claim was filed, paid or dropped.
import ./filing { Entry, Event, Filings, Payment }
import ./roster { Roster }
import ./sheet { Row, parse_money }
import ./shortfall { Kind }
import ./spelling { spelling_key }

const columns: [Str] = ["teacher", "date", "claim", "event", "on", "amount"]

pub fn parse(text: Str, roster: Roster) -> Filings {
  spellings = Map.of(roster.teacher_names(), name => (spelling_key(name), name))
  var filings = Filings()
  for row in sheet.rows("filings.csv", text, columns) {
    typed = row.text("teacher")
    teacher: Str = spellings.get(spelling_key(typed)) else typed
    entry = Entry {
      date: row.date("date"),
      kind: row.parse(
        "claim",
        "daily planning, lunch, teaching run or weekly planning",
        parse_kind,
      ),
      event: read_event(row),
      on: row.date("on"),
    }

    filings.add(roster, teacher, entry) catch problem { fail row.error("{problem}") }
  }

  filings
}

fn parse_kind(text: Str) -> Kind? {
  title = spelling_key(text)
  Kind.all.first_where(kind => kind.title == title)
}

fn read_event(row: Row) -> Event {
  typed = row.text("event")
  event: Event = match spelling_key(typed) {
    "filed" => :filed
    "dropped" => :dropped
    "paid" =>
      :paid(row.parse("amount", "positive and in whole cents, such as 42.50", parse_payment))
    else => fail row.error("event must be filed, paid or dropped, and not \"{typed}\"")
  }

  if row.has("amount") and event is not :paid(_) { fail row.error("only a paid row has an amount") }
  event
}

fn parse_payment(text: Str) -> Payment? { Payment.of(try parse_money(text)) }
