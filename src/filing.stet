// The record of what has been filed, paid and dropped.
import time { Date }
import ./money { Money }
import ./problem { Problem }
import ./roster { Roster }
import ./shortfall { Kind }

pub type Payment = Money where it > 0

// A claim is dropped when it's withdrawn or finally denied.
pub type Event = filed | paid(Payment) | dropped

// `date` and `kind` name a claim, and `on` is when the event happened to it. A weekly claim may be
// named by any date in its week.
pub data Entry { date: Date, kind: Kind, event: Event, on: Date }

pub fn Entry.amount(self) -> Money {
  if @event is :paid(amount) { amount } else { 0 }
}

pub type Filings { by_teacher: Map<Text, List<Entry>> }

pub fn Filings.new() -> Filings { Filings { by_teacher: Map() } }

// Entries can be added in any order.
pub fn Filings.add(edit self, roster: Roster, teacher: Str, entry: Entry) {
  roster.check_teacher(teacher)
  if entry.on < entry.date { fail Problem.event_before_claim(entry.on, entry.date) }
  @by_teacher.get_or_insert(teacher, []).push(entry)
}

pub fn Filings.entries(self, teacher: Str) -> [Entry] { @by_teacher.get(teacher) else [] }
