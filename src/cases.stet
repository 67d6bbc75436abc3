// Sets a teacher's grievances against the record, to show what's still to file and to be paid.
import time { Date }
import ./calendar { Deadline }
import ./contract { Contract, Money }
import ./credit
import ./filing { Entry, Filings }
import ./grievance { Grievance, total_pay }
import ./roster { Roster }
import ./shortfall { Kind }
import ./status { Case, total }

// Lists the teacher's cases that are owed something or have an event, as they stand on `day`, by
// date and then by kind.
pub fn find(
  roster: Roster,
  teacher: Str,
  contract: Contract,
  filings: Filings,
  day: Date,
) -> List<Case> {
  grievances = grievance.find(roster, teacher, contract)
  credit.share(among(grievances, filings.entries(teacher), teacher, day))
}

fn among(grievances: [Grievance], entries: [Entry], teacher: Str, day: Date) -> List<Case> {
  grieved = grievances
    .filter(found => found.shortfall.date <= day)
    .group_by(found => CaseKey(found.shortfall.date, found.shortfall.term.kind()))
  recorded =
    entries.filter(entry => entry.on <= day).group_by(entry => CaseKey(entry.date, entry.kind))

  keys = recorded.keys() + grieved.keys()
    .filter(key => not recorded.has(key) and grieved[key].any(found => found.pay > 0))
  keys
    .map(
      key => case_of(grieved.get(key) else [], recorded.get(key) else [], teacher, key.kind, day)
    )
    .sorted_by(case => (case.date, Int(case.kind)))
}

// A weekly case goes by its Monday, since a snow day can move the last workday.
data CaseKey { date: Date, kind: Kind }

fn CaseKey.new(date: Date, kind: Kind) -> CaseKey {
  CaseKey { date: if kind is :weekly_planning { date.monday() } else { date }, kind }
}

// Takes the grievances and the entries of one case.
fn case_of(grievances: [Grievance], entries: [Entry], teacher: Str, kind: Kind, day: Date) -> Case {
  date = grievances.first()?.shortfall.date
    else entries.map(entry => entry.date).min()
    else panic("a case has a grievance or an entry")

  Case {
    teacher,
    date,
    kind,
    owed: total_pay(grievances),
    paid: total(entries.map(entry => entry.amount())),
    deadline: grievances.first()?.deadline,
    first_filed: entries.filter(entry => entry.event is :filed).map(entry => entry.on).min(),
    is_dropped: entries.any(entry => entry.event is :dropped),
    as_of: day,
  }
}
