// Sets a teacher's grievances against the record, to show what's still to file and to be paid.
import time { Date }
import ./calendar { Calendar, Deadline, is_only_missed_after_its_window }
import ./contract { Contract }
import ./credit { net_credit, share_a_week }
import ./filing { Entry, Filings }
import ./grievance { Grievance, total_pay }
import ./roster { Roster }
import ./status { Case, CaseKey, times_listed, total }

// Lists the teacher's cases that are owed something or have an event, as they stand on `day`, by
// date and then by kind.
pub fn find(
  roster: Roster,
  teacher: Str,
  contract: Contract,
  filings: Filings,
  day: Date,
) -> List<Case> {
  // Nobody asks twice for the same money.
  claim if succeeds {
    every one in result {
      every other in result {
        if share_a_week(one, other) and one.balance() > 0 { other.status() != :overpaid }
      }
    }
  }

  // Credit never makes or loses a cent.
  claim if succeeds {
    every monday: Date { net_credit(result, monday) == 0 }
  }

  // A case that was filed in time is never shown as late, missed or to file.
  claim if succeeds {
    every case in result {
      every entry in entries_for(case.key(), filings.entries(teacher), day) {
        if entry.event is :filed
            and not (case.deadline is some(last) and last.has_passed(entry.on)) {
          case.status() is not :filed_late | :missed | :to_file
        }
      }
    }
  }

  // A case's deadline is counted from its own date.
  claim if succeeds {
    every case in result { has_own_deadline(case, roster.district.calendar, contract) }
  }

  // Each cent that's owed or paid by `day` is in exactly one case.
  claim if succeeds and grievance.find(roster, teacher, contract) returns owed {
    every case in result { is_drawn_from(case, owed, filings.entries(teacher), day) }
  }

  claim if succeeds and grievance.find(roster, teacher, contract) returns owed {
    every key: CaseKey {
      times_listed(result, key) == Int(is_listed(key, owed, filings.entries(teacher), day))
    }
  }

  grievances = grievance.find(roster, teacher, contract)
  listed = among(grievances, filings.entries(teacher), teacher, day)
  prove every case in listed { has_own_deadline(case, roster.district.calendar, contract) } by {
    prove if grievances_for(case.key(), grievances, day).first() is some(found) {
      grievances.has(found) and found.has_own_deadline(roster.district.calendar, contract)
    }
  }

  credit.share(listed)
}

// A case that was filed within the contract's window is never shown as late, missed or to file.
pub proof fn is_never_late_within_its_window(
  roster: Roster,
  teacher: Str,
  contract: Contract,
  filings: Filings,
  day: Date,
  case: Case,
  filed: Entry,
) {
  require filed.event is :filed
  require not roster.district.calendar.is_past_window(case.date, contract.filing_window, filed.on)

  claim if find(roster, teacher, contract, filings, day) returns listed
      and listed.has(case)
      and entries_for(case.key(), filings.entries(teacher), day).has(filed) {
    case.status() is not :filed_late | :missed | :to_file
  }

  calendar = roster.district.calendar
  if calendar.days.has(case.date) {
    is_only_missed_after_its_window(calendar, case.date, contract.filing_window, filed.on)
  }
}

fn among(grievances: [Grievance], entries: [Entry], teacher: Str, day: Date) -> List<Case> {
  claim if succeeds {
    every case in result { is_drawn_from(case, grievances, entries, day) }
  }

  claim if succeeds {
    every key: CaseKey {
      times_listed(result, key) == Int(is_listed(key, grievances, entries, day))
    }
  }

  grieved = grievances
    .filter(found => found.shortfall.date <= day)
    .group_by(found => CaseKey(found.shortfall.date, found.shortfall.kind))
  recorded =
    entries.filter(entry => entry.on <= day).group_by(entry => CaseKey(entry.date, entry.kind))
  prove every key: CaseKey {
    identical(grieved.get(key) else [], grievances_for(key, grievances, day))
  }

  prove every key: CaseKey {
    identical(recorded.get(key) else [], entries_for(key, entries, day))
  }

  owed_keys = grieved.keys().filter(key => grieved[key].any(found => found.pay > 0))
  keys = Set.of(owed_keys + recorded.keys()).keys()
  prove every key: CaseKey { keys.has(key) == is_listed(key, grievances, entries, day) }
  prove every key: CaseKey { keys.count(other => other == key) == Int(keys.has(key)) }
  prove every key: CaseKey {
    keys.count(other => other == key) == Int(is_listed(key, grievances, entries, day))
  }

  listed =
    keys.map(key => case_of(grieved.get(key) else [], recorded.get(key) else [], teacher, key, day))
  prove every at, case in listed { case.key() == keys[at] }
  prove every case in listed { is_drawn_from(case, grievances, entries, day) }
  prove identical(listed.map(case => case.key()), keys)
  prove every key: CaseKey {
    times_listed(listed, key) == listed.map(case => case.key()).count(other => other == key)
  }

  in_listed_order(listed)
}

fn in_listed_order(cases: [Case]) -> List<Case> {
  claim every case in result { cases.has(case) }
  claim every key: CaseKey { times_listed(result, key) == times_listed(cases, key) }

  cases.sorted_by(case => (case.date, Int(case.kind)))
}

// Takes the grievances and the entries of one case.
fn case_of(
  grievances: [Grievance],
  entries: [Entry],
  teacher: Str,
  key: CaseKey,
  day: Date,
) -> Case {
  proved require every found in grievances {
    CaseKey(found.shortfall.date, found.shortfall.kind) == key
  }

  proved require every entry in entries { CaseKey(entry.date, entry.kind) == key }

  claim if succeeds { result.key() == key and sums_up(result, grievances, entries) }

  date = grievances.first()?.shortfall.date
    else entries.map(entry => entry.date).min()
    else panic("a case has a grievance or an entry")

  Case {
    teacher,
    date,
    kind: key.kind,
    owed: total_pay(grievances),
    paid: total(entries.map(entry => entry.amount())),
    deadline: grievances.first()?.deadline,
    first_filed: entries.filter(entry => entry.event is :filed).map(entry => entry.on).min(),
    is_dropped: entries.any(entry => entry.event is :dropped),
    as_of: day,
  }
}

pub spec fn grievances_for(key: CaseKey, grievances: [Grievance], day: Date) -> [Grievance] {
  grievances
    .filter(found => found.shortfall.date <= day)
    .filter(found => CaseKey(found.shortfall.date, found.shortfall.kind) == key)
}

pub spec fn entries_for(key: CaseKey, entries: [Entry], day: Date) -> [Entry] {
  entries.filter(entry => entry.on <= day).filter(entry => CaseKey(entry.date, entry.kind) == key)
}

pub spec fn is_listed(key: CaseKey, grievances: [Grievance], entries: [Entry], day: Date) -> Bool {
  grievances_for(key, grievances, day).any(found => found.pay > 0)
    or not entries_for(key, entries, day).is_empty()
}

// Whether the case has the pay and the deadline of its grievances, and all of its payments and
// filings.
pub spec fn is_drawn_from(
  case: Case,
  grievances: [Grievance],
  entries: [Entry],
  day: Date,
) -> Bool {
  sums_up(case, grievances_for(case.key(), grievances, day), entries_for(case.key(), entries, day))
}

pub spec fn has_own_deadline(case: Case, calendar: Calendar, contract: Contract) -> Bool {
  deadline = case.deadline else return true
  calendar.days.has(case.date) and deadline == calendar.deadline(case.date, contract.filing_window)
}

spec fn sums_up(case: Case, grievances: [Grievance], entries: [Entry]) -> Bool {
  case.owed.units == grievances.sum(found => found.pay.units)
    and case.paid.units
      == entries.sum(entry => if entry.event is :paid(amount) { amount.units } else { 0 })
    and case.deadline == grievances.first()?.deadline
    and (if grievances.first() is some(found) { case.date == found.shortfall.date })
    and every entry in entries {
      if entry.event is :filed { case.first_filed is some(first) and first <= entry.on }
    }
}
