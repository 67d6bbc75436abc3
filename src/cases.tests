import ./filing { Event }
import ./money { Money }
import ./samples { january, roster_on, sample_contract }
import ./status { TotalTooLarge }
import ./shortfall { Kind }

fn entry_of(date: Int, kind: Kind, event: Event, on: Int) -> Entry {
  Entry { date: january(date), kind, event, on: january(on) }
}

// Ann is owed $10 for a late start on the 5th, to file by the 7th, and $10 more for that week,
// which is dated the 8th, to file by the 12th.
fn summaries(day: Int, entries: [Entry], contract: Contract = sample_contract()) -> List<Text> {
  roster = roster_on([4, 6, 7, 8, 11, 12, 13, 14, 15], late: [5])
  var filings = Filings()
  for entry in entries { filings.add(roster, "Ann", entry) }
  find(roster, "Ann", contract, filings, january(day)).map(case => {
    deadline = case.deadline.map(last => " by {last.date.day}") else ""
    "{case.date.day} {case.kind.title}: {case.balance()}{deadline}, {case.status().title}"
  })
}

test "a case is to file from its own day through its deadline" {
  expect summaries(4, []).is_empty()
  expect summaries(each(5..=7), []) == ["5 daily planning: 10.00 by 7, to file"]
  expect summaries(8, [])
    == ["5 daily planning: 10.00 by 7, missed", "8 weekly planning: 10.00 by 12, to file"]
}

test "the earliest filing decides whether a case was late" {
  in_time = entry_of(5, :daily_planning, :filed, on: 7)
  late = entry_of(5, :daily_planning, :filed, on: 8)
  expect summaries(7, [late])[0] == "5 daily planning: 10.00 by 7, to file"
  expect summaries(8, [late])[0] == "5 daily planning: 10.00 by 7, filed late"
  expect summaries(31, each([late, in_time], [in_time, late]))[0]
    == "5 daily planning: 10.00 by 7, filed"
}

test "dropping outranks filing, and payment in full outranks both" {
  dropped = entry_of(5, :daily_planning, :dropped, on: 6)
  filed = entry_of(5, :daily_planning, :filed, on: 7)
  half = entry_of(5, :daily_planning, :paid(5), on: 7)
  expect summaries(7, [dropped, filed, half]) == ["5 daily planning: 5.00 by 7, dropped"]
  expect summaries(7, [dropped, half, half]) == ["5 daily planning: 0.00 by 7, settled"]
  expect summaries(7, [dropped, half, half, half]) == ["5 daily planning: -5.00 by 7, overpaid"]
}

test "any date from Monday to Sunday names a weekly case" {
  expect summaries(12, [entry_of(each(4..=10), :weekly_planning, :filed, on: 12)])
    == ["5 daily planning: 10.00 by 7, missed", "8 weekly planning: 10.00 by 12, filed"]
  expect summaries(12, [entry_of(each(3, 11), :weekly_planning, :filed, on: 12)])
    .has("8 weekly planning: 10.00 by 12, to file")
}

test "a case with no grievance yet takes the earliest date of its counted entries" {
  entries = [
    entry_of(7, :weekly_planning, :filed, on: 7),
    entry_of(6, :weekly_planning, :dropped, on: 7),
    entry_of(4, :weekly_planning, :filed, on: 8),
  ]

  expect summaries(7, entries)
    == ["5 daily planning: 10.00 by 7, to file", "6 weekly planning: 0.00, not owed"]
}

test "a grievance that pays nothing is a case only if it has an event, and keeps its dates" {
  contract = Contract { ..sample_contract(), daily_planning: 50 }
  daily = "5 daily planning: 20.00 by 7, missed"
  expect summaries(8, [], contract) == [daily]
  expect summaries(8, [entry_of(4, :weekly_planning, :filed, on: 8)], contract)
    == [daily, "8 weekly planning: 0.00 by 12, not owed"]
}

test "one sum for the week settles a missed day too" {
  expect summaries(8, [entry_of(8, :weekly_planning, :paid(21), on: 8)])
    == ["5 daily planning: 0.00 by 7, settled", "8 weekly planning: -1.00 by 12, overpaid"]
}

test "payments that are too large to add up are refused" {
  most = entry_of(5, :daily_planning, :paid(Money.units(Int.max_value())), on: 8)
  expect summaries(8, [most, most]) fails TotalTooLarge {}
}
