// Compares the cases with a slow reading of their rules, on generated records. The model starts
// from the library's grievances, which model.tests checks, and moves credit a cent at a time.
import ./calendar { Deadline }
import ./cases
import ./contract { Contract }
import ./filing { Entry, Event, Filings }
import ./grievance { Grievance }
import ./money { Money }
import ./roster { Roster }
import ./samples {
  january, open_all, roster_of, sample_contract, sample_district, task_of, usual_day,
}
import ./shortfall { Kind }
import ./status { Totals }

// Dates are days of January. School may be held from Friday the 8th to Tuesday the 12th, so that
// rows often name the same case, on both sides of a Monday.
type DayOfMonth = Int where 7 <= it <= 12
type Delay = Int where 0 <= it <= 3
type Cents = Int where 1 <= it <= 60  // The contract pays a cent a minute.

type Day = closed | regular | late | cover | cut_lunch | two_runs
type Happening = filed | paid(Cents) | dropped

data Row { date: DayOfMonth, kind: Kind, happening: Happening, delay: Delay }
type Rows = List<Row> where it.size <= 16

data World { days: [Day; 5], rows: Rows, days_to_file: Delay, counts_days_off: Bool }

table one_time_tasks_on(day: Day) -> [Str] {
  :closed or :regular or :late => []
  :cover                       => ["cover North 3"]
  :cut_lunch                   => ["duty North 10:35-10:40", "duty North 12:00-12:10"]
  :two_runs                    => ["cover North 06:45-07:55", "cover North 13:10-15:30"]
}

fn World.roster(self) -> Roster {
  var district = sample_district()
  for at, day in @days {
    if day != :closed {
      open_all(edit district, [8 + at], if day is :late { "late" } else { "regular" })
    }
  }

  var roster = roster_of(district, usual_day)
  for at, day in @days {
    for task in one_time_tasks_on(day) {
      roster.add_one_time_task("Ann", january(8 + at), task_of(task))
    }
  }

  roster
}

fn World.contract(self) -> Contract {
  Contract {
    ..sample_contract(),
    weekly_planning: 225,
    short_weeks: :prorated,
    hourly_rate: 0.60,
    filing_window: if @counts_days_off {
      :calendar_days(@days_to_file)
    } else {
      :school_days(@days_to_file)
    },
  }
}

fn Row.on(self) -> Int { @date + @delay }

fn World.filings(self, roster: Roster) -> Filings {
  var filings = Filings()
  for row in @rows {
    event: Event = match row.happening {
      :filed => :filed
      :paid(cents) => :paid(Money.units(cents))
      :dropped => :dropped
    }

    filings.add(roster, "Ann", Entry {
      date: january(row.date),
      kind: row.kind,
      event,
      on: january(row.on()),
    })
  }

  filings
}

data Line {
  date: Int,
  kind: Kind,
  owed: Int,
  paid: Int,
  credit: Int = 0,
  deadline: Deadline?,
  status: Text = "",
}

fn Line.balance(self) -> Int { @owed - @paid - @credit }

fn week_of(date: Int) -> Int { (date - 4) / 7 }

fn is_same_case(kind: Kind, date: Int, other: Int) -> Bool {
  date == other or (kind is :weekly_planning and week_of(date) == week_of(other))
}

fn World.counted_rows(self, kind: Kind, date: Int, today: Int) -> List<Row> {
  @rows.filter(row => row.on() <= today and row.kind == kind and is_same_case(kind, date, row.date))
}

// Returns none unless a case of that kind is listed on that date.
fn World.line(self, kind: Kind, date: Int, grievances: [Grievance], today: Int) -> Line? {
  own = grievances.filter(found => {
    dated = found.shortfall.date.day
    dated <= today and is_same_case(kind, date, dated) and found.shortfall.kind == kind
  })

  rows = @counted_rows(kind, date, today)
  owed = own.sum(found => found.pay.units)
  if owed == 0 and rows.is_empty() { return none }
  if own.any(found => found.shortfall.date.day != date) { return none }
  if own.is_empty() and rows.map(row => Int(row.date)).min() != date { return none }

  paid = rows.sum(row => if row.happening is :paid(cents) { Int(cents) } else { 0 })
  Line { date, kind, owed, paid, deadline: own.last()?.deadline }
}

// Returns false if no cent can move.
fn move_a_cent(edit lines: List<Line>) -> Bool {
  planning = List
    .filled_by(lines.size, at => at)
    .filter(at => lines[at].kind is :daily_planning | :weekly_planning)
  for giver in planning.filter(at => lines[at].balance() < 0) {
    receiver = planning.first_where(at => {
      lines[at].balance() > 0 and week_of(lines[at].date) == week_of(lines[giver].date)
    }) else continue

    lines[giver].credit -= 1
    lines[receiver].credit += 1
    return true
  }

  false
}

fn Line.first_fit(self, world: World, today: Int) -> Text {
  rows = world.counted_rows(@kind, @date, today)
  filed = rows.filter(row => row.happening is :filed)
  fits = [
    ("overpaid", @balance() < 0),
    ("not owed", @owed == 0),
    ("settled", @balance() == 0),
    ("dropped", rows.any(row => row.happening is :dropped)),
    ("filed late", not filed.is_empty() and filed.all(row => world.is_closed(@date, on: row.on()))),
    ("filed", not filed.is_empty()),
    ("missed", world.is_closed(@date, on: today)),
  ]

  fits.first_where(fit => fit.1)?.0 else "to file"
}

// Whether the whole window for a grievance of that date lies before the day `on`.
fn World.is_closed(self, date: Int, on: Int) -> Bool {
  var used = 0
  for day in date + 1..on {
    if @counts_days_off or (@days.get(day - 8) is some(held) and held != :closed) { used += 1 }
  }

  date < on and used >= @days_to_file
}

fn World.expected(self, grievances: [Grievance], today: Int) -> List<Line> {
  var lines = List<Line>()
  for date in 7..=12 {
    for kind in [Kind.daily_planning, :lunch, :teaching_run, :weekly_planning] {
      lines.push(@line(kind, date, grievances, today) else continue)
    }
  }

  while move_a_cent(edit lines) {}
  for edit line in lines { line.status = line.first_fit(self, today) }

  lines
}

fn balance_of(lines: [Line], statuses: [Str]) -> Money {
  Money.units(lines.filter(line => statuses.has(line.status)).sum(line => line.balance()))
}

test "the library lists the model's cases and totals on every day" (world: World) {
  roster = world.roster()
  filings = world.filings(roster)
  grievances = grievance.find(roster, "Ann", world.contract())
  for today in 7..=16 {
    found = cases.find(roster, "Ann", world.contract(), filings, january(today))
    lines = world.expected(grievances, today)
    expect lines == found.map(case => Line {
      date: case.date.day,
      kind: case.kind,
      owed: case.owed.units,
      paid: case.paid.units,
      credit: case.credit.units,
      deadline: case.deadline,
      status: case.status().title,
    })

    expect Totals(found) == Totals {
      to_file: balance_of(lines, ["to file"]),
      awaiting_payment: balance_of(lines, ["filed", "filed late"]),
      missed_or_dropped: balance_of(lines, ["missed", "dropped"]),
      overpaid: balance_of(lines, ["overpaid"]).abs(),
      paid: Money.units(lines.sum(line => line.paid)),
    }
  }
}
