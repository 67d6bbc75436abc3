# Teachers' Lost Planning Time

Lays a teacher's assignments over changing bell schedules, to find the short planning periods, interrupted lunches and overlong teaching runs that the contract compensates. It lists each shortfall, the pay owed and the last school day to file. It's a library, with a small command that drives it.

## Running it
`stet release -o out/planning-time` builds the command. example/ is a small district to try, and to copy.

    out/planning-time report example
    out/planning-time report example --open-on 2027-01-26 --csv
    out/planning-time day example Reyes 2027-01-26
    out/planning-time report example --teacher Okafor --from 2027-01-11 --to 2027-01-15

`--open-on` keeps what can be filed on that day, and `day` shows where each minute of one day went. The last line prints:

    Okafor is owed $80.50
    Date        Claim            Contract  Actual  Payable    Pay  File by     Circumstances
    2027-01-12  daily planning         40      30       10   7.00  2027-01-20  late start bells
    2027-01-14  daily planning         40       0       40  28.00  2027-01-22  regular bells; cover (for Chen) 09:50-10:40
    2027-01-14  teaching run          170     215       45  31.50  2027-01-22  08:00-11:35; regular bells; cover (for Chen) 09:50-10:40
    2027-01-15  weekly planning       250     180       20  14.00  2027-01-25  5-day week; 50 min paid daily

    Total owed: $80.50

Contract, Actual and Payable are minutes. That week is 70 short, but daily claims pay for 50, so the weekly one pays for 20.

The command exits with 1 for a mistake in a file, and with 2 for one in the command line.

## What you supply
A folder of six CSV files, each with its column names in the first row. duties.csv and travel.csv may be empty. Columns in brackets are optional, and any file may have a `note` column. Write dates as 2027-01-31, and times as 8:05, 13:05 or 1:05 pm.

| File | Columns | |
|-|-|-|
| bells.csv | building, schedule, period, start, end, [all_staff] | Put `yes` in all_staff for an assembly, or it will count as free time. |
| calendar.csv | date, schedule, [building], [rotation] | A row with no building is for all that have no row of their own. The schedule `closed` means no school. A rotation is one word, such as A or B. |
| assignments.csv | teacher, building, activity, period or start and end, [weekdays], [rotations], [first_day], [last_day] | The activity is `class`, `cover`, `duty`, `lunch` or `planning`. Lunch has to be listed. Planning needn't be, except to say in which building it's spent. Write lists as `Mon Wed` or `A C`. |
| duties.csv | teacher, date, building, activity, period or start and end | One-time covers and duties. |
| travel.csv | from, to, minutes | A row serves both ways, unless the way back has its own. |
| contract.csv | term, value | See below. |

**List the whole school year in the calendar,** including days still to come. A date that isn't listed has no school, so a calendar that stops on a Wednesday makes that week look short. Deadlines are counted on it too.

| Term | Value | If it's left out |
|-|-|-|
| shortest_planning | Minutes that a free stretch needs in order to count | Required |
| hourly_rate | Pay for lost time | Required |
| filing_window | Such as `10 school days` or `30 calendar days` | Required |
| daily_planning, weekly_planning, lunch | Minutes promised | None are promised |
| short_weeks | `unreduced`, `prorated`, or the minimum for each number of workdays, as in `4=200 3=150` | unreduced |
| full_week | Workdays in a full week | 5 |
| shortest_day_with_lunch | Minutes at work from which lunch is due | It's always due |
| longest_run | Most minutes of teaching in a row | No limit |
| shortest_break | Minutes without teaching that end a run | Required with longest_run |
| lunch_hourly_rate, run_hourly_rate | Pay for those two claims | hourly_rate |

NOTES.md has the finer rules, and the readings of the contract to check against your own.

## The library
Only src/main.stet reads or prints anything. Build a `District` and then a `Roster`, by hand or with `roster_sheets.parse`. Then call `grievance.find` for a teacher's grievances, or `workday.rebuild` for one day. From a file in src/, this prints `2027-01-12: $10.50`:

```stet
import time { Date }
import ./clock { Span }
import ./contract { Contract }
import ./district { District, Period, SchoolDay }
import ./grievance
import ./roster { Assignment, Roster, Task }

fn main() {
  date = Date.of(2027, 1, 12) else panic("that's a date")
  var district = District()
  // Times are in minutes since midnight.
  district.add_period("High", "late", Period { name: "1", span: Span { start: 600, end: 630 } })
  district.add_period("High", "late", Period { name: "2", span: Span { start: 635, end: 665 } })
  district.open("High", date, SchoolDay { schedule: "late" })

  var roster = Roster(district)
  algebra = Task { building: "High", slot: :period("1"), activity: :class }
  roster.assign("Okafor", Assignment { task: algebra })

  contract = Contract {
    daily_planning: 45,
    shortest_planning: 20,
    hourly_rate: 42,
    filing_window: :school_days(10),
  }

  for found in grievance.find(roster, "Okafor", contract) {
    Console.print("{found.shortfall.date}: ${found.pay}")
  }
}
```

## What's proved, and what isn't
Proved, for every call that returns:
- A minute is free exactly when it's in one of the teacher's bell periods, in the building where they are, and no trip, assembly, lunch or work takes it. Working out which assignments fall on a day, when the trips are, and which lunch wave is theirs is only tested.
- Only free stretches of the minimum length count as planning, every such stretch does, and no minute counts twice.
- A week's planning claims together pay for the larger of its daily shortfalls' total and its weekly shortfall, and never for both. Adding up each day's stretches, and gathering days into weeks, are only tested.
- The weekly minimum changes only in a short week, and only by the contract's rule. Counting the workdays is only tested.
- When lunch is due, its claim is for exactly what the longest unbroken part lacks. Measuring whether the day is long enough for that is only tested.
- All teaching is in a run, only a whole break ends one, and the claims are for exactly the minutes over the limit.
- Pay is the rate times the minutes, to the nearest cent. Choosing each claim's rate, and the totals, are only tested.
- A deadline is the last day in the calendar that's within the filing window. Choosing the day that it's counted from is only tested.

Reading the files, filtering and printing are only tested. Tests also compare the library's grievances with a separate minute-by-minute model on generated weeks, and run the built command on a year for 1,000 teachers, which takes a few seconds. Ranges, names and overflow are checked at run time.
