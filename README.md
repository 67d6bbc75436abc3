# Teachers' Lost Planning Time

Assemblies, late starts and covering for colleagues all eat into the planning time that a contract promises to teachers. This program is for the union representative who has to claim for it. You give it the bell schedules, the calendar, each teacher's assignments and the contract's minimums. It rebuilds each teacher's real day, and lists the short planning, interrupted lunches and overlong teaching runs, with the pay owed and the last school day to file. It can also keep track of what's been filed and paid.

It's a library written in Stet, with a small command that drives it. The rules for planning, pay and deadlines are mostly proved, while reading the files, choosing trips and picking among overlapping periods are mostly just tested. [What's proved, and what's only tested](#whats-proved-and-whats-only-tested) says exactly which.

## Finding what a teacher is owed
Build the command from the top of this project. That takes a few minutes the first time, since it checks the proofs and runs the tests.

    stet release -o out/planning-time

The folder example/ holds a small district. This asks what one of its teachers is owed for one week:

    out/planning-time report example --teacher Okafor --from 2027-01-11 --to 2027-01-15

It prints:

    Okafor is owed $80.50
    Date        Claim            Contract  Actual  Payable    Pay  File by     Circumstances
    2027-01-12  daily planning         40      30       10   7.00  2027-01-20  late start bells
    2027-01-14  daily planning         40       0       40  28.00  2027-01-22  regular bells; cover (for Chen) 09:50-10:40
    2027-01-14  teaching run          170     215       45  31.50  2027-01-22  08:00-11:35; regular bells; cover (for Chen) 09:50-10:40
    2027-01-15  weekly planning       250     180       20  14.00  2027-01-25  5-day week; 50 min paid daily

    Total owed: $80.50

Each row is a grievance. Contract is the minutes that the contract promises or allows, Actual is the minutes that the teacher had, and Payable is the minutes that are paid. Okafor's week is 70 minutes short, but the daily claims pay for 50 of them, so the weekly claim pays for 20.

File by is the last school day in the filing window. A window of calendar days stays open through its own last day, even if that has no school. If the window outlasts the calendar, File by is the calendar's last day, marked with `*`.

With no options, `report` lists every teacher over the whole calendar. `--open-on DATE` keeps just the grievances that can be filed on that day, and `--csv` prints the rows for a spreadsheet.

To see the evidence for a grievance, ask `day` where each minute of that day went:

    out/planning-time day example Okafor 2027-01-14

    Okafor, 2027-01-14: 0 min of planning, 30 min of unbroken lunch
    08:00-08:50  50  class (Algebra)   High (regular)
    08:50-08:55   5  passing           High (regular)
    08:55-09:45  50  class (Algebra)   High (regular)
    09:45-09:50   5  passing           High (regular)
    09:50-10:40  50  cover (for Chen)  High (regular)
    10:40-10:45   5  passing           High (regular)
    10:45-11:35  50  class (Geometry)  High (regular)
    11:35-11:40   5  passing           High (regular)
    11:40-12:10  30  lunch             High (regular)
    12:10-12:15   5  passing           High (regular)
    12:15-13:05  50  class (Geometry)  High (regular)

The command exits with 1 for a mistake in a file, and with 2 for one in the command line.

## Describing your own district
Copy example/, and edit its seven CSV files. Each has its column names in the first row. duties.csv and travel.csv may be empty, and filings.csv may be empty or missing. Columns in brackets are optional, and any file may have a `note` column. Write dates as 2027-01-31, and times as 8:05, 13:05 or 1:05 pm.

| File | Columns | How to fill it in |
|-|-|-|
| bells.csv | building, schedule, period, start, end, [all_staff] | Put `yes` in all_staff for an assembly, or it will count as free time. |
| calendar.csv | date, schedule, [building], [rotation] | A row with no building is for all that have no row of their own. The schedule `closed` means no school. A rotation is one word, such as A or B. |
| assignments.csv | teacher, building, activity, period or start and end, [weekdays], [rotations], [first_day], [last_day] | The activity is `class`, `cover`, `duty`, `lunch` or `planning`. Lunch has to be listed. Planning needn't be, except to say in which building it's spent, or which of several overlapping periods it is. Write lists as `Mon Wed` or `A C`. |
| duties.csv | teacher, date, building, activity, period or start and end | Each row is a one-time task, such as a cover or a duty. It may have any activity that an assignment can. |
| travel.csv | from, to, minutes | A row serves both ways, unless the way back has its own. |
| contract.csv | term, value | Each row gives one of the terms in the next table. |
| filings.csv | teacher, date, claim, event, on, [amount] | Only `status` reads it. The claim is `daily planning`, `lunch`, `teaching run` or `weekly planning`. The event is `filed`, `paid` or `dropped` (withdrawn or finally denied). `on` is when that happened, and can't be before the date. A `paid` row needs a positive amount in whole cents, such as $28.00, and no other row may have one. |

**List the whole school year in the calendar,** including days still to come. A date that isn't listed has no school, so a calendar that stops on a Wednesday makes that week look short. Deadlines are counted on it too. The report then includes what those days will lose, so use `--to` or `--open-on` for what's owed so far.

**Where periods overlap, as with lunch waves, list each teacher's planning period.** Otherwise the wave is worked out from the times, which can go wrong. Check one day with `day`.

These are the terms of contract.csv:

| Term | Value | If it's left out |
|-|-|-|
| shortest_planning | Minutes that a free stretch needs in order to count | Required |
| hourly_rate | Pay for lost time | Required |
| filing_window | Such as `10 school days` or `30 calendar days` | Required |
| daily_planning, weekly_planning, lunch | Minutes promised | None are promised |
| short_weeks | `unreduced`, `prorated`, or the minimum for each number of workdays, as in `4=200 3=150`, none above weekly_planning | unreduced |
| full_week | Workdays in a full week | 5 |
| cover_pay | `shortfall` or `always`, as "Pay for covers" explains below | shortfall |
| shortest_day_with_lunch | Minutes at work from which lunch is due | It's always due |
| longest_run | Most minutes of teaching in a row | No limit |
| shortest_break | Minutes without teaching that end a run | Required with longest_run |
| lunch_hourly_rate, run_hourly_rate | Pay for those two claims | hourly_rate |

## How a day is measured
Planning is the time in a teacher's own school day when they're in a bell period and have nothing to do. Passing time, travel, lunch and assemblies never count, and nor does a stretch that's shorter than `shortest_planning`.

NOTES.md has the finer rules, such as where a school day begins and ends, when lunch is due and when a teacher travels. Check its readings of the contract against your own.

### Pay for covers
With `cover_pay` set to `shortfall`, a cover earns planning pay only if it leaves the day or the week short. With `always`, the planning that a one-time cover takes is paid even on a day that meets its minimum.

A day's minutes lost to covers are the planning that it would have had without its covers in duties.csv, less the planning that it has. So a cover's travel and the scraps that it leaves count, but duties don't, and nor do covers in assignments.csv. A day that lost any has a daily planning claim, even with no daily minimum. It pays the larger of those minutes and the day's shortfall, and its circumstances end as in `; 50 min lost to covers`. A weekly claim doesn't pay those minutes again.

## Tracking what's been filed and paid
Add a row to filings.csv whenever a claim is filed, paid or dropped. `status FOLDER DAY` then sets the report against those rows, and ignores grievances and events after DAY. `--teacher NAME` and `--only STATUS`, as in `--only "to file"`, choose rows and never change one. The totals are of the rows shown, and `--csv` prints the rows without them.

    out/planning-time status example 2027-01-25 --teacher Okafor

    Okafor
    Date        Claim             Owed   Paid  Credit  Balance  File by     Status
    2027-01-12  daily planning    7.00   0.00    7.00     0.00  2027-01-20  settled
    2027-01-14  daily planning   28.00   0.00   19.00     9.00  2027-01-22  filed
    2027-01-14  teaching run     31.50   0.00    0.00    31.50  2027-01-22  missed
    2027-01-15  weekly planning  14.00  40.00  -26.00     0.00  2027-01-25  settled
    2027-01-22  daily planning    3.50   0.00    0.00     3.50  2027-01-29  to file
    2027-01-22  weekly planning   7.00   0.00    0.00     7.00  2027-01-29  to file

    To file: $10.50
    Awaiting payment: $9.00
    Missed or dropped: $31.50
    Overpaid: $0.00
    Paid so far: $40.00

A case is a teacher, date and claim, so one day's teaching runs are one case. A weekly row in filings.csv may give any date in its Monday-to-Sunday week. Each case that's owed something or has an event is listed. One with no grievance is owed 0.00, has a blank File by, and takes the earliest date that its counted rows give.

Balance is Owed minus Paid minus Credit. What a daily or weekly planning case is paid beyond its Owed becomes credit for that teacher's other planning cases that week, even missed or dropped ones. Cases give and receive in listed order, and what nobody lacks stays with the giver. Lunches and teaching runs neither give nor receive.

The status is the first that fits:

| Status | When | Its balance counts toward |
|-|-|-|
| overpaid | Balance is negative | Overpaid |
| not owed | Owed is zero | |
| settled | Balance is zero | |
| dropped | It has that event | Missed or dropped |
| filed late | Its deadline had passed, as `--open-on` judges it, on the day of its earliest filing | Awaiting payment |
| filed | It has that event | Awaiting payment |
| missed | Its deadline has passed on DAY | Missed or dropped |
| to file | Otherwise | To file |

## Warnings
A typo can change the pay, so `report` and `status` write a line to standard error for each:
- teacher with no lunch in assignments.csv, who may be another teacher misspelled;
- rotation of an open day that no assignment names, if any assignment names one;
- bell schedule in use that lacks a period which an assignment in its building names, and has one that isn't all-staff and that no assignment or other schedule there has;
- bell schedule that no date uses in its building, if some schedule in use there has none of its periods' names;
- teacher and date with work that they never reach, or that overlaps work in another building.

Any of these could be meant, so a warning never changes the output or the exit status. `--teacher` leaves out the warnings about other teachers, and dates and `--only` leave out none.

They can't catch these typos, so check a few days with `day`:
- a name that's mistyped as another real one, such as the wrong teacher, period, schedule or rotation;
- a misspelled teacher, if both spellings have a lunch;
- a misspelled rotation that some assignment spells the same way;
- a misspelled period in bells.csv that's all-staff, or that an assignment or another schedule in that building spells the same way;
- a misspelled schedule in bells.csv, if each schedule in use in that building still has a period named as one of the misspelled rows, or if a date there spells it the same way;
- a misspelled building in bells.csv, which is a new building, unless the calendar gives it a schedule that it lacks;
- a wrong building, date or time, unless it makes work clash or puts it out of reach;
- a wrong weekday, activity, travel time or contract value, or a missing row, unless it has one of the effects that are warned of.

## Limits
Each of these can give a wrong answer, usually with no warning.

### Names, times and files
- **Only ' and ’ match as apostrophes, and `Lee, J` isn't `Lee,J`.** Either can split one teacher into two, so spell a name the same way in every row.
- **A teacher named Snow is printed as `snow` if a schedule has that name.** The pay is right. Spell the schedule `Snow` in bells.csv, or rename it.
- **A time from 7:00 to 11:59, or with a leading zero, is the morning unless it says pm.** Write 7:00 pm or 19:00 for the evening. `12:15 am` for `12:15 pm` may get no warning, so check a day of each schedule with `day`.
- **A filings.csv that's a broken link is read as missing,** so nothing shows as filed or paid. Check Paid so far, or keep the file itself in the folder.

### Bells and periods
- **A cover takes any lunch inside it.** If it stopped for lunch, give it by its real times, with a row for each part.
- **A class doesn't stop for listed planning.** Give the class a row for each part, before and after the planning.
- **bells.csv doesn't mark lunch waves,** so a free period that overlaps one of the teacher's classes by even a minute is lost. List it as their planning to keep it.
- **Ten minutes tell passing time from free time.** A longer period around an assigned class, cover, lunch or planning period isn't the teacher's if that one is planning, or if the longer one sticks out by ten minutes or less at each end. It stays theirs if it's all-staff, or is itself assigned to them as one of those four. So another grade's period that sticks out by eleven minutes at either end of a class, cover or lunch is free at both ends, passing time and all. And ten minutes that really are free at each end are lost, unless the longer period is listed as planning.
- **An evening event in bells.csv lengthens the school day,** since it's then the last bell. A teacher who covers in a building whose classes end later then gets its later periods as planning, and an after-school duty elsewhere can take the afternoon's planning. List the event in duties.csv instead.

### Teachers who travel
- **A teacher who has left a building misses its assembly.** If they stayed for it, list it as their duty.
- **A teacher leaves an unlisted free period to wait at a building that starts late.** List that period as their planning, and they stay for it.
- **A teacher makes a round trip for a few minutes of lunch.** If they ate where they were, add that lunch to duties.csv, at the same times.
- **A closed building takes a traveling teacher's lunch with it.** Add that day's lunch in the open building to duties.csv.

### Cases
- **A case that's dropped and filed again stays `dropped`.** Delete its `dropped` row from filings.csv.

## The library
Another project can't import the library, so copy the .stet files in src/, apart from main.stet, into that project. Only main.stet reads or prints anything.

Build a `District` and then a `Roster`, by hand or with `roster_sheets.parse`. Then call `grievance.find` for a teacher's grievances, `workday.rebuild` for one day, or `warning.find(roster, roster.teacher_names())` for the warnings. From a file in src/, this prints `2027-01-12: $10.50`:

```stet
import time { Date }
import ./clock { Span }
import ./contract { Contract }
import ./district { District, Period, SchoolDay }
import ./grievance
import ./roster { Assignment, Roster, Task }

fn main() {
  date = Date.of(2027, 1, 12) else panic("that's a date")
  var district = District()
  // Times are in minutes since midnight.
  district.add_period("High", "late", Period { name: "1", span: Span { start: 600, end: 630 } })
  district.add_period("High", "late", Period { name: "2", span: Span { start: 635, end: 665 } })
  district.open("High", date, SchoolDay { schedule: "late" })

  var roster = Roster(district)
  algebra = Task { building: "High", slot: :period("1"), activity: :class }
  roster.assign("Okafor", Assignment { task: algebra })

  contract = Contract {
    daily_planning: 45,
    shortest_planning: 20,
    hourly_rate: 42,
    filing_window: :school_days(10),
  }

  for found in grievance.find(roster, "Okafor", contract) {
    Console.print("{found.shortfall.date}: ${found.pay}")
  }
}
```

Give the `Contract` `cover_pay: :always` to pay for covers. A daily grievance then has those minutes in `shortfall.lost_to_covers`.

For what's been filed and paid, make a `Filings` with `filing_sheet.parse(text, roster)`, or start from `Filings()` and call `add(roster, teacher, entry)`. `cases.find(roster, teacher, contract, filings, day)` then lists a teacher's cases. Each has `balance()` and `status()`, and `status.Totals(cases)` adds them up.

A `Contract` can't list a short week that has a full week's days or more than its minutes, or set `longest_run` without `shortest_break`. Building one that does panics, so check a list from outside with `ShortWeeks.fits` first.

### Where things are in src/
| Job | Modules |
|-|-|
| Hold what you supply | district, calendar, roster, contract, filing |
| Read the files | sheet, roster_sheets, contract_sheet, filing_sheet, spelling |
| Rebuild a day | workday calls itinerary and travel for where the teacher is, waves for which periods are theirs, and layout to fill a timeline |
| Measure it against the contract | measured_day, time_at_work, shortfall, workweek, grievance |
| Track cases | cases, credit, status |
| Find likely typos | warning |
| Print | report, status_view, listing, day_view |

A module's tests are in the .tests file of the same name, and samples.tests has the helpers that they share. The tests in end_to_end/ run the whole command, with a file for each subject.

## What's proved, and what's only tested
A rule that's proved holds for every input, and one that's tested holds for the inputs that were tried. `stet prove --thorough` checks the proofs, and `stet test --thorough --scripts` runs the tests.

The proofs are about the answers that the library gives. It's only tested that good input gets an answer, and so are reading the files, warnings, the command's filters and printing.

**A teacher's day.** It's proved that:
- Each of the day's assignments and one-time tasks is in the rebuilt day, and only planning can count as free. A class gives way only to lunch.
- A teacher is in one place at a time, and stays to the end of any class, cover or duty that they've begun.
- Each trip takes its route's whole time, and leads to at least a minute of work, lunch or listed planning.
- Where things overlap, teaching takes the minute first, then a duty or an assembly, then travel, then lunch. A minute that's left is free exactly when it's in the teacher's school day and in one of their periods, in the building where they are.
- The school day runs from the earliest first bell to the latest last bell of the teacher's own buildings, as NOTES.md gives them. No minute outside it is planning or passing time, or is taken by an assembly.
- A teacher's periods all come from that day's bells. They include every assembly, and every period that overlaps no other.
- A teacher keeps each period that's found to be their class, cover, lunch or planning. Apart from those and assemblies, no period of theirs overlaps their listed planning, and one that overlaps any of the rest surrounds it and sticks out by more than ten minutes.
- Adding or removing an all-staff period doesn't change which other periods are the teacher's, so long as the same ones are found to be assigned to them.
- Every free stretch of the minimum length counts as planning, and nothing else does. No minute counts twice.

These are only tested, and everything below depends on them:
- Finding the period that an assignment gives, and the rest of the choice among overlapping periods. So where periods overlap, it isn't proved that passing time is never planning, or that every free period is found. Limits, above, has cases where each goes wrong.
- Whether and when a teacher travels, including that every change of building takes a trip, that they're on time when they can be, and that an evening duty leaves their planning alone.
- Keeping each row's teacher, building and dates, and looking up a day's assignments, bells and travel times.
- Which lunches a class stops for.
- Which of several buildings is the assignments' building.

**Claims and pay.** It's proved that:
- Every workday with too little planning has a claim on its own date. Without `always`, it pays just what the day lacks.
- With `always`, a day's claim pays its shortfall or the planning that its one-time covers cost, whichever is more. The cost comes from rebuilding the day without just those covers.
- Whether lunch is due goes by the time from the teacher's first minute within bells to their last, plus any teaching, duties and travel outside it.
- Every lunch that's due, and whose longest unbroken part is too short, has a claim for the difference.
- Every teaching run over the limit has a claim for the excess. All teaching is in a run, and only a whole break ends one.
- Every Monday-to-Sunday week with too little planning has a claim on its last workday. It pays what the week still lacks after its daily claims.
- The weekly minimum changes only in a short week, only by the contract's rule, and never goes up.
- Nothing else is listed, and nothing is paid twice under one kind of claim.
- Pay is the minutes times the rate for that kind of claim, to the nearest cent, and a total is the sum of its pay.

These are only tested:
- That just the covers in duties.csv count as one-time, and that the report stops if the day without them lacks a travel time.
- The order of the claims, their circumstances, and which of them the command adds up.

**Deadlines.** It's proved that:
- File by is the calendar's last school day within the filing window, counted from the grievance's own date. It's marked exactly when the window outlasts the calendar.
- The library says that a deadline has passed exactly when its window is over, even if the window's last day has no school. A window of school days that outlasts the calendar never passes.

It's only tested that `--open-on` and the status `missed` follow that answer, and that the school days are just those on which some building is open.

**Cases.** It's proved that:
- Each case that's owed something or has an event by DAY is listed once, and no other is.
- A case's Owed is its grievances' pay, its Paid is its payments, and its deadline is that of its first grievance.
- While a planning case has a positive balance, no planning case in its week is overpaid.
- A week's planning credits add up to zero, so credit never makes or loses a cent.
- A case that was filed by DAY, within the contract's window, is never `filed late`, `missed` or `to file`.

These are only tested:
- The rest of the choice of a status, such as whether an unfiled case is `to file` or `missed`.
- That credit comes only from an overpayment, and how much each case gives or receives. So one case's Credit and Balance aren't proved, and neither are the five totals.
- That each filing stays with its teacher, and which kinds count as planning.
- The order of the cases, and which day of its week a weekly case shows.

**Other checks.** Tests compare every rebuilt minute, every grievance with its pay and its deadline, and the days that get a warning against a separate model. Its generated weeks have two buildings, lunch waves, rotations, half days, closures, assigned planning, several one-time tasks in a day, each rule for short weeks and for covers, and both kinds of filing window. The model follows the same rules for travel and lunch waves as the code, so those are also tried on generated days whose right answer is known. A second model, which moves credit a cent at a time, checks every case, status and total on generated records. A script runs the built command on a year for 1,000 teachers with 108,000 rows of filings, and then with 144,000 covers, where a report or a list of cases takes a few seconds.

Ranges, names, overflow and a `Contract`'s own rules are checked at run time.
