# Notes

## Rules that must always hold
1. Passing time, travel, lunch and work never count as my planning time.
2. A scrap below the minimum length never counts as planning, and every free stretch that is long enough does.
3. The same lost minute is never paid under both a daily and a weekly claim, and no lost minute goes unpaid.
4. A short week reduces my weekly minimum only as the contract says, and never raises it.
5. A cut lunch or an overlong teaching run is always found.
6. I am paid the contract's rate for each minute, to the nearest cent.
7. My File by date is a school day, and is never later than the contract allows.
8. Adding a duty in another building that I can reach by leaving after every last bell never changes my planning time that day, with two exceptions:
   - I already leave before the last bell for something else after school. A new duty can then change where I leave from, or make a lunch not worth the trip, and my planning changes with it.
   - My only assignments are duties after school. The earliest one says where my day is spent, so assigning a still earlier one elsewhere moves me. A one-time duty doesn't.
9. Every trip takes me to something that I attend for at least a minute.
10. A warning never changes the report, the list of cases or the exit status.
11. I never ask twice for the same money: while any planning case in my week has a positive balance, none in it is overpaid.
12. Credit never makes or loses a cent: my week's planning balances add up to what it's owed minus what's been paid for it.
13. Once I've filed a case within the contract's window, it's never shown as late, missed or to file.
14. With `cover_pay` set to `always`, every minute of planning that my one-time covers cost me is paid under that day's claim.
15. Without `always`, a daily planning claim pays just the minutes by which my day falls short.
16. No minute outside my own school day counts as my planning. That day runs from the earliest first bell to the latest last bell of my own buildings, counting every period in that date's schedules, even an all-staff one.
    - My own buildings are my assignments' building, which is picked as under Travel, and any other where one of my assignments begins before its last bell. A duty in assignments.csv can add one, and nothing in duties.csv does.
    - Outside that day I have no passing time or assembly in any building either, but my work, lunch and travel still count. Of a period that's partly inside, that part counts, and has to reach the minimum length.
17. Whether my lunch is due goes by the time from my first minute within bells to my last, plus my teaching, duties and travel outside it. A wait between those minutes counts, though `day` doesn't show it, and a lunch outside them never does. I'm within bells while I'm in a building during my school day, from the start of my first period there to the end of my last, assigned or free.
18. An all-staff period that I'm not assigned to never changes which other periods are mine.

## Other rules

### Workdays and weeks
- A workday is a day on which one of the teacher's assignments applies in an open building, even if that day's bells drop its period. A one-time task on any other day is refused.
- One contract covers everyone in a folder, even part-time teachers. Every unassigned period of a workday is free, and nobody is absent.
- A half day is a whole workday. Extra planning on one day counts toward the week, but never makes up for another day.
- A prorated minimum is rounded up to a minute. A length of week that the contract's list leaves out keeps the full minimum.

### Planning, lunch and teaching runs
- Time before the first bell or after the last, in the building where the teacher is, is never planning. Passing time splits two free periods in a row, so each has to reach the minimum length by itself.
- A class stops for each of the teacher's lunches that lies inside it, in the same building, unless that lunch is the whole class. Either may be a one-time one.
- Free time is never turned into lunch, even if the listed lunch was lost.
- Covering is teaching. Gaps that are too short to be a break count toward a run's length. Any long enough gap in teaching ends a run, even a duty or a trip.

### Overlapping periods
- A period that overlaps a teacher's assigned class, cover, lunch or planning period belongs to another lunch wave, and isn't free, unless it only surrounds that one period. A long period that holds the teacher's lunch and other lunches is theirs too, if those leave a gap in it of more than half a lunch. README.md's rule for a longer period around an assigned one comes before both, and neither a duty nor a one-time task makes a period assigned.
- Three lunches that fill a long period look like three periods with passing time between them, so they split an unlisted planning period. A long period with nothing of the teacher's in it is free throughout, even if it's a double period.
- An assignment whose start and end are a period's is the same as one that names it. A teacher whose assignments don't pick a lunch wave follows the one that has the least of their day in its way, or else the one that starts first.

### Travel
- A teacher starts the day in the building of the first thing that they go to, and getting there isn't travel. If that's after school, or there's nothing, they start in their assignments' building. If the assignments are in several, it's that of the first assignment that names a period, or else of the earliest that isn't a duty, or else of the earliest duty.
- When work or lunch in another building starts at or after that day's last bell in both buildings, a teacher leaves just in time for it, or when their own work ends if that's later.
- For any other trip, a teacher sets out as soon as they're done in a building, which includes any planning that's listed there. They leave lunch or assigned planning early if they'd otherwise be late for work or lunch, but never leave work early, even if it began after they were due elsewhere. Passing time serves as travel time.
- A teacher who is booked in two buildings at once finishes the work that they're at, and then travels if a minute of the other will be left. Work that they never reach still counts as work, but they don't leave lunch or planning for it. Nobody travels back for work that they stayed to finish.
- Nobody travels to a lunch or a planning period that begins while they're working in another building, or that they couldn't spend a minute of and still be on time for work or lunch elsewhere. They have that lunch wherever they are.

### Claims and pay
- One cover can be paid both as lost planning or lunch, and as an overlong run.
- To find the minutes lost to covers, the day is rebuilt with all of its one-time covers left out together, and its trips and lunch wave are worked out afresh. So planning that one cover frees is set against what another takes. With `always`, `report` and `status` need the travel times for that rebuilt day too, even for a trip that was never made.
- A weekly shortfall is listed even if daily claims pay for all of it. A daily claim whose deadline was missed still isn't paid under the weekly one.
- Each grievance is rounded by itself, and half a cent rounds up.

### Deadlines
- A filing window starts on the day after the grievance's date, and a school day is one on which any building is open.
- A window of school days closes with its last school day. If a window outlasts the calendar, `--open-on` treats the grievance as still open, unless the window is of calendar days and those have run out.

### Reading the files
- A name, a claim, an event and the status after `--only` match whatever their case, and however many spaces part their words.
- An unknown name, column or term, a calendar rotation of several words, or a missing travel time, stops the whole report.
- A likely typo is never refused or corrected. A misspelled teacher in assignments.csv is a new teacher, a misspelled rotation in the calendar is a day with no rotating classes, a row of bells.csv with a misspelled schedule or building is left out of the real one, and a period that one bell schedule spells differently is dropped on those days.
- An amount is written like a rate in contract.csv, with no thousands separator. Amounts that are too large to add up stop `status`.

### Warnings
- A teacher's day gets at most one warning, for its first double booking or else its first unreached work. A class that stops for lunch is reached if any part of it is. An assembly isn't work for these warnings unless it's listed as a duty.
- Warnings follow the report or the list of cases, and one that's refused has none. They give a rotation in lower case.

### Cases
- `status` counts a row of filings.csv if its `on` is DAY or earlier, but a mistake in any row stops it. A row that's repeated counts twice, so two equal payments add up.
- A grievance that pays nothing, such as a weekly one that daily claims cover, is a case only if it has an event. It then keeps its own date and deadline.
- Until the teacher's last workday of a week, its weekly case has no grievance. So an early payment for it is credit, or else overpaid.
- Only money moves between cases. A filing under a date that's later corrected doesn't file the case on the right date.
- `--only filed` leaves out `filed late`.
- In the CSV of cases, a blank File by has `no` under Deadline may be later.
