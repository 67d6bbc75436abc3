# Reviews

## 2027-01-08, at a5ec549
Three bugs, all in the parts that are only tested. None gives a warning.

I tried odd, repeated, cut-short and linked files, extreme dates, rates and windows, a window that ends on a Saturday, overlapping bells, and the gaps that README.md and NOTES.md name. On 18,000 random days in three buildings, `always` paid what two `shortfall` reports, with and without the covers, said it should, and neither the order of the rows nor an evening duty changed any planning. A year for 1,000 teachers with 81 overlapping periods in each building took 9 s. Nothing panicked.

### Bugs
Each has one teacher, Ann, and one school day, 2027-01-11. Bells are given as `period start-end`. The contract is `daily_planning,50`, `shortest_planning,20`, `lunch,30`, `hourly_rate,60` and `filing_window,10 school days`.

**1. Passing time counts as planning, even when the planning period is listed.**
- Input: High has two grades' bells in one schedule: `1 8:00-8:45`, `2 8:50-9:35`, `L 9:40-10:10`, and `1b 8:00-8:50`, `Lb 8:55-9:25`, `2b 9:30-10:10`. Ann has planning in 1, a class in 2 and lunch in L.
- Right: 45 minutes of planning and a daily claim for $5.00, which is what she gets without the other grade's rows. SPEC.md and rule 1 say that passing time never counts, and README.md says that listing planning says "which of several overlapping periods it is". NOTES.md's "unless it only surrounds that one period" allows this, but contradicts all three.
- Got: `day` shows `08:00-08:50  50  planning`, and `report` prints `No shortfalls to list.` With `cover_pay,always`, a one-time cover of the 45-minute period 1 is `50 min lost to covers`.

**2. A lost lunch isn't claimed if the teacher waited for a second building's first bell.**
- Input: add `shortest_day_with_lunch,300`. High has `1 8:00-8:50`, `L 11:40-12:10`. Middle starts late, with `1 10:10-11:45`, `L 11:50-12:20`, `2 12:25-13:15`, and is 15 minutes away. Ann has a class in High's 1, a class in Middle's 1, and lunch in Middle's L. duties.csv gives her a duty in Middle's L.
- Right: a lunch claim for 30 minutes, $30.00. NOTES.md says that whether lunch is due "goes by the minutes from first bell to last", and 8:00 to 13:15 is 315.
- Got: `No shortfalls to list.` The claim only appears with a threshold of 250 or less, and `day` has no row for 9:05-10:10.

**3. A ten-minute assembly wipes out a whole free period, and makes a false claim.**
- Input: High has `1 8:00-9:10`, `HR 8:00-8:10`, `2 9:15-10:15`, `L 10:20-10:50`, and the all-staff `Drill 9:00-9:10`. Ann has classes in HR and 2, and lunch in L.
- Right: 50 minutes of planning and no claim, by rule 2. She gets 60 without the drill, and 50 if it's in duties.csv instead, or if period 1 is listed as her planning. An assembly isn't another lunch wave.
- Got: `day` shows `08:10-09:00  50  passing` and 0 minutes of planning. `report` says that she's owed $50.00.

### For the owner to decide
Each of these follows the ticket, README.md or NOTES.md, but could cost a teacher money or put a false claim on a form. I saw each one, with no warning.
- **A cover in a building whose day ends later can pay nothing, even with `always`.** Ann's only free period is High's last, 9:30-10:20. She's sent to cover Middle's 9:40-10:30. Middle's 10:35-11:25, which is after her own day ends, then counts as planning, so she has no claim. Should a one-time cover add planning outside the teacher's usual day?
- **A cover of a long period takes the lunch inside it.** Covering period 4, 11:00-12:30, makes a $30.00 claim for lunch at 11:00-11:30, though that teacher's own class would stop for it.
- **A free period that overlaps a class by one minute is lost.** An unlisted 8:50-9:35, before a class at 9:34, shows as passing time and makes a $50.00 claim.
- **A double period turns passing time into planning.** Two free 18-minute periods, each below the minimum, count as 41 minutes if the bells also list them as one block.
- **A teacher who travels is assumed to skip the assembly,** and gets the other building's period as planning. That hides a shortfall if they stayed.
- **A calendar that stops on a Wednesday makes a weekly claim.** In example/, with `unreduced` and without January 28 and 29, Okafor is owed $70.00 for a "3-day week".
- **A payment that's entered twice counts twice.** Repeating example/'s $40.00 row turns a case that's still owed $9.00 into `settled`.
- **A case that's dropped and then filed again in time stays `dropped`,** so its balance isn't under Awaiting payment.
- **A time with no am or pm is the morning if it's 7:00 or later, or has a leading zero.** An evening duty of `7:00` to `10:30` in example/ makes a $28.00 claim, and a cover from `01:10:00` is put in the night.
- **A period that's mistyped as another real one changes the pay.** Okafor's 5 typed as 3 takes the total from $91.00 to $378.00.

## 2027-01-08, second review, at 983e163
Three smaller bugs, all in the parts that are only tested. The code hasn't changed since the review above, so its three are still open.

I looked where that review didn't: half days, closed buildings, names, the ways that a spreadsheet saves a file (line endings, encodings, separators, repeated columns), amounts, weekdays, options used together, `status --csv` fed back in, and README.md's library sample. On 4,080 random days in three buildings, with no overlapping bells and all work within reach, nobody was late and no reachable lunch was cut. Repeating rows, splitting a cover in two, or giving periods by their times changed no planning or lunch. A year for 1,000 teachers took 9 s with 168 assignments each, and 33 s with a row for every period of every day. Nothing panicked.

### Bugs
**1. A lunch after the last bell makes lunch due on a half day, and so makes a false claim.**
- Input: the contract of the review above, and `shortest_day_with_lunch,210`. On 2027-01-11, High has only `1 8:00-9:35` and `2 9:40-11:10`. Ann has a class in 1, and her lunch is given by the clock, 11:10-11:40. duties.csv gives her a duty at dismissal, 11:10-11:25.
- Right: no claim, which is what she gets if her lunch names a period that the half day drops. NOTES.md says that whether lunch is due "goes by the minutes from first bell to last, plus any duties and travel outside them". That's 190 + 15 = 205.
- Got: a lunch claim for 15 minutes, $15.00, with no warning. It stays for any threshold up to 220. A 200-minute day with no duty, and a 25-minute lunch after it, likewise claims $5.00.

**2. Some kinds of apostrophe split one teacher into two.**
- Input: in example/, rename Okafor to `O'Neil` and empty filings.csv. In just the row for period 5, write `O‘Neil` (U+2018) or `OʼNeil` (U+02BC).
- Right: a total of $143.50, as with `O’Neil` (U+2019). NOTES.md says that names "match whatever their case, spacing and kind of apostrophe".
- Got: two teachers and a total of $525.00, with a warning that the second has no lunch. The same happens with an ʻokina (U+02BB), `´` or a backtick, and with `Lee, J` beside `Lee,J`.

**3. A teacher is printed under a bell schedule's spelling.**
- Input: a bell schedule named `snow`, and a teacher who is `Snow` in every row, with a short day.
- Right: `Snow is owed $50.00`, since that's the only way that the teacher's name was given.
- Got: `snow is owed $50.00`, and `day` prints `snow` too. The pay is right.

### For the owner to decide
No written rule forbids these, but each could cost a teacher money or put a false claim on a form. I saw each one, with no warning.
- **A schedule that's misspelled in one row of bells.csv drops that period.** `High,regualr,2` takes example/'s total from $143.50 to $514.50. It isn't among the typos that README.md says the warnings can't catch. Should a schedule that no date uses get a warning?
- **An evening all-staff event makes an after-school duty take the afternoon's planning.** Ann's free period is High's last, 12:15-13:05, and she has a duty at 15:00 at Middle, whose bells end at 12:10. She's owed nothing. Once High's bells list an open house at 18:00, she leaves at 12:10 and is owed $50.00.
- **A teacher leaves a free period to wait at a building that starts late.** Ann is done at High at 8:50, is free there 8:55-9:45, and teaches at Middle from its first bell, 10:10. She travels at 8:50, has no planning, and is owed $50.00.
- **A teacher makes a 30-minute round trip for 5 minutes of lunch.** With covers at Middle until 11:35 and from 12:10, and lunch listed at High for 11:40-12:10, the claim is for 25 minutes. The whole lunch was free at Middle.
- **A closed building takes a traveling teacher's lunch with it.** Close only High on 2027-01-13 in example/. Reyes has one class, at Middle, and is owed $31.50 for "no lunch scheduled", while Middle's lunch period counts as planning.
- **A class stops for a listed lunch, but not for listed planning.** A class given as 8:00-14:00, with planning listed for 10:00-10:50, has none, and claims $50.00.
- **`12:15 am` for `12:15 pm` makes a period of nearly 13 hours.** As the start of High's period 5, it takes example/'s total to $4,823.00.
- **A filings.csv that's a broken link is read as empty.** `status example 2027-01-25` then shows Okafor's filed and settled daily cases as `missed`, and `Paid so far: $0.00`.
