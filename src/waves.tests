// Worked examples come first. The generated tests after them build lunchtimes whose free time is
// known, in the ways that schools write them.
import random
import ./district { District, SchoolDay }
import ./roster { Assignment, Roster, Slot, Task }
import ./samples { day_of, january, planning }
import ./workday

const two_waves = "LA=11:00-11:30 4A=11:35-12:25 4B=11:00-11:50 LB=11:55-12:25"

test "another lunch wave's period doesn't hide passing time" {
  expect planning("lunch North LA", two_waves) == "11:35-12:25"
  expect planning("lunch North LB", two_waves) == "11:00-11:50"
  expect planning("class North 4A", "4A=11:35-12:25 LB=12:00-12:30 5=12:30-13:20") == "12:30-13:20"
}

test "a lunch that's given by the clock doesn't hide passing time" {
  expect planning("lunch North 11:00-11:30", two_waves) == "11:35-12:25"
  expect planning("lunch North 11:00-11:25", two_waves) == "11:35-12:25"
  expect planning("lunch North 11:55-12:25", two_waves) == "11:00-11:50"
  expect planning("class North 8:00-8:50", "1=8:00-8:50 2=8:55-9:45 Lab=8:00-9:45") == "08:55-09:45"
}

test "a teacher who is in no lunch wave still has the passing time of one" {
  expect planning("duty North 7:00-7:30", two_waves) == "11:00-11:50 11:55-12:25"
}

test "a duty in another wave leaves the rest of a free period" {
  expect planning("lunch North LA, duty North LB", two_waves) == "11:35-11:55"
}

test "a free period isn't lost because its neighbors run into it" {
  expect planning("duty North 7:00-7:30", "1=8:00-8:56 2=8:55-9:45 3=9:44-10:40") == "08:00-10:40"
}

test "a free period that holds several lunch waves isn't passing time" {
  bells = "4=11:00-12:30 LA=11:00-11:30 LB=12:00-12:30"
  expect planning("lunch North LA", bells) == "11:30-12:30"
  expect planning("lunch North LB", bells) == "11:00-12:00"
}

test "a double period doesn't hide the passing time after lunch" {
  expect planning("lunch North 4", "4=11:00-11:45 5=11:50-12:35 Lab=11:00-12:35") == "11:50-12:35"
}

test "a second name for the same times changes nothing" {
  expect planning("lunch North L", "4=11:00-12:30 L=11:00-11:30 Recess=11:00-11:30")
    == "11:30-12:30"
  expect planning("class North Home", "1=8:00-9:00 Home=8:00-8:10 Advisory=8:00-8:10")
    == "08:10-09:00"
}

test "a longer period is the teacher's if it sticks out by over ten minutes at either end" {
  rest = "2=8:10-8:50 3=9:00-9:30"
  expect planning("class North 2", "1=7:30-8:00 2b=8:00-9:00 {rest}") == "07:30-08:00 09:00-09:30"
  expect planning("class North 2", "1=7:30-7:59 2b=7:59-9:00 {rest}") == "07:30-08:10 08:50-09:30"
}

test "fifteen minutes are passing time between two periods, but free if they stick out around one" {
  expect planning("lunch North 4", "4=11:00-11:45 5=12:00-12:45 Lab=11:00-12:45") == "12:00-12:45"
  expect planning("lunch North 4", "4=11:00-11:45 5=12:00-12:45 4b=11:00-12:00") == "11:45-12:45"
}

test "a longer period stays the teacher's if it's all-staff or assigned, but not as a duty" {
  expect planning("planning North 1, planning North 1b", "1=8:00-8:45 1b=8:00-8:50")
    == "08:00-08:50"
  expect planning("class North 1", "1=8:00-8:45 Rally=8:00-8:50 2=8:45-9:30") == "08:50-09:30"
  day = day_of("class North 1, duty North 1b", "1=8:00-8:45 1b=8:00-8:50")
  expect day.visits[0].periods.map(period => period.name) == ["1"]
}

test "an assembly that overlaps a teacher's class isn't taken for another lunch wave" {
  expect planning("class North 1", "1=8:00-8:50 Rally=8:30-9:15 2=8:55-9:45") == "09:15-09:45"
}

test "an all-staff period counts like any other once it's assigned, unless as a duty" {
  bells = "1=8:00-9:10 HR=8:00-8:10 Rally=9:00-9:10"
  expect planning("class North HR, class North Rally", bells) == ""
  expect planning("class North HR, duty North Rally", bells) == "08:10-09:00"
}

type LunchLength = Int where 20 <= it <= 45
type Wait = Int where 0 <= it <= 60

fn period(name: Str, start: Int, end: Int) -> Period { Period { name, span: Span { start, end } } }

// Lists the free stretches of a teacher who has just this one assignment.
fn free_time(bells: [Period], take slot: Slot, activity: Activity = :lunch) -> List<Span> {
  var district = District()
  for bell in bells { district.add_period("North", "today", bell) }
  district.open("North", january(4), SchoolDay { schedule: "today" })
  var roster = Roster(district)
  roster.assign("Ann", Assignment { task: Task { building: "North", slot, activity } })

  day = workday.rebuild(roster, "Ann", january(4)) else panic("it's a workday")
  day.timeline.stretches(:free)
}

// One to three lunches inside a long period. Each has a wait before it, and the last one after it.
type Waits = List<Wait> where 2 <= it.size <= 4

test "all of a long period is free, apart from the teacher's lunch" (
  length: LunchLength,
  waits: Waits,
  wave: u8,
  has_recess: Bool,
) {
  lunches = List.filled_by(waits.size - 1, at => {
    start = 660 + waits[..=at].sum() + at * length
    period("L{at}", start, start + length)
  })

  // Lunches with only short waits between them can't be told from periods and their passing time.
  if lunches.size > 1 and waits.all(wait => 2 * wait <= length) { return }

  long = period("4", 660, 660 + waits.sum() + lunches.size * length)
  own = lunches[Int(wave) % lunches.size]
  var bells = [long] + lunches
  if has_recess { bells.push(Period { ..own, name: "Recess" }) }
  lunch = each(Slot.period(own.name), Slot.clock(own.span))
  is_another_grades = lunches.size == 1 and waits.all(wait => wait <= 10)
  expect free_time(bells, lunch) == if is_another_grades { [] } else { long.span.without(own.span) }
}

type Passing = Int where 1 <= it <= 10
type WaveCount = Int where 2 <= it <= 4

// Each wave has its lunch first, and then the parts of its class on either side.
fn split_waves(count: WaveCount, length: LunchLength, passing: Passing) -> List<List<Period>> {
  end = 660 + count * (length + passing) - passing
  List.filled_by(count, at => {
    start = 660 + at * (length + passing)
    var wave: List<Period> = [period("L{at}", start, start + length)]
    if at > 0 { wave.push(period("before {at}", 660, start - passing)) }
    if at < count - 1 {
      wave.push(period("after {at}", start + length + passing, end))
    }

    wave
  })
}

test "a teacher's free time is their own wave's, without its passing time" (
  count: WaveCount,
  length: LunchLength,
  passing: Passing,
  wave: u8,
) {
  waves = split_waves(count, length, passing)
  own = waves[Int(wave) % count]
  lunch = each(Slot.period(own[0].name), Slot.clock(own[0].span))
  expect free_time(waves.flat_map(periods => periods), lunch) == own[1..].map(part => part.span)
}

test "a teacher who eats at another time has the free time of one wave" (
  count: WaveCount,
  length: LunchLength,
  passing: Passing,
  shuffle: u64,
) {
  waves = split_waves(count, length, passing)
  var bells = waves.flat_map(periods => periods), rng = random.new(shuffle)
  rng.shuffle(edit bells)
  free = free_time(bells, :clock(Span { start: 1200, end: 1230 }))
  expect waves.any(wave => free == wave.map(part => part.span).sorted_by(span => span.start))
}

type Overhang = Int where 0 <= it <= 10

test "the passing time beside an assigned period isn't free, though another grade's covers it" (
  length: LunchLength,
  before: Overhang,
  after: Overhang,
) {
  own = period("2", 660, 660 + length)
  first = period("1", 600, own.span.start - 10)
  last = period("3", own.span.end + 10, 780)
  bells = [first, own, last, period("2b", own.span.start - before, own.span.end + after)]

  slot = each(Slot.period(own.name), Slot.clock(own.span))
  activity = each(Activity.class, Activity.cover, Activity.lunch)
  expect free_time(bells, slot, activity) == [first.span, last.span]
}

test "listed planning is just its own period, whatever overlaps it" (
  own: Span,
  others: List<Span>,
) {
  var bells: List<Period> = [Period { name: "own", span: own }]
  for at, span in others {
    if span.overlaps(own) { bells.push(Period { name: "{at}", span }) }
  }

  expect free_time(bells, :period("own"), :planning) == [own]
}

type ShortLength = Int where 1 <= it <= 40

test "an assembly takes only its own minutes from a free period that holds something assigned" (
  length: ShortLength,
  before: Wait,
  assembly_start: Wait,
  assembly_length: ShortLength,
) {
  own = period("own", 660 + before, 660 + before + length)
  long = period("1", 660, own.span.end + 30)
  start = 660 + assembly_start
  assembly = Period { ..period("Drill", start, start + assembly_length), is_all_staff: true }

  activity = each(Activity.class, Activity.cover, Activity.duty, Activity.lunch)
  expect free_time([long, own, assembly], :period(own.name), activity)
    == long.span.without(own.span).flat_map(part => part.without(assembly.span))
}
