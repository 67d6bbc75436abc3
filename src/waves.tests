// Builds lunchtimes whose free time is known, in the ways that schools write them.
import random
import ./district { District, SchoolDay }
import ./roster { Assignment, Roster, Slot, Task }
import ./samples { january }
import ./workday

type LunchLength = Int where 20 <= it <= 45
type Wait = Int where 0 <= it <= 60

fn period(name: Str, start: Int, end: Int) -> Period { Period { name, span: Span { start, end } } }

// Lists the free stretches of a teacher who has just this one assignment.
fn free_time(bells: [Period], take slot: Slot, activity: Activity = :lunch) -> List<Span> {
  var district = District()
  for bell in bells { district.add_period("North", "today", bell) }
  district.open("North", january(4), SchoolDay { schedule: "today" })
  var roster = Roster(district)
  roster.assign("Ann", Assignment { task: Task { building: "North", slot, activity } })

  day = workday.rebuild(roster, "Ann", january(4)) else panic("it's a workday")
  day.timeline.stretches(:free)
}

// One to three lunches inside a long period. Each has a wait before it, and the last one after it.
type Waits = List<Wait> where 2 <= it.size <= 4

test "all of a long period is free, apart from the teacher's lunch" (
  length: LunchLength,
  waits: Waits,
  wave: u8,
  has_recess: Bool,
) {
  lunches = List.filled_by(waits.size - 1, at => {
    start = 660 + waits[..=at].sum() + at * length
    period("L{at}", start, start + length)
  })

  // Lunches with only short waits between them can't be told from periods and their passing time.
  if lunches.size > 1 and waits.all(wait => 2 * wait <= length) { return }

  long = period("4", 660, 660 + waits.sum() + lunches.size * length)
  own = lunches[Int(wave) % lunches.size]
  var bells = [long] + lunches
  if has_recess { bells.push(Period { ..own, name: "Recess" }) }
  lunch = each(Slot.period(own.name), Slot.clock(own.span))
  is_another_grades = lunches.size == 1 and waits.all(wait => wait <= 10)
  expect free_time(bells, lunch) == if is_another_grades { [] } else { long.span.without(own.span) }
}

type Passing = Int where 1 <= it <= 10
type WaveCount = Int where 2 <= it <= 4

// Each wave has its lunch first, and then the parts of its class on either side.
fn split_waves(count: WaveCount, length: LunchLength, passing: Passing) -> List<List<Period>> {
  end = 660 + count * (length + passing) - passing
  List.filled_by(count, at => {
    start = 660 + at * (length + passing)
    var wave: List<Period> = [period("L{at}", start, start + length)]
    if at > 0 { wave.push(period("before {at}", 660, start - passing)) }
    if at < count - 1 {
      wave.push(period("after {at}", start + length + passing, end))
    }

    wave
  })
}

test "a teacher's free time is their own wave's, without its passing time" (
  count: WaveCount,
  length: LunchLength,
  passing: Passing,
  wave: u8,
) {
  waves = split_waves(count, length, passing)
  own = waves[Int(wave) % count]
  lunch = each(Slot.period(own[0].name), Slot.clock(own[0].span))
  expect free_time(waves.flat_map(periods => periods), lunch) == own[1..].map(part => part.span)
}

test "a teacher who eats at another time has the free time of one wave" (
  count: WaveCount,
  length: LunchLength,
  passing: Passing,
  shuffle: u64,
) {
  waves = split_waves(count, length, passing)
  var bells = waves.flat_map(periods => periods), rng = random.new(shuffle)
  rng.shuffle(edit bells)
  free = free_time(bells, :clock(Span { start: 1200, end: 1230 }))
  expect waves.any(wave => free == wave.map(part => part.span).sorted_by(span => span.start))
}

type Overhang = Int where 0 <= it <= 10

test "the passing time beside an assigned period isn't free, though another grade's covers it" (
  length: LunchLength,
  before: Overhang,
  after: Overhang,
) {
  own = period("2", 660, 660 + length)
  first = period("1", 600, own.span.start - 10)
  last = period("3", own.span.end + 10, 780)
  bells = [first, own, last, period("2b", own.span.start - before, own.span.end + after)]

  slot = each(Slot.period(own.name), Slot.clock(own.span))
  activity = each(Activity.class, Activity.cover, Activity.lunch)
  expect free_time(bells, slot, activity) == [first.span, last.span]
}

test "listed planning is just its own period, whatever overlaps it" (
  own: Span,
  others: List<Span>,
) {
  var bells: List<Period> = [Period { name: "own", span: own }]
  for at, span in others {
    if span.overlaps(own) { bells.push(Period { name: "{at}", span }) }
  }

  expect free_time(bells, :period("own"), :planning) == [own]
}

type ShortLength = Int where 1 <= it <= 40

test "an assembly takes only its own minutes from a free period that holds something assigned" (
  length: ShortLength,
  before: Wait,
  assembly_start: Wait,
  assembly_length: ShortLength,
) {
  own = period("own", 660 + before, 660 + before + length)
  long = period("1", 660, own.span.end + 30)
  start = 660 + assembly_start
  assembly = Period { ..period("Drill", start, start + assembly_length), is_all_staff: true }

  activity = each(Activity.class, Activity.cover, Activity.duty, Activity.lunch)
  expect free_time([long, own, assembly], :period(own.name), activity)
    == long.span.without(own.span).flat_map(part => part.without(assembly.span))
}
