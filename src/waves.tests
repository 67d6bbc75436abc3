// Builds lunchtimes whose free time is known, in the ways that schools write them.
import ./district { District, SchoolDay }
import ./roster { Assignment, Roster, Slot, Task }
import ./samples { january }
import ./workday

type LunchLength = Int where 20 <= it <= 45
type Wait = Int where 0 <= it <= 60

fn period(name: Str, start: Int, end: Int) -> Period { Period { name, span: Span { start, end } } }

// Lists the free stretches of a teacher who has nothing but this lunch.
fn free_time(bells: [Period], take lunch: Slot) -> List<Span> {
  var district = District()
  for bell in bells { district.add_period("North", "today", bell) }
  district.open("North", january(4), SchoolDay { schedule: "today" })
  var roster = Roster(district)
  roster.assign("Ann", Assignment {
    task: Task { building: "North", slot: lunch, activity: :lunch },
  })

  day = workday.rebuild(roster, "Ann", january(4)) else panic("it's a workday")
  day.timeline.stretches(:free)
}

// One to three lunches inside a long period. Each has a wait before it, and the last one after it.
type Waits = List<Wait> where 2 <= it.size <= 4

test "all of a long period is free, apart from the teacher's lunch" (
  length: LunchLength,
  waits: Waits,
  wave: u8,
  has_recess: Bool,
) {
  lunches = List.filled_by(waits.size - 1, at => {
    start = 660 + waits[..=at].sum() + at * length
    period("L{at}", start, start + length)
  })

  // Lunches with only short waits between them can't be told from periods and their passing time.
  if lunches.size > 1 and waits.all(wait => 2 * wait <= length) { return }

  long = period("4", 660, 660 + waits.sum() + lunches.size * length)
  own = lunches[Int(wave) % lunches.size]
  var bells = [long] + lunches
  if has_recess { bells.push(Period { ..own, name: "Recess" }) }
  expect free_time(bells, :period(own.name)) == long.span.without(own.span)
}
