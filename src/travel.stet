// Decides where a teacher's day begins, and whether and when they move to another building.
//
// A teacher sets out as soon as they're done in a building, or just in time for something after
// school. They cut lunch or planning short if they'd otherwise be late, but never work, so a trip
// that doesn't fit runs into what comes next. They don't travel to anything that they'd get none
// of.
//
// `commitments` is always the whole day's, in order of their starts.
import time { Date }
import ./clock { Minutes, minutes_per_day }
import ./district { District }
import ./problem { Problem }
import ./roster { Commitment }

// The building that a teacher has got to, and how long what they've taken on there holds them.
pub data Stop {
  building: Str,
  arrival: Minutes = 0,
  // When their work there ends, and they've had a minute of what they came for. Nothing makes them
  // leave sooner.
  must_stay_until: Minutes = 0,
  // When their lunch and planning there end too. They leave sooner only to be on time.
  would_stay_until: Minutes = 0,
}

// Unlike a Span, it can take no time at all.
pub data Journey { departure: Minutes, arrival: Minutes }

pub fn Stop.after(journey: Journey, goal: Commitment) -> Stop {
  var stop = Stop {
    building: goal.task.building,
    arrival: journey.arrival,
    must_stay_until: max(journey.arrival, goal.span.start) + 1,
  }

  stop.attend(goal)
  stop
}

pub fn Stop.attend(edit self, commitment: Commitment) {
  @would_stay_until = max(@would_stay_until, commitment.span.end)
  if commitment.task.activity.is_work {
    @must_stay_until = max(@must_stay_until, commitment.span.end)
  }
}

// Getting to the day's first building takes none of the day.
pub fn first_building(
  commitments: [Commitment],
  workplace: Str,
  district: District,
  date: Date,
) -> Str {
  for at, first in commitments {
    later = commitments[at + 1..]
    if commitments.any(work => keeps_from(work, first)) { continue }
    if later.any(due => leaves_no_minute(due, first, first.span.start, later, district, date)) {
      continue
    }

    if is_after_school(first, workplace, district, date) { break }
    return first.task.building
  }

  workplace
}

// Whether a teacher stays for something in the building where they are. Work elsewhere can keep
// them from it, but not work that they never went to.
pub fn stays_for(goal: Commitment, commitments: [Commitment], missed_work: [Commitment]) -> Bool {
  not commitments.any(work => keeps_from(work, goal) and not missed_work.has(work))
}

// Plans the way to the commitment at `at`, which is in another building. Returns none if the
// teacher doesn't go.
pub fn Stop.journey_to(
  self,
  at: Size,
  commitments: [Commitment],
  district: District,
  date: Date,
) -> Journey? {
  goal = commitments[at]
  if commitments.any(work => keeps_from(work, goal)) { return none }

  length = district.travel_time(@building, goal.task.building)
    else fail Problem.no_route(@building, goal.task.building)

  wanted = if is_after_school(goal, @building, district, date) {
    goal.span.start - length
  } else {
    @when_done_or_due(at, length, commitments)
  }

  departure = @first_chance(wanted, commitments)
  if is_wasted(departure, length, goal, commitments[at + 1..], district, date) { return none }
  Journey { departure, arrival: departure + length }
}

// Work keeps a teacher from a lunch or a planning period that begins during it, somewhere else.
fn keeps_from(work: Commitment, goal: Commitment) -> Bool {
  not goal.task.activity.is_work
    and work.task.activity.is_work
    and work.span.covers(goal.span.start)
    and work.task.building != goal.task.building
}

// Whether it starts at or after the last bell, both in its own building and in the one being left.
fn is_after_school(goal: Commitment, from: Str, district: District, date: Date) -> Bool {
  goal.span.start >= district.last_bell(from, date)
    and goal.span.start >= district.last_bell(goal.task.building, date)
}

// Returns when the teacher is done here, or when they'd have to set out to be on time if that's
// sooner. Nobody hurries for planning, but lunch, or work that they can reach, may begin there soon
// after it does.
fn Stop.when_done_or_due(self, at: Size, length: Minutes, commitments: [Commitment]) -> Int {
  destination = commitments[at].task.building
  due = commitments[at..].first_where(later => {
    later.task.building == destination and @is_worth_hurrying_to(later, length, commitments)
  }) else return @would_stay_until

  min(@would_stay_until, due.span.start - length)
}

fn Stop.is_worth_hurrying_to(
  self,
  goal: Commitment,
  length: Minutes,
  commitments: [Commitment],
) -> Bool {
  if goal.span.end <= @arrival { return false }
  if not goal.task.activity.is_work { return goal.task.activity is :lunch }
  @first_chance(goal.span.start - length, commitments) + length < goal.span.end
}

// Returns the first time, from `wanted` on, when the teacher needn't stay and isn't in the middle
// of work here.
fn Stop.first_chance(self, wanted: Int, commitments: [Commitment]) -> Minutes {
  require wanted <= minutes_per_day

  claim result >= wanted and result >= @must_stay_until
  claim every work in commitments { not is_under_way(work, @building, result) }

  var time: Minutes = max(wanted, @must_stay_until)
  while commitments.first_where(work => is_under_way(work, @building, time)) is some(work) {
    time = work.span.end
  }

  time
}

fn is_under_way(work: Commitment, building: Str, time: Minutes) -> Bool {
  work.task.activity.is_work
    and work.task.building == building
    and work.span.start < time < work.span.end
}

// Whether a trip would get the teacher none of its goal, which may be over by the time they arrive.
fn is_wasted(
  departure: Minutes,
  length: Minutes,
  goal: Commitment,
  later: [Commitment],
  district: District,
  date: Date,
) -> Bool {
  first_minute = max(departure + length, goal.span.start)
  first_minute >= goal.span.end or later.any(due => {
    due.span.end > departure and leaves_no_minute(due, goal, first_minute, later, district, date)
  })
}

// Whether a teacher who gets to lunch or planning at `first_minute` would have to turn round at
// once, because work or lunch is due somewhere else.
fn leaves_no_minute(
  due: Commitment,
  goal: Commitment,
  first_minute: Minutes,
  later: [Commitment],
  district: District,
  date: Date,
) -> Bool {
  not goal.task.activity.is_work
    and due.task.activity != :planning
    and district.travel_time(goal.task.building, due.task.building) is some(onward)
    and first_minute + onward >= due.span.start
    and not can_wait(due, goal.task.building, first_minute + 1, later, district, date)
}

// Whether a teacher who leaves at `departure` could go on to later commitments, set out after every
// last bell and still be on time for `due`. Their day may end much nearer to an evening duty.
fn can_wait(
  due: Commitment,
  from: Str,
  departure: Int,
  later: [Commitment],
  district: District,
  date: Date,
) -> Bool {
  var last_bell = 0
  for building, _ in district.buildings {
    last_bell = max(last_bell, district.last_bell(building, date))
  }

  var soonest = Map<Text, Int>()
  soonest[from] = departure
  for next in later {
    if next.span.start >= last_bell { break }
    arrivals = soonest.filter_map((building, time) => {
      time + try district.travel_time(building, next.task.building)
    })

    arrival = arrivals.min() else continue
    edit best = soonest.get_or_insert(next.task.building, arrival)
    best = min(best, arrival)
  }

  soonest.any((building, time) => {
    district.travel_time(building, due.task.building) is some(length)
      and max(time, last_bell) + length <= due.span.start
  })
}
