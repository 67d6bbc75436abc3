// Where a teacher is at each time of the day, and when they travel.
import time { Date }
import ./clock { Minutes, Span, minutes_per_day }
import ./district { District }
import ./problem { Problem }
import ./roster { Commitment }

pub data Stay { building: Text, span: Span }
pub data Trip { from: Text, to: Text, span: Span }

// The stays and the trips together cover each minute of the day once.
pub data Itinerary { stays: List<Stay> = [], trips: List<Trip> = [] }

// Follows a teacher through commitments that are in order of their starts. With none before the
// last bell, the school day is spent at `workplace`.
//
// A teacher sets out as soon as they're done in a building, or just in time for something after
// school. They cut lunch or planning short if they'd otherwise be late, but never work, so a trip
// that doesn't fit runs into what comes next. They don't travel to anything that they'd get none
// of.
pub fn Itinerary.new(
  commitments: [Commitment],
  workplace: Str,
  district: District,
  date: Date,
) -> Itinerary {
  claim if succeeds {
    every stay in result.stays { not cuts_work_short(stay, commitments) }
  }

  // The teacher is in exactly one place at a time.
  claim if succeeds {
    every minute in 0..minutes_per_day { result.places_at(minute) == 1 }
  }

  // A trip takes its route's whole time.
  claim if succeeds {
    every trip in result.trips {
      district.travel_time(trip.from, trip.to) is some(length)
        and trip.span.end == trip.span.start + length
    }
  }

  // Every trip takes the teacher to something that they attend for at least a minute.
  claim if succeeds {
    every trip in result.trips { has_purpose(trip, result.stays, commitments) }
  }

  var itinerary = Itinerary {}
  var building: Str = first_building(commitments, workplace, district, date)
  var arrival: Minutes = 0, held_until: Minutes = 0, done: Minutes = 0
  var missed = List<Commitment>()

  for at, next in commitments {
    invariant every minute in 0..minutes_per_day {
      itinerary.places_at(minute) == if minute < arrival { 1 } else { 0 }
    }

    invariant arrival <= held_until

    // The stay that follows the latest trip isn't listed yet, but it will last until `held_until`.
    invariant every trip in itinerary.trips {
      has_purpose(trip, itinerary.stays, commitments)
        or (trip.to == building
          and trip.span.end == arrival
          and attends(building, arrival, held_until, commitments))
    }

    destination = next.task.building

    // Work that the teacher never went to doesn't keep them from anything where they are.
    is_kept =
      is_kept_from(next, commitments, ignoring: if destination == building { missed } else { [] })
    if is_kept or itinerary.has_done(next) { continue }

    if destination != building {
      length = district.travel_time(building, destination)
        else fail Problem.no_route(building, destination)

      // Nobody hurries for planning, but lunch, or work that they can reach, may begin there soon
      // after it does.
      due = commitments[at..].first_where(held => {
        if held.task.building != destination or held.span.end <= arrival { return false }
        hurried = first_chance(max(held.span.start - length, held_until), building, commitments)
        held.task.activity is :lunch
          or (held.task.activity.is_work and hurried + length < held.span.end)
      })

      in_time = if is_after_school(next, building, district, date) {
        next.span.start - length
      } else if due is some(held) {
        min(done, held.span.start - length)
      } else {
        done
      }

      departure = first_chance(max(in_time, held_until), building, commitments)
      if is_wasted(departure, length, next, commitments[at + 1..], district, date) {
        if next.task.activity.is_work { missed.push(next) }
        continue
      }

      itinerary.add_stay(building, arrival, departure)
      arrival = departure + length
      if Span.between(departure, arrival) is some(span) {
        itinerary.trips.push(Trip { from: building, to: destination, span })
      }

      building = destination
      done = arrival

      // They stay for at least a minute of what they came for.
      held_until = max(arrival, next.span.start) + 1
    }

    done = max(done, next.span.end)
    if next.task.activity.is_work { held_until = max(held_until, next.span.end) }
  }

  itinerary.add_stay(building, arrival, minutes_per_day)
  itinerary
}

// Getting to the day's first building takes none of the day.
fn first_building(
  commitments: [Commitment],
  workplace: Str,
  district: District,
  date: Date,
) -> Str {
  for at, first in commitments {
    if is_kept_from(first, commitments) { continue }
    if is_wasted(0, 0, first, commitments[at + 1..], district, date) { continue }
    if is_after_school(first, workplace, district, date) { break }
    return first.task.building
  }

  workplace
}

// Whether it starts at or after the last bell, both in its own building and in the one being left.
fn is_after_school(goal: Commitment, from: Str, district: District, date: Date) -> Bool {
  goal.span.start >= district.last_bell(from, date)
    and goal.span.start >= district.last_bell(goal.task.building, date)
}

fn Itinerary.add_stay(edit self, building: Str, start: Minutes, end: Minutes) {
  if Span.between(start, end) is some(span) { @stays.push(Stay { building, span }) }
}

pub spec fn Itinerary.places_at(self, minute: Int) -> Int {
  @stays.count(stay => stay.span.covers(minute)) + @trips.count(trip => trip.span.covers(minute))
}

// Whether the teacher is there for some work, and leaves before it ends.
pub spec fn cuts_work_short(stay: Stay, commitments: [Commitment]) -> Bool {
  any work in commitments {
    work.task.activity is :class | :cover | :duty
      and work.task.building == stay.building
      and work.span.start < stay.span.end < work.span.end
  }
}

pub spec fn has_purpose(trip: Trip, stays: [Stay], commitments: [Commitment]) -> Bool {
  any stay in stays {
    stay.building == trip.to
      and stay.span.start == trip.span.end
      and attends(stay.building, stay.span.start, stay.span.end, commitments)
  }
}

// Whether being in the building from `start` to `end` takes in a minute of some commitment.
pub spec fn attends(building: Str, start: Int, end: Int, commitments: [Commitment]) -> Bool {
  any goal in commitments {
    goal.task.building == building and max(start, goal.span.start) < min(end, goal.span.end)
  }
}

// Returns the first time, from `wanted` on, when the teacher isn't in the middle of work there.
fn first_chance(wanted: Minutes, building: Str, commitments: [Commitment]) -> Minutes {
  claim result >= wanted
  claim every work in commitments { not is_under_way(work, building, result) }

  var time = wanted
  while commitments.first_where(work => is_under_way(work, building, time)) is some(work) {
    time = work.span.end
  }

  time
}

fn is_under_way(work: Commitment, building: Str, time: Minutes) -> Bool {
  work.task.activity.is_work
    and work.task.building == building
    and work.span.start < time < work.span.end
}

// Whether the teacher was there for any of this work. If so they stayed to finish it, and don't
// travel back for it.
pub fn Itinerary.has_done(self, work: Commitment) -> Bool {
  work.task.activity.is_work
    and @stays.any(stay => stay.building == work.task.building and stay.span.overlaps(work.span))
}

// Nobody travels to a lunch or a planning period that begins while they're working somewhere else.
fn is_kept_from(commitment: Commitment, others: [Commitment], ignoring: [Commitment] = []) -> Bool {
  not commitment.task.activity.is_work and others.any(other => {
    other.task.activity.is_work
      and other.span.covers(commitment.span.start)
      and other.task.building != commitment.task.building
      and not ignoring.has(other)
  })
}

// Whether a trip would get the teacher none of its goal. That may be over, or it may be lunch or
// planning from which they'd have to turn round at once for work or lunch somewhere else.
fn is_wasted(
  departure: Minutes,
  length: Minutes,
  goal: Commitment,
  later: [Commitment],
  district: District,
  date: Date,
) -> Bool {
  first_minute = max(departure + length, goal.span.start)
  if first_minute >= goal.span.end { return true }

  not goal.task.activity.is_work and later.any(due => {
    due.task.activity != :planning
      and due.span.end > departure
      and district.travel_time(goal.task.building, due.task.building) is some(onward)
      and first_minute + onward >= due.span.start
      and not can_wait(due, goal.task.building, first_minute + 1, later, district, date)
  })
}

// Whether a teacher who leaves at `departure` could go on to other stops, set out after every last
// bell and still be on time for `due`. Their day may end much nearer to an evening duty.
fn can_wait(
  due: Commitment,
  from: Str,
  departure: Int,
  stops: [Commitment],
  district: District,
  date: Date,
) -> Bool {
  var last_bell = 0
  for building, _ in district.buildings {
    last_bell = max(last_bell, district.last_bell(building, date))
  }

  var soonest = Map<Text, Int>()
  soonest[from] = departure
  for stop in stops {
    if stop.span.start >= last_bell { break }
    arrivals = soonest.filter_map((building, time) => {
      time + try district.travel_time(building, stop.task.building)
    })

    arrival = arrivals.min() else continue
    edit best = soonest.get_or_insert(stop.task.building, arrival)
    best = min(best, arrival)
  }

  soonest.any((building, time) => {
    district.travel_time(building, due.task.building) is some(length)
      and max(time, last_bell) + length <= due.span.start
  })
}
