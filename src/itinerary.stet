// Records where a teacher is at each time of the day. travel.stet decides when they move.
import time { Date }
import ./clock { Minutes, Span, minutes_per_day }
import ./district { District }
import ./roster { Commitment }
import ./travel { Journey, Stop, first_building, stays_for }

pub data Stay { building: Text, span: Span }
pub data Trip { from: Text, to: Text, span: Span }

// The stays and the trips together cover each minute of the day once.
pub data Itinerary { stays: List<Stay> = [], trips: List<Trip> = [] }

// Follows a teacher through commitments that are in order of their starts. With none before the
// last bell, the school day is spent at `workplace`.
pub fn Itinerary.new(
  commitments: [Commitment],
  workplace: Str,
  district: District,
  date: Date,
) -> Itinerary {
  claim if succeeds {
    every stay in result.stays { not cuts_work_short(stay, commitments) }
  }

  // The teacher is in exactly one place at a time.
  claim if succeeds {
    every minute in 0..minutes_per_day { result.places_at(minute) == 1 }
  }

  // A trip takes its route's whole time.
  claim if succeeds {
    every trip in result.trips {
      district.travel_time(trip.from, trip.to) is some(length)
        and trip.span.end == trip.span.start + length
    }
  }

  // Every trip takes the teacher to something that they attend for at least a minute.
  claim if succeeds {
    every trip in result.trips { has_purpose(trip, result.stays, commitments) }
  }

  var itinerary = Itinerary {}
  var stop = Stop { building: first_building(commitments, workplace, district, date) }
  var missed_work = List<Commitment>()

  for at, next in commitments {
    invariant every minute in 0..minutes_per_day {
      itinerary.places_at(minute) == if minute < stop.arrival { 1 } else { 0 }
    }

    invariant stop.arrival <= stop.must_stay_until

    // The stay that follows the latest trip isn't listed yet, but it has a least length.
    invariant every trip in itinerary.trips {
      has_purpose(trip, itinerary.stays, commitments)
        or (trip.to == stop.building
          and trip.span.end == stop.arrival
          and attends(stop.building, stop.arrival, stop.must_stay_until, commitments))
    }

    if itinerary.has_done(next) { continue }

    if next.task.building == stop.building {
      if stays_for(next, commitments, missed_work) { stop.attend(next) }
    } else if stop.journey_to(at, commitments, district, date) is some(journey) {
      itinerary.add_journey(stop, journey, next.task.building)
      stop = Stop.after(journey, next)
    } else if next.task.activity.is_work {
      missed_work.push(next)
    }
  }

  itinerary.add_stay(stop.building, stop.arrival, minutes_per_day)
  itinerary
}

// Whether the teacher was there for any of this work. If so they stayed to finish it, and don't
// travel back for it.
pub fn Itinerary.has_done(self, work: Commitment) -> Bool {
  work.task.activity.is_work
    and @stays.any(stay => stay.building == work.task.building and stay.span.overlaps(work.span))
}

fn Itinerary.add_journey(edit self, from: Stop, journey: Journey, to: Str) {
  @add_stay(from.building, from.arrival, journey.departure)
  if Span.between(journey.departure, journey.arrival) is some(span) {
    @trips.push(Trip { from: from.building, to, span })
  }
}

fn Itinerary.add_stay(edit self, building: Str, start: Minutes, end: Minutes) {
  if Span.between(start, end) is some(span) { @stays.push(Stay { building, span }) }
}

pub spec fn Itinerary.places_at(self, minute: Int) -> Int {
  @stays.count(stay => stay.span.covers(minute)) + @trips.count(trip => trip.span.covers(minute))
}

// Whether the teacher is there for some work, and leaves before it ends.
pub spec fn cuts_work_short(stay: Stay, commitments: [Commitment]) -> Bool {
  any work in commitments {
    work.task.activity is :class | :cover | :duty
      and work.task.building == stay.building
      and work.span.start < stay.span.end < work.span.end
  }
}

pub spec fn has_purpose(trip: Trip, stays: [Stay], commitments: [Commitment]) -> Bool {
  any stay in stays {
    stay.building == trip.to
      and stay.span.start == trip.span.end
      and attends(stay.building, stay.span.start, stay.span.end, commitments)
  }
}

// Whether being in the building from `start` to `end` takes in a minute of some commitment.
pub spec fn attends(building: Str, start: Int, end: Int, commitments: [Commitment]) -> Bool {
  any goal in commitments {
    goal.task.building == building and max(start, goal.span.start) < min(end, goal.span.end)
  }
}
