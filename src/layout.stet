// Lays a day's bells, trips and commitments over its minutes.
import ./clock { Span, minutes_per_day }
import ./district { Period }
import ./itinerary { Stay, Trip }
import ./roster { Commitment, is_due }
import ./timeline { Timeline, Use }

// A stay in one building, with the bells that the teacher follows there.
pub data Visit { stay: Stay, schedule: Text, periods: List<Period> }

// `hours` is the teacher's school day, outside which no bells count.
pub fn lay_out(hours: Span, visits: [Visit], trips: [Trip], commitments: [Commitment]) -> Timeline {
  claim every minute in 0..minutes_per_day {
    result.minutes[minute] == use_at(minute, hours, visits, trips, commitments)
  }

  var timeline = Timeline {}
  for at, visit in visits {
    invariant every minute in 0..minutes_per_day {
      timeline.minutes[minute] == use_at(minute, hours, visits[..at], [], [])
    }

    visit.mark_bells(hours, edit timeline)
  }

  for at, trip in trips {
    invariant every minute in 0..minutes_per_day {
      timeline.minutes[minute] == use_at(minute, hours, visits, trips[..at], [])
    }

    timeline.mark(trip.span, :travel)
  }

  for at, commitment in commitments {
    invariant every minute in 0..minutes_per_day {
      timeline.minutes[minute] == use_at(minute, hours, visits, trips, commitments[..at])
    }

    // Only the bells make a minute free, since the teacher may not be where planning was assigned.
    if commitment.task.activity != :planning {
      timeline.mark(commitment.span, commitment.task.activity.use)
    }
  }

  timeline
}

// Whatever is within bells, and isn't in a period, is passing time.
fn Visit.mark_bells(self, hours: Span, edit timeline: Timeline) {
  claim every minute in 0..minutes_per_day {
    timeline.minutes[minute].rank
      == max((old timeline).minutes[minute].rank, @use_by_bells(minute, hours, @periods).rank)
  }

  counted = @span_within_bells(hours) else return
  timeline.mark(counted, :passing)

  for at, period in @periods {
    invariant every minute in 0..minutes_per_day {
      timeline.minutes[minute].rank == max(
        (old timeline).minutes[minute].rank,
        @use_by_bells(minute, hours, @periods[..at]).rank,
      )
    }

    span = period.span.shared_with(counted) else continue
    timeline.mark(span, if period.is_all_staff { :duty } else { :free })
  }
}

// Returns none if no part of the stay is within bells.
pub fn Visit.span_within_bells(self, hours: Span) -> Span? {
  claim every minute: Int {
    (result is some(span) and span.covers(minute)) == @is_within_bells(minute, hours)
  }

  bells = try Span.around(@periods.map(period => period.span))
  bells.shared_with(try hours.shared_with(@stay.span))
}

// What a minute was spent on. It doesn't read the tables of ranks and activities, so that a slip in
// either fails the proof.
pub spec fn use_at(
  minute: Int,
  hours: Span,
  visits: [Visit],
  trips: [Trip],
  commitments: [Commitment],
) -> Use {
  if is_due(:class, minute, commitments) or is_due(:cover, minute, commitments) { return :teaching }
  if is_due(:duty, minute, commitments) or is_in_period(minute, hours, visits, is_all_staff: true) {
    return :duty
  }

  if trips.any(trip => trip.span.covers(minute)) { return :travel }
  if is_due(:lunch, minute, commitments) { return :lunch }
  if is_in_period(minute, hours, visits, is_all_staff: false) { return :free }
  if is_within_bells(minute, hours, visits) { :passing } else { :off }
}

// A teacher is within bells while they're in a building during their school day, from the start of
// their first period there to the end of their last.
pub spec fn is_within_bells(minute: Int, hours: Span, visits: [Visit]) -> Bool {
  visits.any(visit => visit.is_within_bells(minute, hours))
}

pub spec fn Visit.is_within_bells(self, minute: Int, hours: Span) -> Bool {
  hours.covers(minute)
    and @stay.span.covers(minute)
    and @periods.any(period => period.span.start <= minute)
    and @periods.any(period => minute < period.span.end)
}

pub spec fn is_in_period(minute: Int, hours: Span, visits: [Visit], is_all_staff: Bool) -> Bool {
  hours.covers(minute) and visits.any(visit => visit.has_period_at(minute, is_all_staff))
}

pub spec fn Visit.has_period_at(self, minute: Int, is_all_staff: Bool) -> Bool {
  @stay.span.covers(minute)
    and @periods.any(period => period.span.covers(minute) and period.is_all_staff == is_all_staff)
}

// What the bells alone make of a minute, once the periods in `marked` have been laid out.
spec fn Visit.use_by_bells(self, minute: Int, hours: Span, marked: [Period]) -> Use {
  if not @is_within_bells(minute, hours) { return :off }
  if marked.any(period => period.span.covers(minute) and period.is_all_staff) { return :duty }
  if marked.any(period => period.span.covers(minute)) { :free } else { :passing }
}
