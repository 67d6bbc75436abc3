// Rebuilds one teacher's real day.
import time { Date }
import ./clock { Span, minutes_per_day }
import ./district { District, Period }
import ./itinerary { Itinerary, Stay, Trip }
import ./roster { Activity, Commitment, Roster, is_due }
import ./timeline { Timeline, Use }
import ./waves { follows, own_periods }

// A stay in one building, with the bells that the teacher follows there.
pub data Visit { stay: Stay, schedule: Text, periods: List<Period> }

pub type Workday {
  pub readonly date: Date,
  pub readonly workplace: Text,
  pub readonly hours: Span,  // The teacher's school day, outside which no bells count for them.
  pub readonly visits: List<Visit>,
  pub readonly trips: List<Trip>,
  pub readonly commitments: List<Commitment>,
  pub readonly timeline: Timeline,
}
  claim every minute in 0..minutes_per_day {
    (@timeline.minutes[minute] == :free) == is_free(minute, @hours, @visits, @trips, @commitments)
  }

  claim every minute in 0..minutes_per_day {
    @timeline.minutes[minute] == use_at(minute, @hours, @visits, @trips, @commitments)
  }

// A minute of the school day is free if it's within a bell period where the teacher is, and nothing
// takes it.
pub spec fn is_free(
  minute: Int,
  hours: Span,
  visits: [Visit],
  trips: [Trip],
  commitments: [Commitment],
) -> Bool {
  is_in_period(minute, hours, visits, is_all_staff: false)
    and not is_in_period(minute, hours, visits, is_all_staff: true)
    and not trips.any(trip => trip.span.covers(minute))
    and not commitments.any(held => held.span.covers(minute) and held.task.activity != :planning)
}

// What a minute was spent on. It doesn't read the tables of ranks and activities, so that a slip in
// either fails the proof.
pub spec fn use_at(
  minute: Int,
  hours: Span,
  visits: [Visit],
  trips: [Trip],
  commitments: [Commitment],
) -> Use {
  if is_due(:class, minute, commitments) or is_due(:cover, minute, commitments) { return :teaching }
  if is_due(:duty, minute, commitments) or is_in_period(minute, hours, visits, is_all_staff: true) {
    return :duty
  }

  if trips.any(trip => trip.span.covers(minute)) { return :travel }
  if is_due(:lunch, minute, commitments) { return :lunch }
  if is_in_period(minute, hours, visits, is_all_staff: false) { return :free }
  if is_within_bells(minute, hours, visits) { :passing } else { :off }
}

// A teacher is within bells while they're in a building during their school day, from the start of
// their first period there to the end of their last.
pub spec fn is_within_bells(minute: Int, hours: Span, visits: [Visit]) -> Bool {
  visits.any(visit => visit.is_within_bells(minute, hours))
}

pub spec fn Visit.is_within_bells(self, minute: Int, hours: Span) -> Bool {
  hours.covers(minute)
    and @stay.span.covers(minute)
    and @periods.any(period => period.span.start <= minute)
    and @periods.any(period => minute < period.span.end)
}

pub spec fn is_in_period(minute: Int, hours: Span, visits: [Visit], is_all_staff: Bool) -> Bool {
  hours.covers(minute) and visits.any(visit => visit.has_period_at(minute, is_all_staff))
}

pub spec fn Visit.has_period_at(self, minute: Int, is_all_staff: Bool) -> Bool {
  @stay.span.covers(minute)
    and @periods.any(period => period.span.covers(minute) and period.is_all_staff == is_all_staff)
}

pub spec fn Visit.has_own_periods(self, bells: [Period], commitments: [Commitment]) -> Bool {
  follows(@periods, bells)
    and if own_periods(bells, @stay.building, commitments) returns own { identical(@periods, own) }
}

// Returns none if the date isn't one of the teacher's workdays.
pub fn rebuild(roster: Roster, teacher: Str, date: Date) -> Workday? {
  claim if succeeds { (result is not none) == roster.is_workday(teacher, date) }
  claim if succeeds and result is some(day) { day.date == date }

  // Nothing that the roster gives the teacher to do can end up as free time.
  claim if succeeds and result is some(day) {
    every minute in 0..minutes_per_day {
      every activity: Activity {
        if activity != :planning and roster.is_assigned(teacher, date, activity, minute) {
          day.timeline.minutes[minute] != :free
        }
      }
    }
  }

  // No minute outside the teacher's own school day is planning or passing time.
  claim if succeeds and result is some(day) {
    every minute in 0..minutes_per_day {
      if day.timeline.minutes[minute] is :free | :passing {
        roster.is_in_school_day(teacher, day.workplace, date, minute)
      }
    }
  }

  // The day is laid out from the roster's commitments, and the itinerary that they give.
  claim if succeeds and result is some(day) {
    identical(day.commitments, roster.commitments(teacher, date))
      and roster.workplace(teacher, date) is some(workplace)
      and day.workplace == workplace
      and day.hours == roster.school_hours(teacher, workplace, date)
      and Itinerary(day.commitments, workplace, roster.district, date)
        == Itinerary { stays: day.visits.map(visit => visit.stay), trips: day.trips }
  }

  claim if succeeds and result is some(day) {
    every visit in day.visits {
      visit.has_own_periods(roster.district.periods(visit.stay.building, date), day.commitments)
    }
  }

  workplace = try roster.workplace(teacher, date)
  hours = roster.school_hours(teacher, workplace, date)
  from_commitments(roster.commitments(teacher, date), workplace, hours, roster.district, date)
}

// Returns the day as it would have gone without its one-time covers, or none if it has none. Its
// trips and its lunch wave may differ, so it can need a travel time that the real day doesn't.
pub fn Workday.without_covers(self, district: District) -> Workday? {
  spec kept = @commitments.filter(held => not (held.is_one_time and held.task.activity is :cover))

  claim if succeeds {
    (result is not none)
      == @commitments.any(held => held.is_one_time and held.task.activity is :cover)
  }

  // Just those covers are left out, and the rest is laid out as for a real day.
  claim if succeeds and result is some(day) {
    day.date == @date
      and day.hours == @hours
      and identical(day.commitments, kept)
      and Itinerary(day.commitments, @workplace, district, @date)
        == Itinerary { stays: day.visits.map(visit => visit.stay), trips: day.trips }
      and every visit in day.visits {
        visit.has_own_periods(district.periods(visit.stay.building, @date), day.commitments)
      }
  }

  if not @commitments.any(held => held.is_one_time_cover()) { return none }
  others = @commitments.filter(held => not held.is_one_time_cover())
  from_commitments(others, @workplace, @hours, district, @date)
}

fn from_commitments(
  take commitments: List<Commitment>,
  workplace: Str,
  hours: Span,
  district: District,
  date: Date,
) -> Workday {
  Itinerary { stays, trips } = Itinerary(commitments, workplace, district, date)
  visits = stays.map(stay => {
    day = district.school_day(stay.building, date) else panic("tasks are in open buildings")
    periods = own_periods(district.periods(stay.building, date), stay.building, commitments)
    Visit { stay, schedule: day.schedule, periods }
  })

  timeline = lay_out(hours, visits, trips, commitments)
  Workday { date, workplace, hours, visits, trips, commitments, timeline }
}

// Rebuilds those of the dates that are the teacher's workdays.
pub fn workdays_among(dates: [Date], roster: Roster, teacher: Str) -> List<Workday> {
  claim if succeeds {
    every day in result {
      dates.has(day.date)
        and if rebuild(roster, teacher, day.date) returns rebuilt { identical(rebuilt, some(day)) }
    }
  }

  // Each workday is there once, in its place.
  claim if succeeds {
    result.map(day => day.date) == dates.filter(date => roster.is_workday(teacher, date))
  }

  var workdays = List<Workday>()
  for date in dates {
    if rebuild(roster, teacher, date) is some(day) { workdays.push(day) }
  }

  workdays
}

// Names the day's bell schedules, one-time tasks and trips.
pub fn Workday.events(self) -> Text {
  var events = List<Text>()
  for visit in @visits { events.push_unique("{visit.schedule} bells") }
  for commitment in @commitments {
    if commitment.is_one_time { events.push("{commitment.task.title()} {commitment.span}") }
  }

  for trip in @trips { events.push("travel {trip.span}") }
  events.join("; ")
}

fn lay_out(hours: Span, visits: [Visit], trips: [Trip], commitments: [Commitment]) -> Timeline {
  claim every minute in 0..minutes_per_day {
    result.minutes[minute] == use_at(minute, hours, visits, trips, commitments)
  }

  var timeline = Timeline {}
  for at, visit in visits {
    invariant every minute in 0..minutes_per_day {
      timeline.minutes[minute] == use_at(minute, hours, visits[..at], [], [])
    }

    visit.mark_bells(hours, edit timeline)
  }

  for at, trip in trips {
    invariant every minute in 0..minutes_per_day {
      timeline.minutes[minute] == use_at(minute, hours, visits, trips[..at], [])
    }

    timeline.mark(trip.span, :travel)
  }

  for at, commitment in commitments {
    invariant every minute in 0..minutes_per_day {
      timeline.minutes[minute] == use_at(minute, hours, visits, trips, commitments[..at])
    }

    // Only the bells make a minute free, since the teacher may not be where planning was assigned.
    if commitment.task.activity != :planning {
      timeline.mark(commitment.span, commitment.task.activity.use)
    }
  }

  timeline
}

// Returns none if no part of the stay is within bells.
pub fn Visit.span_within_bells(self, hours: Span) -> Span? {
  claim every minute: Int {
    (result is some(span) and span.covers(minute)) == @is_within_bells(minute, hours)
  }

  bells = try Span.around(@periods.map(period => period.span))
  bells.shared_with(try hours.shared_with(@stay.span))
}

// What the bells alone make of a minute, once the periods in `marked` have been laid out.
spec fn Visit.use_by_bells(self, minute: Int, hours: Span, marked: [Period]) -> Use {
  if not @is_within_bells(minute, hours) { return :off }
  if marked.any(period => period.span.covers(minute) and period.is_all_staff) { return :duty }
  if marked.any(period => period.span.covers(minute)) { :free } else { :passing }
}

// Whatever is within bells, and isn't in a period, is passing time.
fn Visit.mark_bells(self, hours: Span, edit timeline: Timeline) {
  claim every minute in 0..minutes_per_day {
    timeline.minutes[minute].rank
      == max((old timeline).minutes[minute].rank, @use_by_bells(minute, hours, @periods).rank)
  }

  counted = @span_within_bells(hours) else return
  timeline.mark(counted, :passing)

  for at, period in @periods {
    invariant every minute in 0..minutes_per_day {
      timeline.minutes[minute].rank == max(
        (old timeline).minutes[minute].rank,
        @use_by_bells(minute, hours, @periods[..at]).rank,
      )
    }

    span = period.span.shared_with(counted) else continue
    timeline.mark(span, if period.is_all_staff { :duty } else { :free })
  }
}
