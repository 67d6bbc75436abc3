// Rebuilds one teacher's real day.
import time { Date }
import ./clock { Span, minutes_per_day }
import ./district { District, Period }
import ./itinerary { Itinerary, Trip }
import ./layout { Visit, lay_out, use_at }
import ./roster { Activity, Commitment, Roster }
import ./timeline { Timeline }
import ./waves { follows, own_periods }

pub type Workday {
  pub readonly date: Date,
  pub readonly workplace: Text,
  pub readonly hours: Span,  // The teacher's school day, outside which no bells count for them.
  pub readonly visits: List<Visit>,
  pub readonly trips: List<Trip>,
  pub readonly commitments: List<Commitment>,
  pub readonly timeline: Timeline,
}
  claim every minute in 0..minutes_per_day {
    @timeline.minutes[minute] == use_at(minute, @hours, @visits, @trips, @commitments)
  }

// Whether the day's stays and trips are the itinerary that its commitments give, and each visit has
// the teacher's own periods in that building.
pub spec fn Workday.follows_its_commitments(self, district: District) -> Bool {
  Itinerary(@commitments, @workplace, district, @date) returns itinerary
    and itinerary == Itinerary { stays: @visits.map(visit => visit.stay), trips: @trips }
    and every visit in @visits {
      has_own_periods(visit, district.periods(visit.stay.building, @date), @commitments)
    }
}

pub spec fn has_own_periods(visit: Visit, bells: [Period], commitments: [Commitment]) -> Bool {
  follows(visit.periods, bells)
    and if own_periods(bells, visit.stay.building, commitments) returns own {
      identical(visit.periods, own)
    }
}

// Returns none if the date isn't one of the teacher's workdays.
pub fn rebuild(roster: Roster, teacher: Str, date: Date) -> Workday? {
  claim if succeeds { (result is not none) == roster.is_workday(teacher, date) }
  claim if succeeds and result is some(day) { day.date == date }

  // Nothing that the roster gives the teacher to do can end up as free time.
  claim if succeeds and result is some(day) {
    every minute in 0..minutes_per_day {
      every activity: Activity {
        if activity != :planning and roster.is_assigned(teacher, date, activity, minute) {
          day.timeline.minutes[minute] != :free
        }
      }
    }
  }

  // No minute outside the teacher's own school day is planning or passing time.
  claim if succeeds and result is some(day) {
    every minute in 0..minutes_per_day {
      if day.timeline.minutes[minute] is :free | :passing {
        roster.is_in_school_day(teacher, day.workplace, date, minute)
      }
    }
  }

  // The day is laid out from the roster's commitments, and the itinerary that they give.
  claim if succeeds and result is some(day) {
    identical(day.commitments, roster.commitments(teacher, date))
      and roster.workplace(teacher, date) is some(workplace)
      and day.workplace == workplace
      and day.hours == roster.school_hours(teacher, workplace, date)
      and day.follows_its_commitments(roster.district)
  }

  workplace = try roster.workplace(teacher, date)
  hours = roster.school_hours(teacher, workplace, date)
  from_commitments(roster.commitments(teacher, date), workplace, hours, roster.district, date)
}

// Returns the day as it would have gone without its one-time covers, or none if it has none. Its
// trips and its lunch wave may differ, so it can need a travel time that the real day doesn't.
pub fn Workday.without_covers(self, district: District) -> Workday? {
  spec kept = @commitments.filter(held => not (held.is_one_time and held.task.activity is :cover))

  claim if succeeds {
    (result is not none)
      == @commitments.any(held => held.is_one_time and held.task.activity is :cover)
  }

  // Just those covers are left out, and the rest is laid out as for a real day.
  claim if succeeds and result is some(day) {
    day.date == @date
      and day.workplace == @workplace
      and day.hours == @hours
      and identical(day.commitments, kept)
      and day.follows_its_commitments(district)
  }

  if not @commitments.any(held => held.is_one_time_cover()) { return none }
  others = @commitments.filter(held => not held.is_one_time_cover())
  from_commitments(others, @workplace, @hours, district, @date)
}

fn from_commitments(
  take commitments: List<Commitment>,
  workplace: Str,
  hours: Span,
  district: District,
  date: Date,
) -> Workday {
  Itinerary { stays, trips } = Itinerary(commitments, workplace, district, date)
  visits = stays.map(stay => {
    day = district.school_day(stay.building, date) else panic("tasks are in open buildings")
    periods = own_periods(district.periods(stay.building, date), stay.building, commitments)
    Visit { stay, schedule: day.schedule, periods }
  })

  timeline = lay_out(hours, visits, trips, commitments)
  Workday { date, workplace, hours, visits, trips, commitments, timeline }
}

// Rebuilds those of the dates that are the teacher's workdays.
pub fn workdays_among(dates: [Date], roster: Roster, teacher: Str) -> List<Workday> {
  claim if succeeds {
    every day in result {
      dates.has(day.date)
        and if rebuild(roster, teacher, day.date) returns rebuilt { identical(rebuilt, some(day)) }
    }
  }

  // Each workday is there once, in its place.
  claim if succeeds {
    result.map(day => day.date) == dates.filter(date => roster.is_workday(teacher, date))
  }

  var workdays = List<Workday>()
  for date in dates {
    if rebuild(roster, teacher, date) is some(day) { workdays.push(day) }
  }

  workdays
}

// Names the day's bell schedules, one-time tasks and trips.
pub fn Workday.events(self) -> Text {
  var events = List<Text>()
  for visit in @visits { events.push_unique("{visit.schedule} bells") }
  for commitment in @commitments {
    if commitment.is_one_time { events.push("{commitment.task.title()} {commitment.span}") }
  }

  for trip in @trips { events.push("travel {trip.span}") }
  events.join("; ")
}
