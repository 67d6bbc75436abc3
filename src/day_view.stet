// Writes out a rebuilt day, as evidence for a grievance.
import unicode
import ./clock { Span, minutes_per_day }
import ./contract { Contract }
import ./workday { Workday }

pub fn describe(teacher: Str, day: Workday, contract: Contract) -> Text {
  planning = day.timeline.planning(contract.shortest_planning)
  minutes = List.filled_by(
    minutes_per_day,
    minute => (activity_at(minute, day, planning), place_at(minute, day)),
  )

  var rows = List<List<Text>>(), start = 0
  for alike in minutes.chunks_by(minute => minute) {
    span = Span { start, end: start + alike.size }
    if alike[0] is (some(activity), place) {
      rows.push(["{span}", "{span.length()}", activity, place])
    }

    start = span.end
  }

  title = "{teacher}, {day.date}: {planning.sum(span => span.length())} min of planning, "
    + "{day.timeline.unbroken_lunch()} min of unbroken lunch"
  unicode.format_table([[title]], []) + unicode.format_table(rows, [:left, :right])
}

// Returns none outside the teacher's day.
fn activity_at(minute: Int, day: Workday, planning: [Span]) -> Text? {
  use = day.timeline.minutes[minute]
  match use {
    :off => none
    :passing | :travel | :lunch => use.name
    :free => if planning.any(span => span.covers(minute)) {
      "planning"
    } else {
      "too short to count"
    }
    :duty | :teaching => work_at(minute, day).join(" and ")
  }
}

fn work_at(minute: Int, day: Workday) -> List<Text> {
  var work = List<Text>()
  for commitment in day.commitments {
    if commitment.task.activity.is_work and commitment.span.covers(minute) {
      work.push(commitment.task.title())
    }
  }

  if not day.hours.covers(minute) { return work }
  for visit in day.visits.filter(visit => visit.stay.span.covers(minute)) {
    for period in visit.periods {
      if period.is_all_staff and period.span.covers(minute) { work.push(period.name) }
    }
  }

  work
}

fn place_at(minute: Int, day: Workday) -> Text {
  if day.trips.first_where(trip => trip.span.covers(minute)) is some(trip) {
    return "{trip.from} to {trip.to}"
  }

  visit = day.visits.first_where(visit => visit.stay.span.covers(minute))
    else panic("stays and trips cover the day")
  "{visit.stay.building} ({visit.schedule})"
}
