// Measures the length of day that makes lunch due.
import ./clock { Span, minutes_per_day }
import ./layout { is_within_bells }
import ./workday { Workday }

// Counts all the time from the teacher's first minute within bells to their last, including any
// wait between, plus the work and travel outside that.
pub fn minutes_at_work(day: Workday) -> Int {
  claim result == range_list(0, minutes_per_day).count(minute => is_at_work(day, minute))

  bells = first_to_last_bell(day)
  var total = 0
  for minute in 0..minutes_per_day {
    is_in_span = bells is some(span) and span.covers(minute)
    if is_in_span or day.timeline.minutes[minute] is :teaching | :duty | :travel { total += 1 }
  }

  total
}

pub spec fn is_at_work(day: Workday, minute: Int) -> Bool {
  day.timeline.minutes.get(minute) is some(:teaching | :duty | :travel)
    or ((any first: Int {
      first <= minute and is_within_bells(first, day.hours, day.visits)
    })
      and (any last: Int {
        minute <= last and is_within_bells(last, day.hours, day.visits)
      }))
}

// Returns none if the teacher is never within bells.
fn first_to_last_bell(day: Workday) -> Span? {
  claim if result is some(span) {
    is_within_bells(span.start, day.hours, day.visits)
      and is_within_bells(span.end - 1, day.hours, day.visits)
  }

  claim every minute: Int {
    if is_within_bells(minute, day.hours, day.visits) {
      result is some(span) and span.covers(minute)
    }
  }

  Span.around(day.visits.filter_map(visit => visit.span_within_bells(day.hours)))
}
