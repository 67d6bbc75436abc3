// The days on which school is in session, and the filing deadlines that are counted on them.
import time { Date }

pub type Calendar { pub readonly days: List<Date> = [] }
  claim every later in 0..@days.size {
    every earlier in 0..later { @days[earlier] < @days[later] }
  }

pub fn Calendar.new() -> Calendar { Calendar {} }

// Days can be added in any order, and more than once.
pub fn Calendar.add(edit self, date: Date) {
  claim every day: Date { @days.has(day) == (day == date or (old @days).has(day)) }

  at = @days.partition_point(day => day < date)
  if @days.get(at) != date { @days.insert(at, date) }
}

pub type DayCount = Int where it >= 0

// How long there is to file. The day of the event isn't counted.
pub type FilingWindow = school_days(DayCount) | calendar_days(DayCount)

// If the window outlasts the calendar, `date` is the calendar's last day. Filing by then is safe,
// but the real deadline may be later.
pub data Deadline {
  date: Date,
  outlasts_calendar: Bool = false,
  days_beyond: DayCount? = none,  // How far a window of calendar days runs past `date`, if it does.
}

// Returns the last school day for filing a grievance about the school day `event`.
pub fn Calendar.deadline(self, event: Date, window: FilingWindow) -> Deadline {
  require @days.has(event)

  claim @days.has(result.date) and result.date >= event
  claim if result.outlasts_calendar {
    every day in @days { day <= result.date }
  }

  claim if window is :school_days(allowed) {
    used = @days.count(day => event < day and day <= result.date)
    if result.outlasts_calendar { used < allowed } else { used == allowed }
  }

  claim if window is :calendar_days(allowed) {
    every day in @days {
      (day <= result.date) == (time.days_between(event, day) <= allowed)
    }
  }

  // It's marked exactly when the window still has days to run after the calendar's last.
  claim if window is :calendar_days(allowed) {
    result.outlasts_calendar == (time.days_between(event, @days[@days.size - 1]) < allowed)
  }

  from_event = @days[@days.partition_point(day => day < event)..]
  last = from_event[from_event.size - 1]
  match window {
    :school_days(allowed) => {
      date = from_event.get(allowed) else return Deadline { date: last, outlasts_calendar: true }
      Deadline { date }
    }
    :calendar_days(allowed) => {
      in_time = from_event.partition_point(day => time.days_between(event, day) <= allowed)
      date = from_event[in_time - 1]
      days_beyond = allowed - time.days_between(event, date)
      if days_beyond == 0 { return Deadline { date } }
      Deadline { date, outlasts_calendar: date == last, days_beyond }
    }
  }
}

// School days can't be counted past the calendar, so such a deadline is never reported as missed.
pub fn Deadline.has_passed(self, today: Date) -> Bool {
  if @days_beyond is some(days) { return time.days_between(@date, today) > days }
  not @outlasts_calendar and @date < today
}

// Whether the contract's whole window for `event` lies before `today`.
pub spec fn Calendar.is_past_window(self, event: Date, window: FilingWindow, today: Date) -> Bool {
  event < today and match window {
    :school_days(allowed) => @days.count(day => event < day and day < today) >= allowed
    :calendar_days(allowed) => time.days_between(event, today) > allowed
  }
}

// Nobody is told to give up on a grievance that they could still file, even on a day off.
pub proof fn is_only_missed_after_its_window(
  calendar: Calendar,
  event: Date,
  window: FilingWindow,
  today: Date,
) {
  require calendar.days.has(event)

  claim if calendar.deadline(event, window).has_passed(today) {
    calendar.is_past_window(event, window, today)
  }
}

// Nobody is told that they can still file once the window is over.
pub proof fn is_missed_after_its_window(
  calendar: Calendar,
  event: Date,
  window: FilingWindow,
  today: Date,
) {
  require calendar.days.has(event) and calendar.is_past_window(event, window, today)

  claim calendar.deadline(event, window).has_passed(today)
}
