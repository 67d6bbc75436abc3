// Times within one day, in whole minutes on the school's clock.

pub const minutes_per_day = 1440

// A time of day in minutes since midnight, or a length of time that fits in a day.
pub type Minutes = Int where 0 <= it <= minutes_per_day

// The minutes from `start` up to `end`, which isn't one of them.
pub data Span { start: Minutes, end: Minutes } where start < end

// Returns none unless `end` is after `start`.
pub fn Span.between(start: Minutes, end: Minutes) -> Span? {
  if start < end { Span { start, end } } else { none }
}

// Runs from the earliest start to the latest end. Returns none if there are no spans.
pub fn Span.around(spans: [Span]) -> Span? {
  claim every minute: Int {
    (result is some(whole) and whole.covers(minute))
      == (spans.any(span => span.start <= minute) and spans.any(span => minute < span.end))
  }

  first = try spans.min_by(span => span.start)
  last = try spans.max_by(span => span.end)
  Span { start: first.start, end: last.end }
}

pub fn Span.length(self) -> Minutes { @end - @start }

pub fn Span.covers(self, minute: Int) -> Bool { @start <= minute < @end }

pub fn Span.overlaps(self, other: Span) -> Bool { @start < other.end and other.start < @end }

pub fn Span.surrounds(self, other: Span) -> Bool { @start <= other.start and other.end <= @end }

// Whether the spans overlap, and neither lies inside the other.
pub fn Span.crosses(self, other: Span) -> Bool {
  @overlaps(other) and not @surrounds(other) and not other.surrounds(self)
}

pub fn Span.shared_with(self, other: Span) -> Span? {
  Span.between(max(@start, other.start), min(@end, other.end))
}

// Returns the parts of this span that are before and after the other.
pub fn Span.without(self, other: Span) -> List<Span> {
  claim every minute: Int {
    result.any(part => part.covers(minute)) == (@covers(minute) and not other.covers(minute))
  }

  var parts = List<Span>()
  if Span.between(@start, min(@end, other.start)) is some(before) { parts.push(before) }
  if Span.between(max(@start, other.end), @end) is some(after) { parts.push(after) }
  parts
}

pub Span is Shown {
  fn text(self) -> Text { "{time_text(@start)}-{time_text(@end)}" }
}

fn time_text(time: Minutes) -> Text { "{(time / 60).zero_pad(2)}:{(time % 60).zero_pad(2)}" }

// Reads a time as people and spreadsheets write it: 8:05, 13:05, 1:05 pm or 1:05:00 PM.
//
// A bare 1:00 to 6:59 is refused. A bell schedule means the afternoon by it, and a 24-hour clock
// the night, and the wrong guess would put the day's periods out of order.
pub fn parse_time(text: Str) -> Minutes? {
  lower = text.lower_ascii()
  is_pm = lower.ends_with("pm")
  digits = lower.strip_suffix("am") else lower.strip_suffix("pm")
  parts = (digits else lower).trim().split(':').list()
  if not (parts.size == 2 or (parts.size == 3 and parts[2] == "00")) { return none }

  hour = try parts[0].parse_digits(10)
  minute = try parts[1].parse_digits(10)
  if hour > 24 or minute > 59 or parts[1].size != 2 { return none }

  if digits is none {
    if parts[0].size == 1 and 1 <= hour <= 6 { return none }
    return Minutes.of(hour * 60 + minute)
  }

  if not 1 <= hour <= 12 { return none }
  Minutes.of((hour % 12 + if is_pm { 12 } else { 0 }) * 60 + minute)
}
