// What each minute of a teacher's day was spent on, and the stretches that the contract measures.
import ./clock { Minutes, Span, minutes_per_day }

// Where two uses fall on the same minute, the one with the higher rank takes it.
pub table Use | rank: Int {
  off         | 0
  passing     | 1
  free        | 2
  lunch       | 3
  travel      | 4
  duty        | 5
  teaching    | 6
}

pub data Timeline { minutes: [Use; minutes_per_day] = [Use.off; minutes_per_day] }

// Gives `use` each minute of the span that nothing of a higher rank has taken.
pub fn Timeline.mark(edit self, span: Span, use: Use) {
  claim every minute in 0..minutes_per_day {
    @minutes[minute]
      == if span.covers(minute) and use.rank > (old @minutes)[minute].rank {
        use
      } else {
        (old @minutes)[minute]
      }
  }

  for minute in span.start..span.end {
    if use.rank > @minutes[minute].rank { @minutes[minute] = use }
  }
}

pub spec fn Timeline.is_all(self, span: Span, use: Use) -> Bool {
  every minute in span.start..span.end { @minutes[minute] == use }
}

pub spec fn are_apart(spans: [Span]) -> Bool {
  every later in 0..spans.size {
    every earlier in 0..later { spans[earlier].end < spans[later].start }
  }
}

// Lists the unbroken stretches of one use, in order.
pub fn Timeline.stretches(self, use: Use) -> List<Span> {
  claim every span in result { @is_all(span, use) }
  claim every span in result { span.start == 0 or @minutes[span.start - 1] != use }
  claim every span in result { span.end == minutes_per_day or @minutes[span.end] != use }
  claim every minute in 0..minutes_per_day {
    if @minutes[minute] == use {
      any span in result { span.covers(minute) }
    }
  }

  claim are_apart(result)

  var found = List<Span>(), next: Minutes = 0
  while next < minutes_per_day {
    invariant every span in found { span.end <= next }
    invariant are_apart(found)

    start = next
    while next < minutes_per_day and @minutes[next] == use { next += 1 }
    if next > start { found.push(Span { start, end: next }) } else { next += 1 }
  }

  found
}

// Lists the free stretches that are long enough to count as planning.
pub fn Timeline.planning(self, shortest: Minutes) -> List<Span> {
  // Only free time counts, no scrap does, and no minute counts twice.
  claim every span in result { @is_all(span, :free) and span.end - span.start >= shortest }
  claim are_apart(result)

  // No free time that is long enough is left out.
  claim every free: Span {
    if @is_all(free, :free) and free.end - free.start >= shortest {
      any span in result { span.start <= free.start and free.end <= span.end }
    }
  }

  @stretches(:free).filter(span => span.length() >= shortest)
}
