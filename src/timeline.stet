// What each minute of a teacher's day was spent on, and the stretches that the contract measures.
import ./clock { Minutes, Span, minutes_per_day }

// Where two uses fall on the same minute, the one with the higher rank takes it.
pub table Use | rank: Int {
  off         | 0
  passing     | 1
  free        | 2
  lunch       | 3
  travel      | 4
  duty        | 5
  teaching    | 6
}

pub data Timeline { minutes: [Use; minutes_per_day] = [Use.off; minutes_per_day] }

// Gives `use` each minute of the span that nothing of a higher rank has taken.
pub fn Timeline.mark(edit self, span: Span, use: Use) {
  claim every minute in 0..minutes_per_day {
    @minutes[minute]
      == if span.covers(minute) and use.rank > (old @minutes)[minute].rank {
        use
      } else {
        (old @minutes)[minute]
      }
  }

  for minute in span.start..span.end {
    if use.rank > @minutes[minute].rank { @minutes[minute] = use }
  }
}

pub spec fn Timeline.is_all(self, span: Span, use: Use) -> Bool {
  every minute in span.start..span.end { @minutes[minute] == use }
}

pub spec fn are_apart(spans: [Span]) -> Bool {
  every later in 0..spans.size {
    every earlier in 0..later { spans[earlier].end < spans[later].start }
  }
}

// Lists the unbroken stretches of one use, in order.
pub fn Timeline.stretches(self, use: Use) -> List<Span> {
  claim every span in result { @is_all(span, use) }
  claim every span in result { span.start == 0 or @minutes[span.start - 1] != use }
  claim every span in result { span.end == minutes_per_day or @minutes[span.end] != use }
  claim every minute in 0..minutes_per_day {
    if @minutes[minute] == use {
      any span in result { span.covers(minute) }
    }
  }

  claim are_apart(result)
  claim 0 <= result.sum(span => span.end - span.start) <= minutes_per_day

  var found = List<Span>(), next: Minutes = 0
  while next < minutes_per_day {
    invariant every span in found { span.end <= next }
    invariant 0 <= found.sum(span => span.end - span.start) <= next

    start = next
    while next < minutes_per_day and @minutes[next] == use { next += 1 }
    if next > start { found.push(Span { start, end: next }) } else { next += 1 }
  }

  found
}

// Lists the free stretches that are long enough to count as planning.
pub fn Timeline.planning(self, shortest: Minutes) -> List<Span> {
  // Only free time counts, no scrap does, and no minute counts twice.
  claim every span in result { @is_all(span, :free) and span.end - span.start >= shortest }
  claim are_apart(result)
  claim 0 <= result.sum(span => span.end - span.start) <= minutes_per_day

  // No free time that is long enough is left out.
  claim every free: Span {
    if @is_all(free, :free) and free.end - free.start >= shortest {
      any span in result { span.start <= free.start and free.end <= span.end }
    }
  }

  @stretches(:free).filter(span => span.length() >= shortest)
}

// Returns the length of the longest part of lunch that nothing interrupted, or 0 if there was none.
pub fn Timeline.unbroken_lunch(self) -> Minutes {
  claim every lunch: Span {
    if @is_all(lunch, :lunch) { lunch.length() <= result }
  }

  claim result == 0 or any lunch: Span { @is_all(lunch, :lunch) and lunch.length() == result }

  longest = @stretches(:lunch).max_by(span => span.length()) else return 0
  longest.length()
}

pub spec fn Timeline.has_no_teaching(self, span: Span) -> Bool {
  every minute in span.start..span.end { @minutes[minute] != :teaching }
}

// Lists the runs of teaching. A gap below `shortest_break`, such as passing time, is part of its
// run.
pub fn Timeline.teaching_runs(self, shortest_break: Minutes) -> List<Span> {
  // All teaching is in a run, and a run begins and ends with teaching.
  claim every minute in 0..minutes_per_day {
    if @minutes[minute] == :teaching {
      any run in result { run.covers(minute) }
    }
  }

  claim every run in result {
    @minutes[run.start] == :teaching and @minutes[run.end - 1] == :teaching
  }

  // There is a whole break between runs, and never inside one.
  claim every next in 1..result.size {
    result[next].start - result[next - 1].end >= max(shortest_break, 1)
  }

  claim every run in result {
    every gap: Span {
      if run.start <= gap.start and gap.end <= run.end and @has_no_teaching(gap) {
        gap.length() < shortest_break
      }
    }
  }

  lessons = @stretches(:teaching)
  var runs = List<Span>()
  for at, lesson in lessons {
    invariant every done in lessons[..at] {
      any run in runs { run.start <= done.start and done.end <= run.end }
    }

    invariant if at == 0 {
      runs.is_empty()
    } else {
      runs.last() is some(run) and run.end == lessons[at - 1].end
    }

    if runs.last() is some(run) and lesson.start - run.end < shortest_break {
      runs[runs.size - 1] = Span { start: run.start, end: lesson.end }
    } else {
      runs.push(lesson)
    }
  }

  runs
}
