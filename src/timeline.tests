fn span(start: Minutes, end: Minutes) -> Span { Span { start, end } }

fn timeline_of(marks: [(Span, Use)]) -> Timeline {
  var timeline = Timeline {}
  for (marked, use) in marks { timeline.mark(marked, use) }
  timeline
}

test "a stretch of exactly the minimum counts, and one a minute shorter doesn't" {
  timeline = timeline_of([(span(480, 500), :free), (span(505, 524), :free)])
  expect timeline.planning(20) == [span(480, 500)]
}

test "a short interruption can leave nothing but scraps" {
  interruption = each(Use.lunch, Use.travel, Use.duty, Use.teaching)
  timeline = timeline_of([(span(480, 520), :free), (span(499, 501), interruption)])
  expect timeline.planning(20).is_empty()
  expect timeline.planning(19) == [span(480, 499), span(501, 520)]
}

test "a stretch can reach either end of the day" {
  expect timeline_of([(span(0, 1440), :free)]).planning(1440) == [span(0, 1440)]
  expect timeline_of([]).planning(0).is_empty()
}

test "the order of the marks makes no difference" (marks: List<(Span, Use)>) {
  expect timeline_of(marks) == timeline_of(marks.reversed())
}
