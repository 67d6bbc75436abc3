fn span(start: Minutes, end: Minutes) -> Span { Span { start, end } }

fn timeline_of(marks: [(Span, Use)]) -> Timeline {
  var timeline = Timeline {}
  for (marked, use) in marks { timeline.mark(marked, use) }
  timeline
}

test "a stretch of exactly the minimum counts, and one a minute shorter doesn't" {
  timeline = timeline_of([(span(480, 500), :free), (span(505, 524), :free)])
  expect timeline.planning(20) == [span(480, 500)]
}

test "a short interruption can leave nothing but scraps" {
  interruption = each(Use.lunch, Use.travel, Use.duty, Use.teaching)
  timeline = timeline_of([(span(480, 520), :free), (span(499, 501), interruption)])
  expect timeline.planning(20).is_empty()
  expect timeline.planning(19) == [span(480, 499), span(501, 520)]
}

test "a stretch can reach either end of the day" {
  expect timeline_of([(span(0, 1440), :free)]).planning(1440) == [span(0, 1440)]
  expect timeline_of([]).planning(0).is_empty()
}

test "the order of the marks makes no difference" (marks: List<(Span, Use)>) {
  expect timeline_of(marks) == timeline_of(marks.reversed())
}

test "only the longest part of an interrupted lunch counts" {
  expect timeline_of([(span(660, 690), :lunch)]).unbroken_lunch() == 30
  expect timeline_of([(span(660, 690), :lunch), (span(670, 672), :duty)]).unbroken_lunch() == 18
  expect timeline_of([(span(660, 690), :free)]).unbroken_lunch() == 0
}

test "a teaching run goes on through a gap that is too short to be a break" {
  lessons = [span(480, 530), span(539, 580), span(590, 640)]
  timeline = timeline_of(lessons.map(lesson => (lesson, Use.teaching)))
  expect timeline.teaching_runs(9) == lessons
  expect timeline.teaching_runs(10) == [span(480, 580), span(590, 640)]
  expect timeline.teaching_runs(11) == [span(480, 640)]
}
