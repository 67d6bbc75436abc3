import ./samples { january, sample_contract, span_of }

fn summary(shortfall: Shortfall) -> (Kind, Int, Int, Int, Int) {
  (shortfall.kind, shortfall.date.day, shortfall.limit, shortfall.actual, shortfall.payable)
}

fn week_of(planning: [Minutes]) -> List<(Kind, Int, Int, Int, Int)> {
  week = List.filled_by(planning.size, at => DayPlanning {
    date: january(4 + at),
    minutes: planning[at],
  })

  in_planning(week, sample_contract()).map(summary)
}

test "exactly the minimum is no shortfall" { expect week_of([40, 60, 50, 50, 50]).is_empty() }

test "a long day doesn't make up for a short one" {
  expect week_of([39, 100, 50, 50, 50]) == [(:daily_planning, 4, 40, 39, 1)]
}

test "a week can fall short though none of its days does" {
  expect week_of([40, 59, 50, 50, 50]) == [(:weekly_planning, 8, 250, 249, 1)]
}

test "a lost period is paid once, between the daily and the weekly claim" {
  expect week_of([50, 0, 50, 50, 50])
    == [(:daily_planning, 5, 40, 0, 40), (:weekly_planning, 8, 250, 200, 10)]
}

test "a weekly shortfall is still listed when the daily claims pay for all of it" {
  expect week_of([60, 0, 50, 50, 50])
    == [(:daily_planning, 5, 40, 0, 40), (:weekly_planning, 8, 250, 210, 0)]
}

test "lunch is only due on a day that's long enough" {
  contract = Contract { ..sample_contract(), shortest_day_with_lunch: 240 }
  var timeline = Timeline {}
  timeline.mark(span_of("8:00-11:59"), :teaching)
  expect in_lunch(january(4), timeline, 239, contract) is none
  timeline.mark(span_of("11:59-12:00"), :lunch)
  expect in_lunch(january(4), timeline, 240, contract).map(summary) == (:lunch, 4, 30, 1, 29)
  timeline.mark(span_of("12:00-12:29"), :lunch)
  expect in_lunch(january(4), timeline, 269, contract) is none
}

test "each overlong run is paid for its excess" {
  var timeline = Timeline {}
  for run in ["7:00-9:51", "10:10-13:00", "13:10-16:10"] { timeline.mark(span_of(run), :teaching) }
  overlong = in_teaching_runs(january(4), timeline, sample_contract())
  expect overlong.map(summary)
    == [(:teaching_run, 4, 170, 171, 1), (:teaching_run, 4, 170, 180, 10)]
  expect overlong.map(found => found.run) == [span_of("7:00-9:51"), span_of("13:10-16:10")]
}
