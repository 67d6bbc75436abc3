// Compares the library with a slow reading of the rules, on generated weeks. The model asks about
// each minute in turn, and calls nothing of the library's.
import ./clock { Span }
import ./contract { Contract }
import ./district { District, Period, SchoolDay }
import ./grievance
import ./roster { Activity, Assignment, Roster, Task }
import ./samples { january }

// The lengths are tiny, so that they often tie with the contract's limits.
type Length = Int where 1 <= it <= 8
type Gap = Int where 0 <= it <= 3
type Time = Int where 0 <= it <= 50
const day_length = 80

type Site = north | south
type Plan = free | class | duty | lunch

data Bell { gap_before: Gap, length: Length }
data Extra { site: Site, start: Time, length: Length, is_cover: Bool }
data Day { bells: [Bell; 5], south_delay: Gap, has_assembly: Bool, extra: Extra? }

data Terms {
  daily: Time,
  weekly: u8,
  shortest: Length,
  is_prorated: Bool,
  lunch: Length,
  run: Length,
  rest: Gap,
}

// The teacher's first period is a class at North. `plans` has the next four.
data World { days: [Day?; 9], plans: [(Plan, Site); 4], travel: Length, terms: Terms }

fn Day.period(self, at: Int, site: Site) -> (Int, Int) {
  delay = if site is :south { @south_delay } else { 0 }
  end = delay + @bells[..at + 1].sum(bell => bell.gap_before + bell.length)
  (end - @bells[at].length, end)
}

fn Day.is_assembly(self, at: Int) -> Bool { @has_assembly and at == 2 }

fn World.plan(self, at: Int) -> (Plan, Site) {
  if at == 0 { (:class, :north) } else { @plans[at - 1] }
}

// What the library finds, as the day of the month, the kind and the minutes paid.
fn World.found(self) -> List<(Int, Text, Int)> {
  var district = District()
  for index, school_day in @days {
    day = school_day else continue
    for site in Site.all {
      for at in 0..5 {
        (start, end) = day.period(at, site)
        district.add_period(site.name, "{index}", Period {
          name: "{at}",
          span: Span { start, end },
          is_all_staff: day.is_assembly(at),
        })
      }

      district.open(site.name, january(4 + index), SchoolDay { schedule: "{index}" })
    }
  }

  if district.buildings.is_empty() { return [] }
  district.add_route("north", "south", @travel)

  var roster = Roster(district)
  for at in 0..5 {
    (plan, site) = @plan(at)
    activity = Activity.from_name(plan.name) else continue
    roster.assign("Ann", Assignment {
      task: Task { building: site.name, slot: :period("{at}"), activity },
    })
  }

  for index, day in @days {
    extra = day?.extra else continue
    span = Span { start: extra.start, end: extra.start + extra.length }
    activity: Activity = if extra.is_cover { :cover } else { :duty }
    roster.add_duty("Ann", january(4 + index), Task {
      building: extra.site.name,
      slot: :clock(span),
      activity,
    })
  }

  contract = Contract {
    daily_planning: @terms.daily,
    weekly_planning: @terms.weekly,
    shortest_planning: @terms.shortest,
    short_weeks: if @terms.is_prorated { :prorated } else { :unreduced },
    lunch: @terms.lunch,
    longest_run: @terms.run,
    shortest_break: @terms.rest,
    hourly_rate: 0.60,  // A cent a minute.
    filing_window: :school_days(1),
  }

  grievance.find(roster, "Ann", contract).map(found => {
    kind: Text = match found.shortfall.term {
      :daily_planning => "daily"
      :weekly_planning => "weekly"
      :lunch => "lunch"
      :teaching_run(_) => "run"
    }

    (Int(found.shortfall.date.day), kind, found.pay.units)
  })
}

data Item { start: Int, end: Int, plan: Plan, site: Site }

fn World.items(self, day: Day) -> List<Item> {
  var items = List<Item>()
  for at in 0..5 {
    (plan, site) = @plan(at)
    (start, end) = day.period(at, site)
    if plan != :free { items.push(Item { start, end, plan, site }) }
  }

  if day.extra is some(Extra { site, start, length, is_cover }) {
    items.push(Item {
      start,
      end: start + length,
      plan: if is_cover { :class } else { :duty },
      site,
    })
  }

  items.sorted_by(item => (item.start, item.end))
}

// Returns none while the teacher is on the road.
fn World.site_at(self, minute: Int, items: [Item]) -> Site? {
  stops = items.filter(item => {
    item.plan != :lunch
      or not items.any(
        work => work.plan != :lunch
          and work.site != item.site
          and work.start <= item.start < work.end
      )
  })

  var now = 0, first_here = 0, worked = List<Item>()
  for at, next in stops {
    here = stops[first_here].site
    if next.site == here or worked.has(next) { continue }
    while stops[..at].any(stop => stop.plan != :lunch and now < stop.end)
        or (stops[first_here..at].any(stop => now < stop.end) and now + @travel < next.start)
        or worked.any(work => now < work.end) {
      worked.append(
        stops.filter(
          stop => stop.plan != :lunch and stop.site == here and stop.start <= now < stop.end
        )
      )
      now += 1
    }

    if minute < now { break }
    now += @travel
    if minute < now { return none }
    first_here = at
  }

  stops[first_here].site
}

// Draws a day with a letter for each minute: T for teaching, L for lunch, F for free and -
// otherwise.
fn World.drawing(self, day: Day) -> Text {
  items = @items(day)
  var drawing = ""
  for minute in 0..day_length {
    doing = items.filter(item => item.start <= minute < item.end).map(item => item.plan)
    site = @site_at(minute, items)
    period = [0, 1, 2, 3, 4].find_where(at => {
      site is some(here) and day.period(at, here).0 <= minute < day.period(at, here).1
    })

    is_busy = doing.has(:duty) or site is none or (period is some(at) and day.is_assembly(at))
    drawing.add(letter(doing.has(:class), is_busy, doing.has(:lunch), period is not none))
  }

  drawing
}

table letter(is_teaching: Bool, is_busy: Bool, is_lunch: Bool, is_in_period: Bool) -> Str {
  true | _     | _    | _    => "T"
  _    | false | true | _    => "L"
  _    | false | _    | true => "F"
  _    | _     | _    | _    => "-"
}

fn stretches_of(drawing: Str, wanted: u8) -> List<Int> {
  drawing.bytes.chunks_by(drawn => drawn).filter(run => run[0] == wanted).map(run => run.size)
}

fn teaching_runs(drawing: Str, rest: Int) -> List<Int> {
  var joined = drawing.replace("L", "-").replace("F", "-")
  for gap in 1..rest {
    too_short = "T" + "-".repeat(gap) + "T"
    while joined.contains(too_short) { joined = joined.replace(too_short, "T".repeat(gap + 2)) }
  }

  stretches_of(joined, 'T')
}

fn World.expected(self) -> List<(Int, Text, Int)> {
  var owed = List<(Int, Text, Int)>()
  for (monday, days) in [(4, @days[..7]), (11, @days[7..])] {
    var workdays = List<Int>(), had = 0, had_or_paid = 0
    for index, school_day in days {
      drawing = @drawing(school_day else continue)
      date = monday + index
      planning = stretches_of(drawing, 'F').filter(length => length >= @terms.shortest).sum()
      lunch = stretches_of(drawing, 'L').max() else 0
      if planning < @terms.daily { owed.push((date, "daily", @terms.daily - planning)) }
      if lunch < @terms.lunch { owed.push((date, "lunch", @terms.lunch - lunch)) }
      for run in teaching_runs(drawing, @terms.rest) {
        if run > @terms.run { owed.push((date, "run", run - @terms.run)) }
      }

      workdays.push(date)
      had += planning
      had_or_paid += max(planning, @terms.daily)
    }

    last_day = workdays.last() else continue
    fifths = if @terms.is_prorated { min(workdays.size, 5) } else { 5 }
    promised = (Int(@terms.weekly) * fifths + 4) / 5
    if had < promised {
      owed.push((last_day, "weekly", max(promised - had_or_paid, 0)))
    }
  }

  owed
}

test "the library finds what the model does" (world: World) {
  expect world.found() == world.expected()
}
