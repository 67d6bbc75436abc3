// Compares the library with a slow reading of the rules, on generated weeks. The model asks about
// each minute in turn, and calls nothing of the library's.
import ./clock { Span }
import ./contract { Contract, Money, WeekMinutes, Workdays }
import ./district { District, Period, SchoolDay }
import ./grievance
import ./roster { Activity, Assignment, Roster, Task }
import ./samples { january }

// The lengths are tiny, so that they often tie with the contract's limits.
type Length = Int where 1 <= it <= 8
type Gap = Int where 0 <= it <= 3
type Time = Int where 0 <= it <= 50
type DaysToFile = Int where 0 <= it <= 9
const day_length = 80

type Site = north | south
type Plan = free | class | duty | lunch

data Bell { gap_before: Gap, length: Length }
data Extra { site: Site, start: Time, length: Length, is_cover: Bool }
data Day { bells: [Bell; 5], south_delay: Gap, has_assembly: Bool, extra: Extra? }

type Reduction = unreduced | prorated | listed([u8?; 6])  // The cut for a week of 1 to 6 days.
type CentsPerHour = u16

data Terms {
  daily: Time,
  weekly: u8,
  shortest: Length,
  full_week: Workdays,
  reduction: Reduction,
  lunch: Length,
  run: Length,
  rest: Gap,
  rate: CentsPerHour,
  lunch_rate: CentsPerHour?,
  run_rate: CentsPerHour?,
  days_to_file: DaysToFile,
  counts_days_off: Bool,
}

// A grievance. Its dates are days of January.
data Owed {
  date: Int,
  kind: Text,
  limit: Int,
  actual: Int,
  payable: Int,
  cents: Int,
  file_by: Int,
  may_be_later: Bool,
}

// The teacher's first period is a class at North. `plans` has the next four.
data World { days: [Day?; 9], plans: [(Plan, Site); 4], travel: Length, terms: Terms }

fn Day.period(self, at: Int, site: Site) -> (Int, Int) {
  delay = if site is :south { @south_delay } else { 0 }
  end = delay + @bells[..at + 1].sum(bell => bell.gap_before + bell.length)
  (end - @bells[at].length, end)
}

fn Day.is_assembly(self, at: Int) -> Bool { @has_assembly and at == 2 }

fn World.plan(self, at: Int) -> (Plan, Site) {
  if at == 0 { (:class, :north) } else { @plans[at - 1] }
}

fn Terms.listed_minimum(self, workdays: Int) -> Int? {
  :listed(cuts) = @reduction else return none
  if workdays >= @full_week { return none }
  max(Int(@weekly) - Int(try cuts[workdays - 1]), 0)
}

fn Terms.contract(self) -> Contract {
  var minimums = Map<Workdays, WeekMinutes>()
  for workdays in 1..=7 { minimums[workdays] = @listed_minimum(workdays) else continue }

  Contract {
    daily_planning: @daily,
    weekly_planning: @weekly,
    shortest_planning: @shortest,
    full_week: @full_week,
    short_weeks: match @reduction {
      :unreduced => :unreduced
      :prorated => :prorated
      :listed(_) => :listed(minimums)
    },
    lunch: @lunch,
    longest_run: @run,
    shortest_break: @rest,
    hourly_rate: Money.units(@rate),
    lunch_hourly_rate: if @lunch_rate is some(cents) { Money.units(cents) } else { none },
    run_hourly_rate: if @run_rate is some(cents) { Money.units(cents) } else { none },
    filing_window: if @counts_days_off {
      :calendar_days(@days_to_file)
    } else {
      :school_days(@days_to_file)
    },
  }
}

// What the library finds.
fn World.found(self) -> List<Owed> {
  var district = District()
  for index, school_day in @days {
    day = school_day else continue
    for site in Site.all {
      for at in 0..5 {
        (start, end) = day.period(at, site)
        district.add_period(site.name, "{index}", Period {
          name: "{at}",
          span: Span { start, end },
          is_all_staff: day.is_assembly(at),
        })
      }

      district.open(site.name, january(4 + index), SchoolDay { schedule: "{index}" })
    }
  }

  if district.buildings.is_empty() { return [] }
  district.add_route("north", "south", @travel)

  var roster = Roster(district)
  for at in 0..5 {
    (plan, site) = @plan(at)
    activity = Activity.from_name(plan.name) else continue
    roster.assign("Ann", Assignment {
      task: Task { building: site.name, slot: :period("{at}"), activity },
    })
  }

  for index, day in @days {
    extra = day?.extra else continue
    span = Span { start: extra.start, end: extra.start + extra.length }
    activity: Activity = if extra.is_cover { :cover } else { :duty }
    roster.add_duty("Ann", january(4 + index), Task {
      building: extra.site.name,
      slot: :clock(span),
      activity,
    })
  }

  grievance.find(roster, "Ann", @terms.contract()).map(found => {
    kind: Text = match found.shortfall.term {
      :daily_planning => "daily"
      :weekly_planning => "weekly"
      :lunch => "lunch"
      :teaching_run(_) => "run"
    }

    Owed {
      date: found.shortfall.date.day,
      kind,
      limit: found.shortfall.limit,
      actual: found.shortfall.actual,
      payable: found.shortfall.payable,
      cents: found.pay.units,
      file_by: found.deadline.date.day,
      may_be_later: found.deadline.outlasts_calendar,
    }
  })
}

data Item { start: Int, end: Int, plan: Plan, site: Site }

fn World.items(self, day: Day) -> List<Item> {
  var items = List<Item>()
  for at in 0..5 {
    (plan, site) = @plan(at)
    (start, end) = day.period(at, site)
    if plan != :free { items.push(Item { start, end, plan, site }) }
  }

  if day.extra is some(Extra { site, start, length, is_cover }) {
    items.push(Item {
      start,
      end: start + length,
      plan: if is_cover { :class } else { :duty },
      site,
    })
  }

  items.sorted_by(item => (item.start, item.end))
}

// Returns none while the teacher is on the road.
fn World.site_at(self, minute: Int, items: [Item]) -> Site? {
  stops = items.filter(item => {
    item.plan != :lunch
      or not items.any(
        work => work.plan != :lunch
          and work.site != item.site
          and work.start <= item.start < work.end
      )
  })

  var now = 0, first_here = 0, worked = List<Item>()
  for at, next in stops {
    here = stops[first_here].site
    if next.site == here or worked.has(next) { continue }
    while stops[..at].any(stop => stop.plan != :lunch and now < stop.end)
        or (stops[first_here..at].any(stop => now < stop.end) and now + @travel < next.start)
        or worked.any(work => now < work.end) {
      worked.append(
        stops.filter(
          stop => stop.plan != :lunch and stop.site == here and stop.start <= now < stop.end
        )
      )
      now += 1
    }

    if minute < now { break }
    now += @travel
    if minute < now { return none }
    first_here = at
  }

  stops[first_here].site
}

// Draws a day with a letter for each minute: T for teaching, L for lunch, F for free and -
// otherwise.
fn World.drawing(self, day: Day) -> Text {
  items = @items(day)
  var drawing = ""
  for minute in 0..day_length {
    doing = items.filter(item => item.start <= minute < item.end).map(item => item.plan)
    site = @site_at(minute, items)
    period = [0, 1, 2, 3, 4].find_where(at => {
      site is some(here) and day.period(at, here).0 <= minute < day.period(at, here).1
    })

    is_busy = doing.has(:duty) or site is none or (period is some(at) and day.is_assembly(at))
    drawing.add(letter(doing.has(:class), is_busy, doing.has(:lunch), period is not none))
  }

  drawing
}

table letter(is_teaching: Bool, is_busy: Bool, is_lunch: Bool, is_in_period: Bool) -> Str {
  true | _     | _    | _    => "T"
  _    | false | true | _    => "L"
  _    | false | _    | true => "F"
  _    | _     | _    | _    => "-"
}

fn stretches_of(drawing: Str, wanted: u8) -> List<Int> {
  drawing.bytes.chunks_by(drawn => drawn).filter(run => run[0] == wanted).map(run => run.size)
}

fn teaching_runs(drawing: Str, rest: Int) -> List<Int> {
  var joined = drawing.replace("L", "-").replace("F", "-")
  for gap in 1..rest {
    too_short = "T" + "-".repeat(gap) + "T"
    while joined.contains(too_short) { joined = joined.replace(too_short, "T".repeat(gap + 2)) }
  }

  stretches_of(joined, 'T')
}

fn Terms.promised(self, workdays: Int) -> Int {
  if @reduction is not :prorated { return @listed_minimum(workdays) else @weekly }
  var promised = Int(@weekly)
  while (promised - 1) * @full_week >= Int(@weekly) * workdays { promised -= 1 }
  promised
}

// Counts the window off a day at a time.
fn World.deadline(self, date: Int) -> (Int, Bool) {
  var today = date, file_by = date, left = Int(@terms.days_to_file)
  while left > 0 and @days[today - 3..].any(day => day is not none) {
    today += 1
    is_school_day = @days[today - 4] is not none
    if is_school_day { file_by = today }
    if is_school_day or @terms.counts_days_off { left -= 1 }
  }

  (file_by, left > 0)
}

fn World.owed(self, date: Int, kind: Str, limit: Int, actual: Int, paid_daily: Int = 0) -> Owed {
  own_rate = match kind {
    "lunch" => @terms.lunch_rate
    "run" => @terms.run_rate
    else => none
  }

  payable = max((limit - actual).abs() - paid_daily, 0)
  cents = (Int(own_rate else @terms.rate) * payable + 30) / 60
  (file_by, may_be_later) = @deadline(date)
  Owed { date, kind, limit, actual, payable, cents, file_by, may_be_later }
}

fn World.expected(self) -> List<Owed> {
  var owed = List<Owed>()
  for (monday, days) in [(4, @days[..7]), (11, @days[7..])] {
    var workdays = List<Int>(), had = 0, had_or_paid = 0
    for index, school_day in days {
      drawing = @drawing(school_day else continue)
      date = monday + index
      planning = stretches_of(drawing, 'F').filter(length => length >= @terms.shortest).sum()
      lunch = stretches_of(drawing, 'L').max() else 0
      if planning < @terms.daily { owed.push(@owed(date, "daily", @terms.daily, planning)) }
      if lunch < @terms.lunch { owed.push(@owed(date, "lunch", @terms.lunch, lunch)) }
      for run in teaching_runs(drawing, @terms.rest) {
        if run > @terms.run { owed.push(@owed(date, "run", @terms.run, run)) }
      }

      workdays.push(date)
      had += planning
      had_or_paid += max(planning, @terms.daily)
    }

    last_day = workdays.last() else continue
    promised = @terms.promised(workdays.size)
    if had < promised {
      owed.push(@owed(last_day, "weekly", promised, had, had_or_paid - had))
    }
  }

  owed
}

test "the library finds what the model does" (world: World) {
  expect world.found() == world.expected()
}
