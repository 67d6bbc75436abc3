// Compares the library with a slow reading of the rules, on generated weeks. The model asks about
// each minute in turn, and calls nothing of the library's.
import ./clock { Span }
import ./contract { Contract, Money, WeekMinutes, Workdays }
import ./district { District, Period, SchoolDay }
import ./grievance
import ./roster { Activity, Assignment, Roster, Task, Weekday }
import ./samples { january }

// The lengths are tiny, so that they often tie with the contract's limits.
type Length = Int where 1 <= it <= 8
type Gap = Int where 0 <= it <= 3
type Time = Int where 0 <= it <= 50
type DaysToFile = Int where 0 <= it <= 9
const day_length = 110  // Room for the bells, and for a trip after each commitment.

type Site = north | south
type Plan = class | duty | lunch
type Rotation = a | b
type DayIndex = Int where 0 <= it <= 8  // Day 0 is Monday, January 4.

// The days on which a lesson is held.
type When = daily | on(Rotation) | except_on(Weekday) | from(DayIndex) | until(DayIndex)

data Bell { gap_before: Gap, length: Length }
data Lesson { plan: Plan, site: Site, when: When }
data Extra { site: Site, start: Time, length: Length, is_cover: Bool }

data Day {
  bells: [Bell; 5],
  south_delay: Gap,
  has_assembly: Bool,
  is_half: Bool,  // A half day drops its last two periods.
  closed: Site?,
  rotation: Rotation,
  extra: Extra?,
}

type Reduction = unreduced | prorated | listed([u8?; 6])  // The cut for a week of 1 to 6 days.
type CentsPerHour = u16

data Terms {
  daily: Time,
  weekly: u8,
  shortest: Length,
  full_week: Workdays,
  reduction: Reduction,
  lunch: Length,
  day_with_lunch: Time,
  run: Length,
  rest: Gap,
  rate: CentsPerHour,
  lunch_rate: CentsPerHour?,
  run_rate: CentsPerHour?,
  days_to_file: DaysToFile,
  counts_days_off: Bool,
}

// A grievance. Its dates are days of January.
data Owed {
  date: Int,
  kind: Text,
  limit: Int,
  actual: Int,
  payable: Int,
  cents: Int,
  file_by: Int,
  may_be_later: Bool,
}

// `lessons` has what the teacher is assigned in each period.
data World { days: [Day?; 9], lessons: [Lesson?; 5], travel: Length, terms: Terms }

// Returns none if the day doesn't hold that period.
fn Day.period(self, at: Int, site: Site) -> (Int, Int)? {
  if @is_half and at >= 3 { return none }
  delay = if site is :south { @south_delay } else { 0 }
  end = delay + @bells[..at + 1].sum(bell => bell.gap_before + bell.length)
  (end - @bells[at].length, end)
}

fn Day.is_assembly(self, at: Int) -> Bool { @has_assembly and at == 2 }

fn Lesson.is_held(self, index: Int, day: Day) -> Bool {
  day.closed != @site and match @when {
    :daily => true
    :on(rotation) => day.rotation == rotation
    :except_on(weekday) => index % 7 + 1 != weekday
    :from(first) => index >= first
    :until(last) => index <= last
  }
}

// Returns none if it isn't a workday.
fn World.workplace(self, index: Int) -> Site? {
  day = try @days[index]
  @lessons.filter_map(lesson => lesson).first_where(lesson => lesson.is_held(index, day))?.site
}

// The library refuses a duty in a closed building, or on a day off.
fn World.extra(self, index: Int) -> Extra? {
  day = try @days[index]
  extra = try day.extra
  if day.closed == extra.site or @workplace(index) is none { none } else { extra }
}

fn Terms.listed_minimum(self, workdays: Int) -> Int? {
  :listed(cuts) = @reduction else return none
  if workdays >= @full_week { return none }
  max(Int(@weekly) - Int(try cuts[workdays - 1]), 0)
}

fn Terms.contract(self) -> Contract {
  var minimums = Map<Workdays, WeekMinutes>()
  for workdays in 1..=7 { minimums[workdays] = @listed_minimum(workdays) else continue }

  Contract {
    daily_planning: @daily,
    weekly_planning: @weekly,
    shortest_planning: @shortest,
    full_week: @full_week,
    short_weeks: match @reduction {
      :unreduced => :unreduced
      :prorated => :prorated
      :listed(_) => :listed(minimums)
    },
    lunch: @lunch,
    shortest_day_with_lunch: @day_with_lunch,
    longest_run: @run,
    shortest_break: @rest,
    hourly_rate: Money.units(@rate),
    lunch_hourly_rate: if @lunch_rate is some(cents) { Money.units(cents) } else { none },
    run_hourly_rate: if @run_rate is some(cents) { Money.units(cents) } else { none },
    filing_window: if @counts_days_off {
      :calendar_days(@days_to_file)
    } else {
      :school_days(@days_to_file)
    },
  }
}

fn World.district(self) -> District {
  var district = District()
  for site in Site.all {
    // No day rings these bells. They make each name known, even if every day is a half day.
    for at in 0..@lessons.size {
      district.add_period(site.name, "unused", Period {
        name: "{at}",
        span: Span { start: 0, end: 1 },
      })
    }

    for index, school_day in @days {
      day = school_day else continue
      if day.closed == site { continue }
      for at in 0..@lessons.size {
        (start, end) = day.period(at, site) else continue
        district.add_period(site.name, "{index}", Period {
          name: "{at}",
          span: Span { start, end },
          is_all_staff: day.is_assembly(at),
        })
      }

      district.open(site.name, january(4 + index), SchoolDay {
        schedule: "{index}",
        rotation: day.rotation.name,
      })
    }
  }

  district.add_route("north", "south", @travel)
  district
}

fn Lesson.assignment(self, at: Int) -> Assignment {
  activity = Activity.from_name(@plan.name) else panic("each plan is an activity")
  task = Task { building: @site.name, slot: :period("{at}"), activity }
  weekdays: List<Weekday> = [1, 2, 3, 4, 5, 6, 7]
  match @when {
    :daily => Assignment { task }
    :on(rotation) => Assignment { task, rotations: [rotation.name] }
    :except_on(skipped) => Assignment {
      task,
      weekdays: weekdays.filter(weekday => weekday != skipped),
    }
    :from(first) => Assignment { task, first_day: january(4 + first) }
    :until(last) => Assignment { task, last_day: january(4 + last) }
  }
}

fn World.roster(self) -> Roster {
  var roster = Roster(@district())

  // This ended before the first day. It puts the teacher on the roster, even with no lessons.
  last_term = Task { building: "north", slot: :period("0"), activity: :class }
  roster.assign("Ann", Assignment { task: last_term, last_day: january(3) })

  for at, assigned in @lessons {
    lesson = assigned else continue

    // The library refuses a rotation that no day has, and the model never holds such a lesson.
    roster.assign("Ann", lesson.assignment(at)) catch :unknown_rotation(_, _) {}
  }

  for index in 0..@days.size {
    extra = @extra(index) else continue
    span = Span { start: extra.start, end: extra.start + extra.length }
    activity: Activity = if extra.is_cover { :cover } else { :duty }
    roster.add_duty("Ann", january(4 + index), Task {
      building: extra.site.name,
      slot: :clock(span),
      activity,
    })
  }

  roster
}

// What the library finds.
fn World.found(self) -> List<Owed> {
  grievance.find(@roster(), "Ann", @terms.contract()).map(found => {
    kind: Text = match found.shortfall.term {
      :daily_planning => "daily"
      :weekly_planning => "weekly"
      :lunch => "lunch"
      :teaching_run(_) => "run"
    }

    Owed {
      date: found.shortfall.date.day,
      kind,
      limit: found.shortfall.limit,
      actual: found.shortfall.actual,
      payable: found.shortfall.payable,
      cents: found.pay.units,
      file_by: found.deadline.date.day,
      may_be_later: found.deadline.outlasts_calendar,
    }
  })
}

data Item { start: Int, end: Int, plan: Plan, site: Site }

fn World.items(self, index: Int, day: Day) -> List<Item> {
  var items = List<Item>()
  for at, assigned in @lessons {
    lesson = assigned else continue
    (start, end) = day.period(at, lesson.site) else continue
    if lesson.is_held(index, day) {
      items.push(Item { start, end, plan: lesson.plan, site: lesson.site })
    }
  }

  if @extra(index) is some(Extra { site, start, length, is_cover }) {
    items.push(Item {
      start,
      end: start + length,
      plan: if is_cover { :class } else { :duty },
      site,
    })
  }

  items.sorted_by(item => (item.start, item.end))
}

// Returns none while the teacher is on the road.
fn World.site_at(self, minute: Int, items: [Item]) -> Site? {
  stops = items.filter(item => {
    item.plan != :lunch
      or not items.any(
        work => work.plan != :lunch
          and work.site != item.site
          and work.start <= item.start < work.end
      )
  })

  var now = 0, first_here = 0, worked = List<Item>()
  for at, next in stops {
    here = stops[first_here].site
    if next.site == here or worked.has(next) { continue }
    while stops[..at].any(stop => stop.plan != :lunch and now < stop.end)
        or (stops[first_here..at].any(stop => now < stop.end) and now + @travel < next.start)
        or worked.any(work => now < work.end) {
      worked.append(
        stops.filter(
          stop => stop.plan != :lunch and stop.site == here and stop.start <= now < stop.end
        )
      )
      now += 1
    }

    if minute < now { break }
    now += @travel
    if minute < now { return none }
    first_here = at
  }

  stops[first_here].site
}

// Draws a workday with a letter for each minute: T for teaching, L for lunch, F for free, - for
// any other time at work, and a space for time off.
fn World.drawing(self, index: Int) -> Text? {
  workplace = try @workplace(index)
  day = try @days[index]
  items = @items(index, day)
  var drawing = ""
  for minute in 0..day_length {
    doing = items.filter(item => item.start <= minute < item.end).map(item => item.plan)
    site = if items.is_empty() { some(workplace) } else { @site_at(minute, items) }
    bell: Bells = if site is some(here) { day.bells_at(minute, here) } else { :outside }
    is_busy = doing.has(:duty) or site is none or bell is :assembly
    drawing.add(letter(doing.has(:class), is_busy, doing.has(:lunch), bell))
  }

  drawing
}

type Bells = assembly | period | passing | outside

fn Day.bells_at(self, minute: Int, site: Site) -> Bells {
  var has_begun = false
  for at in 0..5 {
    (start, end) = @period(at, site) else continue
    if minute < start {
      return if has_begun { :passing } else { :outside }
    }

    if minute < end {
      return if @is_assembly(at) { :assembly } else { :period }
    }

    has_begun = true
  }

  :outside
}

table letter(is_teaching: Bool, is_busy: Bool, is_lunch: Bool, bells: Bells) -> Str {
  true | _    | _    | _        => "T"
  _    | true | _    | _        => "-"
  _    | _    | true | _        => "L"
  _    | _    | _    | :period  => "F"
  _    | _    | _    | :outside => " "
  _    | _    | _    | _        => "-"
}

fn stretches_of(drawing: Str, wanted: u8) -> List<Int> {
  drawing.bytes.chunks_by(drawn => drawn).filter(run => run[0] == wanted).map(run => run.size)
}

fn teaching_runs(drawing: Str, rest: Int) -> List<Int> {
  var joined = drawing.replace("L", "-").replace("F", "-").replace(" ", "-")
  for gap in 1..rest {
    too_short = "T" + "-".repeat(gap) + "T"
    while joined.contains(too_short) { joined = joined.replace(too_short, "T".repeat(gap + 2)) }
  }

  stretches_of(joined, 'T')
}

fn Terms.promised(self, workdays: Int) -> Int {
  if @reduction is not :prorated { return @listed_minimum(workdays) else @weekly }
  var promised = Int(@weekly)
  while (promised - 1) * @full_week >= Int(@weekly) * workdays { promised -= 1 }
  promised
}

// Counts the window off a day at a time.
fn World.deadline(self, date: Int) -> (Int, Bool) {
  var today = date, file_by = date, left = Int(@terms.days_to_file)
  while left > 0 and @days[today - 3..].any(day => day is not none) {
    today += 1
    is_school_day = @days[today - 4] is not none
    if is_school_day { file_by = today }
    if is_school_day or @terms.counts_days_off { left -= 1 }
  }

  (file_by, left > 0)
}

fn World.owed(self, date: Int, kind: Str, limit: Int, actual: Int, paid_daily: Int = 0) -> Owed {
  own_rate = match kind {
    "lunch" => @terms.lunch_rate
    "run" => @terms.run_rate
    else => none
  }

  payable = max((limit - actual).abs() - paid_daily, 0)
  cents = (Int(own_rate else @terms.rate) * payable + 30) / 60
  (file_by, may_be_later) = @deadline(date)
  Owed { date, kind, limit, actual, payable, cents, file_by, may_be_later }
}

fn World.expected(self) -> List<Owed> {
  var owed = List<Owed>()
  for (monday, week_end) in [(0, 7), (7, 9)] {
    var workdays = List<Int>(), had = 0, had_or_paid = 0
    for index in monday..week_end {
      drawing = @drawing(index) else continue
      date = 4 + index
      is_lunch_due = drawing.size - drawing.count(" ") >= @terms.day_with_lunch
      planning = stretches_of(drawing, 'F').filter(length => length >= @terms.shortest).sum()
      lunch = stretches_of(drawing, 'L').max() else 0
      if planning < @terms.daily { owed.push(@owed(date, "daily", @terms.daily, planning)) }
      if is_lunch_due and lunch < @terms.lunch {
        owed.push(@owed(date, "lunch", @terms.lunch, lunch))
      }

      for run in teaching_runs(drawing, @terms.rest) {
        if run > @terms.run { owed.push(@owed(date, "run", @terms.run, run)) }
      }

      workdays.push(date)
      had += planning
      had_or_paid += max(planning, @terms.daily)
    }

    last_day = workdays.last() else continue
    promised = @terms.promised(workdays.size)
    if had < promised {
      owed.push(@owed(last_day, "weekly", promised, had, had_or_paid - had))
    }
  }

  owed
}

test "the library finds what the model does" (world: World) {
  expect world.found() == world.expected()
}
