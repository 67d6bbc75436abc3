// Compares the library with a slow reading of the rules, on generated weeks. The model asks about
// each minute in turn, and calls nothing of the library's.
import ./clock { Span }
import ./contract { Contract, WeekMinutes, Workdays }
import ./district { District, Period, SchoolDay }
import ./grievance
import ./money { Money }
import ./roster { Activity, Assignment, Roster, Task, Weekday }
import ./samples { january }
import ./warning
import ./workday

// The lengths are tiny, so that they often tie with the contract's limits.
type Length = Int where 1 <= it <= 8
type Gap = Int where 0 <= it <= 3
type Time = Int where 0 <= it <= 50
type DaysToFile = Int where 0 <= it <= 9
type TravelTime = Int where 0 <= it <= 8
type Delay = Int where 0 <= it <= 20
const day_length = 200  // Room for the bells, and for a trip after each commitment.

type Site = north | south
type Plan = class | cover | duty | lunch | planning
type Rotation = a | b
type DayIndex = Int where 0 <= it <= 8  // Day 0 is Monday, January 4.

// The days on which a lesson is held.
type When = daily | on(Rotation) | except_on(Weekday) | from(DayIndex) | until(DayIndex)

// Periods 0 to 4 follow each other. On some days, 5 and 6 are a second wave that has the lengths of
// 3 and 4 in the other order, and 7 is a block that surrounds 3 and 4, or just 3 on a half day.
const period_count = 8
type PeriodIndex = Int where 0 <= it < period_count
type Slot = period(PeriodIndex) | clock(Time, Length)

data Bell { gap_before: Gap, length: Length }
data Lesson { plan: Plan, site: Site, slot: Slot, when: When }
type Lessons = List<Lesson> where it.size <= 7
data OneTimeTask { site: Site, slot: Slot, plan: Plan }
type OneTimeTasks = List<OneTimeTask> where it.size <= 3

data Day {
  bells: [Bell; 5],
  south_delay: Delay,
  has_assembly: Bool,
  has_second_wave: Bool,
  has_block: Bool,
  is_half: Bool,  // A half day drops period 4, and the second wave.
  closed: Site?,
  rotation: Rotation,
  one_time_tasks: OneTimeTasks,
}

type Reduction = unreduced | prorated | listed([u8?; 6])  // The cut for a week of 1 to 6 days.
type CentsPerHour = u16

data Terms {
  daily: Time,
  weekly: u8,
  shortest: Length,
  full_week: Workdays,
  reduction: Reduction,
  pays_covers: Bool,
  lunch: Length,
  day_with_lunch: Time,
  run: Length,
  rest: Gap,
  rate: CentsPerHour,
  lunch_rate: CentsPerHour?,
  run_rate: CentsPerHour?,
  days_to_file: DaysToFile,
  counts_days_off: Bool,
}

// A grievance. Its dates are days of January.
data Owed {
  date: Int,
  kind: Text,
  limit: Int,
  actual: Int,
  payable: Int,
  cents: Int,
  file_by: Int,
  may_be_later: Bool,
}

// `travel` has the time from each site to the other.
data World { days: [Day?; 9], lessons: Lessons, travel: [TravelTime; 2], terms: Terms }

data Times { start: Int, end: Int }

fn Times.has(self, minute: Int) -> Bool { @start <= minute < @end }

fn Times.meets(self, other: Times) -> Bool { max(@start, other.start) < min(@end, other.end) }

fn Times.surrounds(self, other: Times) -> Bool { @start <= other.start and other.end <= @end }

// Returns none if the day doesn't hold that period.
fn Day.period(self, at: Int, site: Site) -> Times? {
  delay = if site is :south { @south_delay } else { 0 }
  ends =
    List.filled_by(5, last => delay + @bells[..last + 1].sum(bell => bell.gap_before + bell.length))
  block = Times { start: ends[3] - @bells[3].length, end: ends[4] }
  match at {
    4..=6 if @is_half => none
    0..=4 => Times { start: ends[at] - @bells[at].length, end: ends[at] }
    5 if @has_second_wave => Times { ..block, end: block.start + @bells[4].length }
    6 if @has_second_wave => Times { ..block, start: block.end - @bells[3].length }
    7 if @has_block => block
    else => none
  }
}

fn Day.times(self, slot: Slot, site: Site) -> Times? {
  match slot {
    :period(at) => @period(at, site)
    :clock(start, length) => Times { start, end: start + length }
  }
}

// Whether the last bell has rung at both sites.
fn Day.is_over(self, minute: Int) -> Bool {
  Site.all.all(site => {
    List.filled_by(period_count, at => @period(at, site)?.end else 0).all(end => end <= minute)
  })
}

fn Day.is_assembly(self, at: Int) -> Bool { @has_assembly and at == 2 }

// Planning has to name a period.
fn is_refused(plan: Plan, slot: Slot) -> Bool { plan is :planning and slot is :clock(_, _) }

fn Lesson.is_held(self, index: Int, day: Day) -> Bool {
  day.closed != @site and not is_refused(@plan, @slot) and match @when {
    :daily => true
    :on(rotation) => day.rotation == rotation
    :except_on(weekday) => index % 7 + 1 != weekday
    :from(first) => index >= first
    :until(last) => index <= last
  }
}

// Returns none if it isn't a workday.
fn World.workplace(self, index: Int) -> Site? {
  day = try @days[index]
  held = @lessons.filter(lesson => lesson.is_held(index, day))
  if held.first_where(lesson => lesson.slot is :period(_)) is some(lesson) { return lesson.site }
  held.min_by(
    lesson => (lesson.plan is :duty, day.times(lesson.slot, lesson.site)?.start else 0)
  )?.site
}

// The library refuses one in a closed building, on a day off, or in a period that isn't held.
fn World.one_time_tasks(self, index: Int) -> List<OneTimeTask> {
  day = @days[index] else return []
  if @workplace(index) is none { return [] }
  day.one_time_tasks.filter(task => {
    day.times(task.slot, task.site) is not none
      and not is_refused(task.plan, task.slot)
      and day.closed != task.site
  })
}

// The same world, had nobody written a cover in duties.csv.
fn World.without_covers(self) -> World {
  var world = self
  for edit school_day in world.days {
    if edit school_day is some(day) {
      day.one_time_tasks = day.one_time_tasks.filter(task => task.plan != :cover)
    }
  }

  world
}

fn Terms.listed_minimum(self, workdays: Int) -> Int? {
  :listed(cuts) = @reduction else return none
  if workdays >= @full_week { return none }
  max(Int(@weekly) - Int(try cuts[workdays - 1]), 0)
}

fn Terms.contract(self) -> Contract {
  var minimums = Map<Workdays, WeekMinutes>()
  for workdays in 1..=7 { minimums[workdays] = @listed_minimum(workdays) else continue }

  Contract {
    daily_planning: @daily,
    weekly_planning: @weekly,
    shortest_planning: @shortest,
    full_week: @full_week,
    short_weeks: match @reduction {
      :unreduced => :unreduced
      :prorated => :prorated
      :listed(_) => :listed(minimums)
    },
    cover_pay: if @pays_covers { :always } else { :shortfall },
    lunch: @lunch,
    shortest_day_with_lunch: @day_with_lunch,
    longest_run: @run,
    shortest_break: @rest,
    hourly_rate: Money.units(@rate),
    lunch_hourly_rate: if @lunch_rate is some(cents) { Money.units(cents) } else { none },
    run_hourly_rate: if @run_rate is some(cents) { Money.units(cents) } else { none },
    filing_window: if @counts_days_off {
      :calendar_days(@days_to_file)
    } else {
      :school_days(@days_to_file)
    },
  }
}

fn World.district(self) -> District {
  var district = District()
  for site in Site.all {
    // No day rings these bells. They make each name known, even if every day is a half day.
    for at in 0..period_count {
      district.add_period(site.name, "unused", Period {
        name: "{at}",
        span: Span { start: 0, end: 1 },
      })
    }

    for index, school_day in @days {
      day = school_day else continue
      if day.closed == site { continue }
      for at in 0..period_count {
        Times { start, end } = day.period(at, site) else continue
        district.add_period(site.name, "{index}", Period {
          name: "{at}",
          span: Span { start, end },
          is_all_staff: day.is_assembly(at),
        })
      }

      district.open(site.name, january(4 + index), SchoolDay {
        schedule: "{index}",
        rotation: day.rotation.name,
      })
    }
  }

  district.add_route("north", "south", @travel[0])
  if @travel[1] != @travel[0] { district.add_route("south", "north", @travel[1]) }
  district
}

fn task_at(site: Site, slot: Slot, plan: Plan) -> Task {
  Task {
    building: site.name,
    slot: match slot {
      :period(at) => :period("{at}")
      :clock(start, length) => :clock(Span { start, end: start + length })
    },
    activity: Activity.from_name(plan.name) else panic("a plan is an activity"),
  }
}

fn Lesson.assignment(self) -> Assignment {
  task = task_at(@site, @slot, @plan)
  weekdays: List<Weekday> = [1, 2, 3, 4, 5, 6, 7]
  match @when {
    :daily => Assignment { task }
    :on(rotation) => Assignment { task, rotations: [rotation.name] }
    :except_on(skipped) => Assignment {
      task,
      weekdays: weekdays.filter(weekday => weekday != skipped),
    }
    :from(first) => Assignment { task, first_day: january(4 + first) }
    :until(last) => Assignment { task, last_day: january(4 + last) }
  }
}

fn World.roster(self) -> Roster {
  var roster = Roster(@district())

  // This ended before the first day. It puts the teacher on the roster, even with no lessons.
  ended = task_at(:north, :period(0), :class)
  roster.assign("Ann", Assignment { task: ended, last_day: january(3) })

  for lesson in @lessons.filter(lesson => not is_refused(lesson.plan, lesson.slot)) {
    // The library refuses a rotation that no day has, and the model never holds such a lesson.
    roster.assign("Ann", lesson.assignment()) catch :unknown_rotation(_, _) {}
  }

  for index in 0..@days.size {
    for task in @one_time_tasks(index) {
      roster.add_one_time_task("Ann", january(4 + index), task_at(task.site, task.slot, task.plan))
    }
  }

  roster
}

// What the library finds.
fn World.found(self) -> List<Owed> {
  grievance.find(@roster(), "Ann", @terms.contract()).map(found => {
    kind: Text = match found.shortfall.kind {
      :daily_planning => "daily"
      :weekly_planning => "weekly"
      :lunch => "lunch"
      :teaching_run => "run"
    }

    Owed {
      date: found.shortfall.date.day,
      kind,
      limit: found.shortfall.limit,
      actual: found.shortfall.actual,
      payable: found.shortfall.payable,
      cents: found.pay.units,
      file_by: found.deadline.date.day,
      may_be_later: found.deadline.outlasts_calendar,
    }
  })
}

data Item { times: Times, plan: Plan, site: Site }

fn Item.is_work(self) -> Bool { @plan is :class | :cover | :duty }

fn Item.keeps_from(self, rest: Item) -> Bool {
  @is_work() and not rest.is_work() and @site != rest.site and @times.has(rest.times.start)
}

fn World.assigned(self, index: Int, day: Day) -> List<Item> {
  var assigned = @lessons.filter(lesson => lesson.is_held(index, day)).filter_map(lesson => {
    Item { times: try day.times(lesson.slot, lesson.site), plan: lesson.plan, site: lesson.site }
  })

  for task in @one_time_tasks(index) {
    times = day.times(task.slot, task.site) else panic("its period is held")
    assigned.push(Item { times, plan: task.plan, site: task.site })
  }

  assigned
}

// Splits a class around the lunches inside it.
fn Item.parts(self, assigned: [Item]) -> List<Item> {
  breaks = assigned.filter(lunch => {
    @plan is :class
      and lunch.plan is :lunch
      and lunch.site == @site
      and @times.surrounds(lunch.times)
      and @times != lunch.times
  })

  var parts = List<Item>(), start = @times.start
  for end in @times.start..=@times.end {
    if end < @times.end and not breaks.any(lunch => lunch.times.has(end)) { continue }
    if start < end { parts.push(Item { ..self, times: Times { start, end } }) }
    start = end + 1
  }

  parts
}

// Lists what the teacher has to do on a day, in order.
fn World.items(self, index: Int, day: Day) -> List<Item> {
  assigned = @assigned(index, day)
  assigned
    .flat_map(item => item.parts(assigned))
    .sorted_by(item => (item.times.start, item.times.end))
}

// Whether the first of the items has a minute that the teacher could spend there and, unless it's
// work, still be on time at the other site.
fn World.is_worth_going(self, items: [Item], leaving: Int, arriving: Int) -> Bool {
  goal = items[0]
  if goal.is_work() { return arriving < goal.times.end }

  due_back = items[1..].filter(
    item => item.site != goal.site and item.plan != :planning and leaving < item.times.end
  )
  List.filled_by(day_length, minute => minute).any(minute => {
    minute >= arriving
      and goal.times.has(minute)
      and due_back.all(item => minute + 1 + @travel[Int(goal.site)] <= item.times.start)
  })
}

// Says where the teacher is at each minute, with none for the road.
fn World.places(self, day: Day, items: [Item], workplace: Site) -> List<Site?> {
  stops = List
    .filled_by(items.size, at => at)
    .filter(at => not items.any(work => work.keeps_from(items[at])))

  first = stops.first_where(at => {
    not day.is_over(items[at].times.start) and @is_worth_going(items[at..], leaving: 0, arriving: 0)
  })

  var places = List<Site?>(), here = first.map(at => items[at].site) else workplace
  var worked = List<Item>(), on_site = List<Item>()  // What's begun, and what's planned here.
  var given_up = List<Item>()
  for at, next in items {
    if worked.has(next) { continue }
    if next.site == here {
      if items.all(work => given_up.has(work) or not work.keeps_from(next)) { on_site.push(next) }
      continue
    }

    if not stops.has(at) { continue }
    travel = @travel[Int(here)]
    var now = places.size, begun = copy worked
    loop {
      is_hurried = items[at..].any(item => {
        item.site == next.site
          and item.plan != :planning
          and places.size < item.times.end
          and now + travel >= item.times.start
          and (item.plan is :lunch or now + travel < item.times.end)
      })

      must_stay = (on_site + begun).any(item => item.is_work() and now < item.times.end)
      is_waiting = day.is_over(next.times.start) and now < next.times.start
      may_stay = not is_hurried and (is_waiting or on_site.any(item => now < item.times.end))
      if not (must_stay or may_stay) { break }

      begun.append(
        items.filter(item => item.is_work() and item.site == here and item.times.has(now))
      )
      now += 1
    }

    if not @is_worth_going(items[at..], leaving: now, arriving: now + travel) {
      given_up.push(next)
      continue
    }

    places.grow_to(now, here)
    places.grow_by(travel, none)
    here = next.site
    worked = begun
    on_site = [next]
  }

  places.grow_to(day_length, here)
  places
}

data Bells { times: Times, is_assembly: Bool }

// Lists the periods at a site that don't belong to another lunch wave.
fn World.own_bells(self, index: Int, day: Day, site: Site) -> List<Bells> {
  own = @lessons.filter_map(lesson => {
    times = try day.times(lesson.slot, site)
    is_a_period = List.filled_by(period_count, at => day.period(at, site)).has(times)
    sets_wave = lesson.plan != :duty and is_a_period and lesson.site == site
    if sets_wave and lesson.is_held(index, day) {
      Item { times, plan: lesson.plan, site }
    } else {
      none
    }
  })

  var fitting = List<Times>(), all = List<Bells>()
  for at in 0..period_count {
    times = day.period(at, site) else continue
    all.push(Bells { times, is_assembly: day.is_assembly(at) })
    is_clear = not day.is_assembly(at) and not own.any(mine => mine.times.meets(times))
    if is_clear or own.any(mine => mine.times == times) { fitting.push(times) }
  }

  var kept = all.filter(bells => {
    long = bells.times
    if bells.is_assembly or fitting.has(long) { return true }

    is_another_grades = own.any(mine => {
      padded = Times { start: mine.times.start - 10, end: mine.times.end + 10 }
      long.surrounds(mine.times) and (mine.plan is :planning or padded.surrounds(long))
    })

    if is_another_grades { return false }

    met = fitting.filter(times => times.meets(long))
    spare = List.filled_by(
      day_length,
      minute => long.has(minute) and not met.any(times => times.has(minute)),
    )
    longest_gap =
      spare.chunks_by(is_spare => is_spare).filter(run => run[0]).map(run => run.size).max() else 0
    is_crossed = all.any(other => {
      other.times.meets(long)
        and not other.times.surrounds(long)
        and not long.surrounds(other.times)
    })

    holds_lunches = not is_crossed and own.all(mine => {
      not mine.times.meets(long)
        or (mine.plan is :lunch
          and long.surrounds(mine.times)
          and 2 * longest_gap > mine.times.end - mine.times.start)
    })

    holds_lunches or met.all(times => times == met[0] and long.surrounds(times))
  })

  // While both waves are left, the period that has the most in its way goes, or else the latest.
  busy = @items(index, day).filter(item => item.plan != :duty)
  loop {
    rivals = kept.filter(bells => {
      not own.any(mine => mine.times == bells.times) and runs_over_passing(bells.times, kept)
    })

    worst = rivals.max_by(bells => {
      (busy.count(item => item.times.meets(bells.times)), bells.times.start, bells.times.end)
    }) else return kept

    kept.retain(bells => bells.times != worst.times)
  }
}

fn runs_over_passing(times: Times, bells: [Bells]) -> Bool {
  met = bells.map(bell => bell.times).filter(other => other.meets(times))
  met.any(earlier => met.any(later => {
    shorter = min(earlier.end - earlier.start, later.end - later.start)
    0 < 2 * (later.start - earlier.end) <= shorter
      and not times.surrounds(Times { start: earlier.start, end: later.end })
  }))
}

// Lists all the day's periods at the workplace, and wherever a lesson begins before the last bell.
fn World.home_bells(self, index: Int, day: Day, workplace: Site) -> List<Times> {
  var bells = List<Times>()
  for site in Site.all {
    periods = List.filled_by(period_count, at => at).filter_map(at => day.period(at, site))
    starts = @lessons
      .filter(lesson => lesson.site == site and lesson.is_held(index, day))
      .filter_map(lesson => day.times(lesson.slot, site)?.start)
    if site == workplace or starts.any(start => periods.any(times => start < times.end)) {
      bells.append(periods)
    }
  }

  bells
}

// There's a letter for each minute: T for teaching, L for lunch, F for free, - for any other time
// at work, and a space for time off. `length` is the minutes that count toward lunch being due.
data Drawing { letters: Text, length: Int }

fn World.drawing(self, index: Int) -> Drawing? {
  workplace = try @workplace(index)
  day = try @days[index]
  items = @items(index, day)
  bells_by_site = Site.all.map(site => @own_bells(index, day, site))
  home = @home_bells(index, day, workplace)
  var letters = "", within_bells = List<Int>(), working = Set<Int>()
  for minute, place in @places(day, items, workplace) {
    doing = items.filter(item => item.times.has(minute)).map(item => item.plan)
    is_school_on =
      home.any(times => times.start <= minute) and home.any(times => minute < times.end)
    bells: [Bells] = if is_school_on and place is some(site) {
      bells_by_site[Int(site)]
    } else {
      []
    }

    is_in_day =
      bells.any(bell => bell.times.start <= minute) and bells.any(bell => minute < bell.times.end)
    if is_in_day { within_bells.push(minute) }
    if place is none or doing.any(plan => plan is :class | :cover | :duty) { working.add(minute) }

    letters.add(
      letter(
        is_teaching: doing.has(:class) or doing.has(:cover),
        is_busy: doing.has(:duty)
          or place is none
          or bells.any(bell => bell.is_assembly and bell.times.has(minute)),
        is_lunch: doing.has(:lunch),
        is_in_period: bells.any(bell => bell.times.has(minute)),
        is_in_day,
      )
    )
  }

  if within_bells.first() is some(first) and within_bells.last() is some(last) {
    for minute in first..=last { working.add(minute) }
  }

  Drawing { letters, length: working.size }
}

table letter(
  is_teaching: Bool,
  is_busy: Bool,
  is_lunch: Bool,
  is_in_period: Bool,
  is_in_day: Bool,
) -> Str {
  true | _    | _    | _    | _    => "T"
  _    | true | _    | _    | _    => "-"
  _    | _    | true | _    | _    => "L"
  _    | _    | _    | true | _    => "F"
  _    | _    | _    | _    | true => "-"
  _    | _    | _    | _    | _    => " "
}

fn stretches_of(drawing: Str, wanted: u8) -> List<Int> {
  drawing.bytes.chunks_by(drawn => drawn).filter(run => run[0] == wanted).map(run => run.size)
}

fn teaching_runs(drawing: Str, rest: Int) -> List<Int> {
  var joined = drawing.replace("L", "-").replace("F", "-").replace(" ", "-")
  for gap in 1..rest {
    too_short = "T" + "-".repeat(gap) + "T"
    while joined.contains(too_short) { joined = joined.replace(too_short, "T".repeat(gap + 2)) }
  }

  stretches_of(joined, 'T')
}

fn Terms.promised(self, workdays: Int) -> Int {
  if @reduction is not :prorated { return @listed_minimum(workdays) else @weekly }
  var promised = Int(@weekly)
  while (promised - 1) * @full_week >= Int(@weekly) * workdays { promised -= 1 }
  promised
}

// Counts the window off a day at a time.
fn World.deadline(self, date: Int) -> (Int, Bool) {
  var today = date, file_by = date, left = Int(@terms.days_to_file)
  while left > 0 and @days[today - 3..].any(day => day is not none) {
    today += 1
    is_school_day = @days[today - 4] is not none
    if is_school_day { file_by = today }
    if is_school_day or @terms.counts_days_off { left -= 1 }
  }

  (file_by, left > 0)
}

fn World.owed(self, date: Int, kind: Str, limit: Int, actual: Int, payable: Int) -> Owed {
  own_rate = match kind {
    "lunch" => @terms.lunch_rate
    "run" => @terms.run_rate
    else => none
  }

  cents = (Int(own_rate else @terms.rate) * payable + 30) / 60
  (file_by, may_be_later) = @deadline(date)
  Owed { date, kind, limit, actual, payable, cents, file_by, may_be_later }
}

fn Terms.planning_in(self, drawing: Str) -> Int {
  stretches_of(drawing, 'F').filter(length => length >= @shortest).sum()
}

fn World.expected(self) -> List<Owed> {
  spared = @without_covers()
  var owed = List<Owed>()
  for (monday, week_end) in [(0, 7), (7, 9)] {
    var workdays = List<Int>(), had = 0, had_or_paid = 0
    for index in monday..week_end {
      Drawing { letters: drawing, length } = @drawing(index) else continue
      date = 4 + index
      is_lunch_due = length >= @terms.day_with_lunch
      planning = @terms.planning_in(drawing)
      lunch = stretches_of(drawing, 'L').max() else 0
      var made_up_to = Int(@terms.daily)
      if @terms.pays_covers and spared.drawing(index) is some(otherwise) {
        made_up_to = max(made_up_to, @terms.planning_in(otherwise.letters))
      }

      if planning < made_up_to {
        owed.push(@owed(date, "daily", @terms.daily, planning, made_up_to - planning))
      }

      if is_lunch_due and lunch < @terms.lunch {
        owed.push(@owed(date, "lunch", @terms.lunch, lunch, @terms.lunch - lunch))
      }

      for run in teaching_runs(drawing, @terms.rest) {
        if run > @terms.run {
          owed.push(@owed(date, "run", @terms.run, run, run - @terms.run))
        }
      }

      workdays.push(date)
      had += planning
      had_or_paid += max(planning, made_up_to)
    }

    last_day = workdays.last() else continue
    promised = @terms.promised(workdays.size)
    if had < promised {
      owed.push(@owed(last_day, "weekly", promised, had, max(promised - had_or_paid, 0)))
    }
  }

  owed
}

test "the library finds what the model does" (world: World) {
  expect world.found() == world.expected()
}

// A wrong minute only changes a grievance when it's near one of the contract's limits.
test "the library rebuilds each day as the model draws it" (world: World) {
  roster = world.roster()
  for index in 0..world.days.size {
    drawn = workday.rebuild(roster, "Ann", january(4 + index)).map(day => {
      day.timeline.minutes[..day_length]
        .map(
          use => letter(
            is_teaching: use is :teaching,
            is_busy: use is :duty | :travel,
            is_lunch: use is :lunch,
            is_in_period: use is :free,
            is_in_day: use is :passing,
          )
        )
        .join("")
    })

    expect drawn == world.drawing(index)?.letters
  }
}

test "lunch is due from exactly the length of day that the model counts" (world: World) {
  roster = world.roster()
  for index in 0..world.days.size {
    length = world.drawing(index)?.length else continue
    for shortest_day_with_lunch in [length, length + 1] {
      // No lunch is this long, so each one that's due has a claim.
      contract = Contract { ..world.terms.contract(), lunch: day_length, shortest_day_with_lunch }
      is_due = grievance.find(roster, "Ann", contract).any(found => {
        found.shortfall.kind is :lunch and found.shortfall.date == january(4 + index)
      })

      expect is_due == (shortest_day_with_lunch == length)
    }
  }
}

// Whether some work that day overlaps work at the other site, or is never reached.
fn World.has_clash(self, index: Int) -> Bool {
  workplace = @workplace(index) else return false
  day = @days[index] else return false
  items = @items(index, day)
  places = @places(day, items, workplace)
  parts = items.filter(item => item.is_work())
  if parts.any(one => parts.any(other => one.site != other.site and one.times.meets(other.times))) {
    return true
  }

  assigned = @assigned(index, day)
  assigned.any(work => {
    left = work.parts(assigned)
    work.is_work()
      and not left.is_empty()
      and not left.any(part => places[part.times.start..part.times.end].has(part.site))
  })
}

test "the library warns of the days on which the model's work clashes" (world: World) {
  warned = warning.find(world.roster(), ["Ann"]).filter_map(found => match found {
    :double_booked(_, date, _, _) | :unreached_work(_, date, _) => date.day - 4
    else => none
  })

  expect warned == List.filled_by(world.days.size, at => at).filter(at => world.has_clash(at))
}
