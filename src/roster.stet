// What each teacher is assigned to, and when that falls on a given day's bells.
import time { Date }
import ./clock { Span }
import ./district { District }
import ./problem { Problem }
import ./timeline { Use }

// Planning needn't be assigned, since any free period counts. Assigning it says where it's spent.
pub table Activity | use: Use  | is_work: Bool {
  class            | :teaching | true
  cover            | :teaching | true
  duty             | :duty     | true
  lunch            | :lunch    | false
  planning         | :free     | false
}

// A period moves with the bells, and a clock time doesn't.
pub type Slot = period(Text) | clock(Span)

pub data Task { building: Text, slot: Slot, activity: Activity, note: Text = "" }

pub fn Task.title(self) -> Text {
  if @note.is_empty() { @activity.name } else { "{@activity.name} ({@note})" }
}

// Monday is 1.
pub type Weekday = Int where 1 <= it <= 7

// A task that recurs. An empty list of weekdays or of rotations means all of them.
pub data Assignment {
  task: Task,
  weekdays: List<Weekday> = [],
  rotations: List<Text> = [],
  first_day: Date? = none,
  last_day: Date? = none,
}

// A task at the time when it really took place. It comes from an assignment, or else is a one-time
// task, which is a row of duties.csv and may have any activity.
pub data Commitment { task: Task, span: Span, is_one_time: Bool }

pub fn Commitment.is_one_time_cover(self) -> Bool { @is_one_time and @task.activity is :cover }

type Teacher {
  assignments: List<Assignment> = [],
  one_time_tasks: Map<Date, List<Commitment>> = Map(),
}

// A roster owns its district, so the bells can't change once tasks have been checked against them.
pub type Roster { pub readonly district: District, teachers: Map<Text, Teacher> }

pub fn Roster.new(take district: District) -> Roster { Roster { district, teachers: Map() } }

// A teacher exists once they have an assignment.
pub fn Roster.assign(edit self, teacher: Str, take assignment: Assignment) {
  assignment.check(@district)
  @teachers.get_or_insert(teacher, Teacher {}).assignments.push(assignment)
}

// The teacher has to have an assignment on that day already.
pub fn Roster.add_one_time_task(edit self, teacher: Str, date: Date, take task: Task) {
  task.check(@district)
  if @district.school_day(task.building, date) is none { fail Problem.closed(task.building, date) }
  if @workplace(teacher, date) is none { fail Problem.not_a_workday(teacher, date) }
  span = task.span_on(date, @district) else fail Problem.period_not_held(task.building, date)

  @teachers[teacher].one_time_tasks.get_or_insert(date, [])
    .push(Commitment { task, span, is_one_time: true })
}

pub fn Roster.teacher_names(self) -> List<Text> { @teachers.keys().sorted() }

pub fn Roster.check_teacher(self, name: Str) { _ = @teacher(name) }

pub fn Roster.assignments(self, teacher: Str) -> [Assignment] { @teacher(teacher).assignments }

// Returns a building where the teacher is due, or none if it isn't one of their workdays. A teacher
// is still due on a day whose bell schedule drops all of their periods.
//
// Periods come before clock times, and duties by the clock last, so that a regular evening duty
// doesn't decide where the day is spent.
pub fn Roster.workplace(self, teacher: Str, date: Date) -> Str? {
  claim if succeeds { (result is not none) == @is_workday(teacher, date) }

  best = try @teacher(teacher).assignments.min_by(assignment => {
    (
      not assignment.applies_on(date, @district),
      match assignment.task.slot {
        :period(_) => (0, 0)
        :clock(span) => (if assignment.task.activity is :duty { 2 } else { 1 }, span.start)
      },
    )
  })

  if best.applies_on(date, @district) { best.task.building } else { none }
}

pub spec fn Roster.is_workday(self, name: Str, date: Date) -> Bool {
  @teachers.get(name) is some(teacher)
    and teacher.assignments.any(assignment => assignment.applies_on(date, @district))
}

// Returns the teacher's school day, from the earliest first bell to the latest last bell of their
// own buildings.
pub fn Roster.school_hours(self, teacher: Str, workplace: Str, date: Date) -> Span {
  claim if succeeds {
    every minute: Int {
      result.covers(minute) == @is_in_school_day(teacher, workplace, date, minute)
    }
  }

  buildings = @own_buildings(teacher, workplace, date)
  @district.hours(buildings, date) else panic("the workplace is open")
}

// Lists the workplace, and each building where an assignment begins before the last bell.
fn Roster.own_buildings(self, teacher: Str, workplace: Str, date: Date) -> List<Text> {
  claim if succeeds {
    every building: Text {
      result.has(building) == @is_own_building(teacher, workplace, date, building)
    }
  }

  var buildings: List<Text> = [workplace]
  for assignment in @teacher(teacher).assignments {
    building = assignment.task.building
    if not buildings.has(building)
        and assignment.applies_on(date, @district)
        and assignment.task.span_on(date, @district) is some(span)
        and span.start < @district.last_bell(building, date) {
      buildings.push(building)
    }
  }

  buildings
}

pub spec fn Roster.is_in_school_day(
  self,
  name: Str,
  workplace: Str,
  date: Date,
  minute: Int,
) -> Bool {
  (any building: Text {
    @is_own_building(name, workplace, date, building)
      and @district.periods(building, date).any(period => period.span.start <= minute)
  })
    and any building: Text {
      @is_own_building(name, workplace, date, building)
        and @district.periods(building, date).any(period => minute < period.span.end)
    }
}

pub spec fn Roster.is_own_building(
  self,
  name: Str,
  workplace: Str,
  date: Date,
  building: Str,
) -> Bool {
  teacher = @teachers.get(name) else return false
  building == workplace or teacher.assignments.any(assignment => {
    assignment.task.building == building
      and assignment.applies_on(date, @district)
      and assignment.task.span_on(date, @district) is some(span)
      and @district.periods(building, date).any(period => span.start < period.span.end)
  })
}

// Lists the day's assignments and one-time tasks, in the order in which they start.
pub fn Roster.commitments(self, name: Str, date: Date) -> List<Commitment> {
  // Nothing is dropped or made up, and a class only gives way to lunch.
  claim if succeeds {
    every activity: Activity {
      every minute: Int {
        accounts_for(result, activity, minute, @is_assigned(name, date, activity, minute))
      }
    }
  }

  claim if succeeds {
    every later in 1..result.size { result[later - 1].span.start <= result[later].span.start }
  }

  teacher = @teacher(name)
  var commitments = List<Commitment>()
  for at, assignment in teacher.assignments {
    invariant every activity: Activity {
      every minute: Int {
        is_due(activity, minute, commitments)
          == assigns(teacher.assignments[..at], date, @district, activity, minute)
      }
    }

    if assignment.applies_on(date, @district)
        and assignment.task.span_on(date, @district) is some(span) {
      commitments.push(Commitment { task: assignment.task, span, is_one_time: false })
    }
  }

  if teacher.one_time_tasks.get(date) is some(one_time) { commitments.extend(one_time) }
  break_for_lunch(edit commitments)
  commitments.sort_by(commitment => (commitment.span.start, commitment.span.end))
  commitments
}

// Whether an assignment or a one-time task gives the teacher this activity at that minute.
pub spec fn Roster.is_assigned(
  self,
  name: Str,
  date: Date,
  activity: Activity,
  minute: Int,
) -> Bool {
  teacher = @teachers.get(name) else return false
  assigns(teacher.assignments, date, @district, activity, minute)
    or (teacher.one_time_tasks.get(date) is some(one_time) and is_due(activity, minute, one_time))
}

spec fn assigns(
  assignments: [Assignment],
  date: Date,
  district: District,
  activity: Activity,
  minute: Int,
) -> Bool {
  assignments.any(assignment => {
    assignment.task.activity == activity
      and assignment.applies_on(date, district)
      and assignment.task.span_on(date, district) is some(span)
      and span.covers(minute)
  })
}

pub spec fn is_due(activity: Activity, minute: Int, commitments: [Commitment]) -> Bool {
  commitments.any(held => held.span.covers(minute) and held.task.activity == activity)
}

pub spec fn accounts_for(
  commitments: [Commitment],
  activity: Activity,
  minute: Int,
  is_assigned: Bool,
) -> Bool {
  is_due(activity, minute, commitments) == is_assigned
    or (is_assigned and activity is :class and is_due(:lunch, minute, commitments))
}

// A bell schedule often puts lunch inside one long period, whose class stops for it.
fn break_for_lunch(edit commitments: List<Commitment>) {
  claim every activity: Activity {
    every minute: Int {
      accounts_for(commitments, activity, minute, is_due(activity, minute, old commitments))
    }
  }

  if commitments.any(class => commitments.any(lunch => class.is_class_around(lunch))) {
    commitments = commitments.flat_map(commitment => commitment.parts_among(commitments))
  }
}

// Returns what's left of a commitment once it has stopped for any lunches.
fn Commitment.parts_among(self, others: [Commitment]) -> List<Commitment> {
  claim every part in result { part.task.activity == @task.activity }
  claim every minute: Int {
    result.any(part => part.span.covers(minute))
      == (@span.covers(minute)
        and not others.any(lunch => @is_class_around(lunch) and lunch.span.covers(minute)))
  }

  var parts: List<Span> = [@span]
  for at, lunch in others {
    invariant every minute: Int {
      parts.any(part => part.covers(minute))
        == (@span.covers(minute)
          and not others[..at].any(done => @is_class_around(done) and done.span.covers(minute)))
    }

    if @is_class_around(lunch) { parts = parts.flat_map(part => part.without(lunch.span)) }
  }

  parts.map(span => Commitment { ..self, span })
}

fn Commitment.is_class_around(self, lunch: Commitment) -> Bool {
  @task.activity is :class
    and lunch.task.activity is :lunch
    and @task.building == lunch.task.building
    and @span != lunch.span
    and @span.surrounds(lunch.span)
}

fn Roster.teacher(self, name: Str) -> read Teacher {
  @teachers.get(name) else fail Problem.unknown_teacher(name)
}

fn Assignment.is_within_dates(self, date: Date) -> Bool {
  (@first_day else date) <= date and date <= (@last_day else date)
}

fn Assignment.applies_on(self, date: Date, district: District) -> Bool {
  if not @is_within_dates(date) { return false }
  day = district.school_day(@task.building, date) else return false
  (@weekdays.is_empty() or @weekdays.has(date.weekday()))
    and (@rotations.is_empty() or (day.rotation is some(rotation) and @rotations.has(rotation)))
}

// Returns none if that day's bell schedule drops the task's period.
fn Task.span_on(self, date: Date, district: District) -> Span? {
  match @slot {
    :period(name) =>
      district.periods(@building, date).first_where(period => period.name == name)?.span
    :clock(span) => span
  }
}

// A misspelled name would otherwise drop the task from every day, and its time would look free.
fn Task.check(self, district: District) {
  building = district.buildings.get(@building) else fail Problem.unknown_building(@building)
  match @slot {
    :period(name) => {
      is_known = building.schedules.any((_, periods) => periods.any(period => period.name == name))
      if not is_known { fail Problem.unknown_period(@building, name) }
    }
    :clock(_) => if @activity is :planning { fail Problem.planning_by_clock }
  }
}

fn Assignment.check(self, district: District) {
  @task.check(district)
  if @first_day is some(first) and not @is_within_dates(first) { fail Problem.ends_before_start }
  if @rotations.is_empty() { return }

  days = district.buildings[@task.building].days
  for rotation in @rotations {
    if not days.any((_, day) => day.rotation == rotation) {
      fail Problem.unknown_rotation(@task.building, rotation)
    }
  }

  for date, day in days {
    if day.rotation is none and @is_within_dates(date) {
      fail Problem.missing_rotation(@task.building, date)
    }
  }
}
