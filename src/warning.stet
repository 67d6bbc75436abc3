// Finds likely typos in the supplied facts. Each could be meant, so none is refused or corrected.
import time { Date }
import ./district { Building }
import ./itinerary { Itinerary }
import ./roster { Assignment, Commitment, Roster }

pub type Warning =
  | no_lunch(teacher: Text)
  | stray_rotation(rotation: Text, first_date: Date)
  | stray_periods(building: Text, schedule: Text, lacking: List<Text>, stray: List<Text>)
  | stray_schedule(building: Text, schedule: Text)
  | unreached_work(teacher: Text, date: Date, work: Commitment)
  | double_booked(teacher: Text, date: Date, first: Commitment, second: Commitment)

pub Warning is Shown {
  fn text(self) -> Text {
    match self {
      :no_lunch(teacher) => "{teacher} has no lunch in assignments.csv. "
        + "Check the spelling of the name, and that their lunch is listed."
      :stray_rotation(rotation, date) =>
        "no assignment names the rotation \"{rotation}\", first used on {date}. "
          + "Check its spelling in calendar.csv."
      :stray_periods(building, schedule, lacking, stray) =>
        "the {schedule} schedule at {building} lacks {quoted(lacking)}, and has {quoted(stray)}, "
          + "which no assignment or other schedule there has. "
          + "Check the names of its periods in bells.csv."
      :stray_schedule(building, schedule) =>
        "no date uses the schedule \"{schedule}\" at {building}, and a schedule in use there has "
          + "none of its periods. Check its spelling in bells.csv."
      :unreached_work(teacher, date, work) =>
        "on {date}, {teacher} never reaches {described(work)}. Check its building, date and time."
      :double_booked(teacher, date, first, second) =>
        "on {date}, {teacher} has both {described(first)} and {described(second)}. "
          + "Check their buildings, dates and times."
    }
  }
}

fn quoted(names: [Text]) -> Text { names.map(name => "\"{name}\"").join(", ") }

fn described(work: Commitment) -> Text { "{work.task.title()} {work.span} at {work.task.building}" }

// Lists the warnings about the calendar and the bells, and then those about each of `teachers`. It
// only fails where `grievance.find` would for one of them.
pub fn find(roster: Roster, teachers: [Text]) -> List<Warning> {
  assignments = roster.teacher_names().flat_map(name => copy roster.assignments(name))
  var warnings = stray_rotations(roster, assignments)
  for name, building in roster.district.buildings {
    warnings.append(stray_periods(name, building, assignments))
    warnings.append(stray_schedules(name, building))
  }

  for teacher in teachers {
    if not roster.assignments(teacher).any(assignment => assignment.task.activity is :lunch) {
      warnings.push(:no_lunch(teacher))
    }

    warnings.append(
      roster.district.calendar.days.filter_map(date => clash_on(date, roster, teacher))
    )
  }

  warnings
}

fn stray_rotations(roster: Roster, assignments: [Assignment]) -> List<Warning> {
  named = Set.of(assignments.flat_map(assignment => assignment.rotations))
  if named.is_empty() { return [] }

  var first_dates = Map<Text, Date>()
  for date in roster.district.calendar.days {
    for _, building in roster.district.buildings {
      rotation = building.days.get(date)?.rotation else continue
      if not named.has(rotation) and not first_dates.has(rotation) { first_dates[rotation] = date }
    }
  }

  first_dates.map((rotation, date) => Warning.stray_rotation(rotation, date))
}

// A schedule may drop a period or add one. If it does both, they may be one period spelled two
// ways.
fn stray_periods(name: Str, building: Building, assignments: [Assignment]) -> List<Warning> {
  var named = List<Text>()
  for assignment in assignments {
    if assignment.task.building == name and assignment.task.slot is :period(period) {
      named.push_unique(period)
    }
  }

  var warnings = List<Warning>()
  for schedule, periods in building.schedules {
    if not building.days.any((_, day) => day.schedule == schedule) { continue }

    lacking = named.filter(wanted => not periods.any(period => period.name == wanted))
    stray = periods.filter(period => {
      not period.is_all_staff
        and not named.has(period.name)
        and building.schedules.count((_, bells) => bells.any(bell => bell.name == period.name)) == 1
    })

    if lacking.is_empty() or stray.is_empty() { continue }
    warnings.push(:stray_periods(name, schedule, lacking, stray.map(period => period.name)))
  }

  warnings
}

// A row with a misspelled schedule makes one that no date uses, and takes its period out of the
// real one.
fn stray_schedules(name: Str, building: Building) -> List<Warning> {
  in_use = Set.of(building.days.map((_, day) => day.schedule))
  building.schedules.filter_map((schedule, periods) => {
    if in_use.has(schedule) { return none }

    names = Set.of(periods.map(period => period.name))
    is_spare = in_use.all(used => building.schedules[used].any(period => names.has(period.name)))
    if is_spare { none } else { Warning.stray_schedule(name, schedule) }
  })
}

// A day gets one warning, however much is wrong with it.
fn clash_on(date: Date, roster: Roster, teacher: Str) -> Warning? {
  workplace = try roster.workplace(teacher, date)
  commitments = roster.commitments(teacher, date)
  for first in commitments {
    if commitments.first_where(other => is_double_booking(first, other)) is some(second) {
      return :double_booked(teacher, date, first, second)
    }
  }

  // A class that stops for lunch is in parts, and reaching any of them will do.
  itinerary = Itinerary(commitments, workplace, roster.district, date)
  unreached = try commitments.first_where(work => {
    work.task.activity.is_work
      and not commitments.any(part => part.task == work.task and itinerary.has_done(part))
  })

  :unreached_work(teacher, date, unreached)
}

fn is_double_booking(first: Commitment, second: Commitment) -> Bool {
  first.span.overlaps(second.span)
    and first.task.activity.is_work
    and second.task.activity.is_work
    and first.task.building != second.task.building
}
