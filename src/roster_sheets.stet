// Reads a district and its teachers from the sheets that a representative keeps.
import time { Date }
import unicode
import ./district { District, Period, SchoolDay }
import ./roster { Activity, Assignment, Roster, Slot, Task, Weekday }
import ./sheet { Row, SheetError }
import ./spelling { spelling_key }

// The text of each CSV file.
pub data Sheets {
  bells: Text,
  calendar: Text,
  assignments: Text,
  duties: Text = "",  // The one-time tasks.
  travel: Text = "",
}

pub fn parse(sheets: Sheets) -> Roster {
  var names = Names {}, district = District()
  read_bells(sheets.bells, edit names, edit district)
  read_calendar(sheets.calendar, edit names, edit district)
  if district.calendar.days.is_empty() { fail lists_no("calendar.csv", "school days") }
  read_travel(sheets.travel, edit names, edit district)

  var roster = Roster(district)
  read_assignments(sheets.assignments, edit names, edit roster)
  if roster.teacher_names().is_empty() { fail lists_no("assignments.csv", "teachers") }
  read_one_time_tasks(sheets.duties, edit names, edit roster)
  roster
}

fn lists_no(file_name: Str, things: Str) -> SheetError {
  SheetError { sheet: file_name, line: none, message: "it lists no {things}" }
}

// Gives each name the spelling that came first. Otherwise one teacher could
// become two, each with plenty of free time.
type Names { spellings: Map<Text, Text> = Map() }

fn Names.spelling(edit self, name: Str) -> Text {
  @spellings.get_or_insert(spelling_key(name), name)
}

fn Names.cell(edit self, row: Row, column: Str) -> Text { @spelling(row.text(column)) }

fn read_bells(text: Str, edit names: Names, edit district: District) {
  for row in sheet.rows("bells.csv", text, [
    "building", "schedule", "period", "start", "end", "all_staff",
  ]) {
    building = names.cell(row, "building")
    schedule = names.cell(row, "schedule")
    is_all_staff =
      row.has("all_staff") and row.parse("all_staff", "yes or no", cell => cell.to_bool())
    period = Period { name: names.cell(row, "period"), span: row.span(), is_all_staff }
    district.add_period(building, schedule, period) catch problem { fail row.error("{problem}") }
  }
}

// A row with no building is for each one that has no row of its own on that date.
fn read_calendar(text: Str, edit names: Names, edit district: District) {
  var entries = Map<(Date, Text), Row>()
  for row in sheet.rows("calendar.csv", text, ["date", "schedule", "building", "rotation"]) {
    key = (row.date("date"), names.spelling(row.optional("building") else ""))
    if entries.has(key) { fail row.error("{key.0} is already listed") }
    entries[key] = row
  }

  for (date, named), row in entries {
    schedule = names.cell(row, "schedule")
    buildings: List<Text> = if named.is_empty() {
      district.buildings.keys().filter(building => not entries.has((date, building)))
    } else {
      [named]
    }

    is_closed = spelling_key(schedule) == "closed"
    var day = SchoolDay { schedule }
    if row.has("rotation") and not is_closed {
      day.rotation = row.parse("rotation", "one word such as A", parse_rotation)
    }

    for building in buildings {
      {
        if is_closed {
          district.check_building(building)
        } else {
          district.open(building, date, day)
        }
      } catch problem {
        fail row.error("{problem}")
      }
    }
  }
}

fn read_travel(text: Str, edit names: Names, edit district: District) {
  for row in sheet.rows("travel.csv", text, ["from", "to", "minutes"]) {
    from = names.cell(row, "from")
    to = names.cell(row, "to")
    minutes = row.minutes("minutes")
    district.add_route(from, to, minutes) catch problem { fail row.error("{problem}") }
  }
}

const task_columns: [Str] = ["teacher", "building", "activity", "period", "start", "end"]

fn read_assignments(text: Str, edit names: Names, edit roster: Roster) {
  columns = task_columns + ["weekdays", "rotations", "first_day", "last_day"]
  for row in sheet.rows("assignments.csv", text, columns) {
    teacher = names.cell(row, "teacher")
    var assignment = Assignment { task: read_task(row, edit names) }
    if row.has("weekdays") {
      assignment.weekdays = row.parse("weekdays", "like Mon Wed Fri", parse_weekdays)
    }

    if row.has("rotations") { assignment.rotations = list_items(row.text("rotations")) }
    if row.has("first_day") { assignment.first_day = row.date("first_day") }
    if row.has("last_day") { assignment.last_day = row.date("last_day") }
    roster.assign(teacher, assignment) catch problem { fail row.error("{problem}") }
  }
}

fn read_one_time_tasks(text: Str, edit names: Names, edit roster: Roster) {
  for row in sheet.rows("duties.csv", text, task_columns + ["date"]) {
    teacher = names.cell(row, "teacher")
    date = row.date("date")
    task = read_task(row, edit names)
    roster.add_one_time_task(teacher, date, task) catch problem { fail row.error("{problem}") }
  }
}

fn read_task(row: Row, edit names: Names) -> Task {
  if row.has("period") == (row.has("start") or row.has("end")) {
    fail row.error("give either a period, or a start and an end")
  }

  slot: Slot = if row.has("period") {
    :period(names.cell(row, "period"))
  } else {
    :clock(row.span())
  }

  activity = row.parse(
    "activity",
    "class, cover, duty, lunch or planning",
    cell => Activity.from_name(cell.lower_ascii()),
  )
  Task { building: names.cell(row, "building"), slot, activity, note: row.optional("note") else "" }
}

const weekday_names: [Str] = [
  "monday", "tuesday", "wednesday", "thursday", "friday", "saturday", "sunday",
]

// Any abbreviation will do that fits only one day.
fn parse_weekdays(text: Str) -> List<Weekday>? {
  var weekdays = List<Weekday>()
  for word in list_items(text) {
    [name] = weekday_names.filter(name => name.starts_with(word)) else return none
    weekdays.push(1 + try weekday_names.find(name))
  }

  weekdays
}

// Assignments list rotations by the word, so none would be held on a day that had two.
fn parse_rotation(text: Str) -> Text? {
  [rotation] = list_items(text) else return none
  rotation
}

fn list_items(text: Str) -> List<Text> { unicode.words(text.replace(",", " ")).map(spelling_key) }
