// The command, which reads a folder of CSV files and prints what the library finds in them.
import cli
import io
import system
import time { Date }
import ./cases
import ./contract { Contract }
import ./contract_sheet
import ./day_view
import ./filing { Filings }
import ./filing_sheet
import ./grievance { Grievance }
import ./problem { Problem }
import ./report
import ./roster { Roster }
import ./roster_sheets { Sheets }
import ./spelling { spelling_key }
import ./status { Status }
import ./status_view
import ./warning { Warning }
import ./workday

// Finds the lost planning time, cut lunches and overlong teaching runs that a contract pays for.
type Command =
  | report(folder: cli.File, Report)                    // list shortfalls, pay and deadlines
  | day(folder: cli.File, teacher: Text, date: Date)    // show how one teacher's day went
  | status(folder: cli.File, day: Date, StatusOptions)  // list what's still to file and to be paid

data Report {
  teacher: Text?,  // only this teacher
  from: Date?,     // only grievances dated on or after this day
  to: Date?,       // only those dated on or before this day
  open_on: Date?,  // only those that can be filed on this day
  csv: Bool,       // print CSV for a spreadsheet
} where not (from is some(first) and to is some(last) and first > last), "--from is after --to"

data StatusOptions {
  teacher: Text?,  // only this teacher
  only: Text?,     // only cases with this status, such as "to file"
  csv: Bool,       // print CSV for a spreadsheet
}

Command is cli.Cli
StatusOptions is cli.Cli { teacher as "--teacher NAME", only as "--only STATUS" }

Report is cli.Cli {
  teacher as "--teacher NAME", from as "--from DATE", to as "--to DATE", open_on as "--open-on DATE"
}

fn read_contract(folder: Path) -> Contract {
  contract_sheet.parse(io.read_text("{folder}/contract.csv"))
}

fn read_roster(folder: Path) -> Roster {
  roster_sheets.parse(Sheets {
    bells: io.read_text("{folder}/bells.csv"),
    calendar: io.read_text("{folder}/calendar.csv"),
    assignments: io.read_text("{folder}/assignments.csv"),
    duties: io.read_text("{folder}/duties.csv"),
    travel: io.read_text("{folder}/travel.csv"),
  })
}

fn read_filings(folder: Path, roster: Roster) -> Filings {
  text = io.read_text("{folder}/filings.csv") catch io.Error { reason: :missing, .. } { "" }
  filing_sheet.parse(text, roster)
}

fn teacher_named(typed: Str, roster: Roster) -> Text {
  names = roster.teacher_names()
  names.first_where(name => spelling_key(name) == spelling_key(typed))
    else fail Problem.unknown_teacher(typed)
}

fn chosen_teachers(typed: Text?, roster: Roster) -> List<Text> {
  if typed is some(name) { [teacher_named(name, roster)] } else { roster.teacher_names() }
}

// The dates only choose among finished grievances, so they can't make a week look short.
fn Report.includes(self, found: Grievance) -> Bool {
  date = found.shortfall.date
  if @from is some(first) and date < first { return false }
  if @to is some(last) and date > last { return false }
  today = @open_on else return true
  date <= today and not found.deadline.has_passed(today)
}

data Answer { text: Text, warnings: List<Warning> = [] }

fn run_report(folder: Path, options: Report) -> Answer {
  contract = read_contract(folder)
  roster = read_roster(folder)
  teachers = chosen_teachers(options.teacher, roster)
  grievances = teachers.flat_map(teacher => {
    grievance.find(roster, teacher, contract).filter(found => options.includes(found))
  })

  text = if options.csv { report.as_csv(grievances) } else { report.as_tables(grievances) }
  Answer { text, warnings: warning.find(roster, teachers) }
}

fn run_day(folder: Path, typed_name: Str, date: Date) -> Text {
  contract = read_contract(folder)
  roster = read_roster(folder)
  teacher = teacher_named(typed_name, roster)
  day = workday.rebuild(roster, teacher, date) else fail Problem.not_a_workday(teacher, date)
  day_view.describe(teacher, day, contract)
}

// cli could read a Status itself, but its message wouldn't say what was typed.
fn status_named(typed: Str) -> Status {
  Status.all.first_where(known => known.title == spelling_key(typed)) else {
    titles = Status.all.map(known => known.title).join(", ")
    message = "--only must be one of {titles}, and not \"{typed}\""
    fail cli.invalid("planning-time", system.unquoted_line(message))
  }
}

fn run_status(folder: Path, day: Date, options: StatusOptions) -> Answer {
  only = options.only.map(typed => status_named(typed))
  contract = read_contract(folder)
  roster = read_roster(folder)
  filings = read_filings(folder, roster)
  teachers = chosen_teachers(options.teacher, roster)
  var shown = teachers.flat_map(teacher => cases.find(roster, teacher, contract, filings, day))
  if only is some(wanted) { shown.retain(case => case.status() == wanted) }

  text = if options.csv { status_view.as_csv(shown) } else { status_view.as_tables(shown) }
  Answer { text, warnings: warning.find(roster, teachers) }
}

fn run(command: Command) {
  answer = match command {
    :report(folder, options) => run_report(folder.path(), options)
    :day(folder, teacher, date) => Answer { text: run_day(folder.path(), teacher, date) }
    :status(folder, day, options) => run_status(folder.path(), day, options)
  }

  // The warnings come last, so that a long report doesn't push them off the screen.
  io.write_stdout(answer.text)
  for found in answer.warnings {
    Log.line("planning-time: warning: {system.unquoted_line("{found}")}")
  }
}

fn main() -> u8 {
  command = cli.read<Command>("planning-time") catch error { return cli.report(error) }
  run(command) catch error {
    return match error {
      cli.Error(mistake) => cli.report(mistake)
      else => io.report(1, "planning-time: {system.unquoted_line("{error}")}")
    }
  }

  0
}
