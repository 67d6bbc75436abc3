// The command, which reads a folder of CSV files and prints what the library finds in them.
import cli
import io
import system
import ./contract_sheet
import ./grievance
import ./report
import ./roster { Roster }
import ./roster_sheets { Sheets }

// Finds the lost planning time, cut lunches and overlong teaching runs that a contract pays for.
type Command =
  | report(folder: cli.File)  // list shortfalls, the pay owed and the last days to file

Command is cli.Cli

fn read_roster(folder: Path) -> Roster {
  roster_sheets.parse(Sheets {
    bells: io.read_text("{folder}/bells.csv"),
    calendar: io.read_text("{folder}/calendar.csv"),
    assignments: io.read_text("{folder}/assignments.csv"),
    duties: io.read_text("{folder}/duties.csv"),
    travel: io.read_text("{folder}/travel.csv"),
  })
}

fn run_report(folder: Path) -> Text {
  contract = contract_sheet.parse(io.read_text("{folder}/contract.csv"))
  roster = read_roster(folder)
  report.as_tables(
    roster.teacher_names().flat_map(teacher => grievance.find(roster, teacher, contract))
  )
}

fn main() -> u8 {
  command = cli.read<Command>("planning-time") catch error { return cli.report(error) }
  io.write_stdout(match command {
    :report(folder) => run_report(folder.path())
  }) catch error {
    return io.report(1, "planning-time: {system.unquoted_line("{error}")}")
  }

  0
}
