// Runs the real command on a simulated machine. Its input is always the folder school/, which is
// either a copy of example/ or a small school that the test describes.
import server/scenarios { CommandResult, read_file, run_command, write_file }
import ../main

pub const example = embed "../../example/"

// Copies example/, apart from the file named `without`.
pub fn with_example(without: Str = "", scene: fn()) {
  scenarios.run(main.main, autostart: false, () => {
    for (name, contents) in example {
      if name != without { write_file("school/{name}", contents) }
    }

    scene()
  })
}

// Each list has the rows of one file, in the columns that `with_school` gives it.
pub data School {
  bells: List<Text>,
  assignments: List<Text>,
  duties: List<Text> = [],
  travel: List<Text> = [],
  days: List<Int> = [11],  // These days of January 2027 use the schedule named regular.
  contract: List<Text> = usual_terms,
}

// They pay a dollar a minute.
pub const usual_terms: List<Text> = [
  "daily_planning,50",
  "shortest_planning,20",
  "lunch,30",
  "hourly_rate,60",
  "filing_window,10 school days",
]

pub fn with_school(school: School, scene: fn()) {
  scenarios.run(main.main, autostart: false, () => {
    write_sheet("bells.csv", "building,schedule,period,start,end,all_staff", school.bells)
    write_sheet("calendar.csv", "date,schedule", school.days.map(day => "2027-01-{day},regular"))
    write_sheet("assignments.csv", "teacher,building,activity,period,start,end", school.assignments)
    write_sheet("duties.csv", "teacher,date,building,activity,period,start,end", school.duties)
    write_sheet("travel.csv", "from,to,minutes", school.travel)
    write_sheet("contract.csv", "term,value", school.contract)
    scene()
  })
}

// Expects the command to succeed, and to print just this output and these warnings.
pub fn School.check(self, command: Str, stdout: Str, warnings: [Str] = []) {
  with_school(self, () => { expect run_command(command) == warned(stdout, warnings) })
}

// Ann has just the usual 50 minutes of planning on regular bells, and 30 on the schedule named
// late.
pub fn anns_school() -> School {
  School {
    bells: [
      "High,regular,1,8:00,8:50,", "High,regular,2,8:55,9:45,", "High,regular,L,9:50,10:20,",
      "High,late,1,8:40,9:10,", "High,late,2,9:15,9:45,", "High,late,L,9:50,10:20,",
    ],
    assignments: ["Ann,High,class,1,,", "Ann,High,lunch,L,,"],
  }
}

// Lund is free in period 2 at High, which is 15 minutes from Annex, from January 11 to 15.
pub fn lunds_school(take duties: List<Text> = []) -> School {
  School {
    bells: [
      "High,regular,1,8:00,8:50,", "High,regular,2,8:55,9:45,", "High,regular,3,9:50,10:40,",
      "High,regular,Lunch,10:45,11:15,", "Annex,regular,1,8:00,8:50,", "Annex,regular,2,8:55,9:45,",
    ],
    assignments: ["Lund,High,class,1,,", "Lund,High,class,3,,", "Lund,High,lunch,Lunch,,"],
    duties,
    travel: ["High,Annex,15"],
    days: [11, 12, 13, 14, 15],
    contract: [
      "daily_planning,50",
      "shortest_planning,20",
      "hourly_rate,60.00",
      "filing_window,1 school days",
    ],
  }
}

// Okafor teaches these periods at High on the example's bells, from January 11 to 26, for $42 an
// hour. The rows of `duties` leave out the teacher.
pub fn okafors_school(periods: [Int], terms: [Str], duties: [Str]) -> School {
  School {
    bells: example_rows("bells.csv"),
    assignments: periods.map(period => "Okafor,High,class,{period},,")
      + ["Okafor,High,lunch,Lunch,,"],
    duties: duties.map(row => "Okafor,{row}"),
    travel: example_rows("travel.csv"),
    days: [11, 12, 13, 14, 15, 19, 20, 21, 22, 25, 26],
    contract: ["shortest_planning,20", "hourly_rate,42.00", "lunch,30"]
      + terms.map(term => "{term}"),
  }
}

fn example_rows(name: Str) -> List<Text> {
  (_, contents) = example.first_where(file => file.0 == name) else panic("it's in the example")
  contents.utf8_lossy().lines()[1..].map(row => "{row}")
}

pub fn write_sheet(name: Str, header: Str, rows: [Text]) {
  write_file("school/{name}", "{header}\n{rows.map(row => "{row}\n").join("")}")
}

pub fn write_filings(rows: Str) {
  write_sheet("filings.csv", "teacher,date,claim,event,on,amount,note", [rows])
}

pub fn contents_of(name: Str) -> Text { read_file("school/{name}") else panic("it was written") }

pub fn add_row(name: Str, row: Str) { write_file("school/{name}", "{contents_of(name)}{row}\n") }

pub fn replace_in(name: Str, before: Str, after: Str) {
  write_file("school/{name}", contents_of(name).replace(before, after))
}

// Returns the first line of Okafor's report, which says what's owed.
pub fn okafors_title(options: Str) -> Text {
  run_command("report school --teacher Okafor {options}").stdout.lines()[0]
}

pub fn failure(message: Str) -> CommandResult {
  CommandResult { exit_code: 1, stderr: "planning-time: {message}\n" }
}

pub fn warned(stdout: Str, warnings: [Str]) -> CommandResult {
  CommandResult {
    stdout,
    stderr: warnings.map(line => "planning-time: warning: {line}\n").join(""),
  }
}

// A row for the example's duties.csv, which Okafor can't reach, and the warning that it gets.
pub const hall_duty = "Okafor,2027-01-13,Middle,,9:00,9:20,duty,hall"
pub const hall_duty_warning = "on 2027-01-13, Okafor has both class (Algebra) 08:55-09:45 at High and duty (hall) 09:00-09:20 at Middle. Check their buildings, dates and times."
