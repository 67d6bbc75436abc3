// Reads contract.csv, which has a row for each term.
import ./calendar { DayCount, FilingWindow }
import ./contract { Contract, CoverPay, HourlyRate, ShortWeeks, WeekMinutes, Workdays }
import ./sheet { Row, SheetError, parse_money }

const file_name = "contract.csv"

pub fn parse(text: Str) -> Contract {
  var terms = Map<Text, Row>()
  for row in sheet.rows(file_name, text, ["term", "value"]) {
    term = row.text("term").lower_ascii()
    if terms.has(term) { fail row.error("{term} is already given") }
    terms[term] = row
  }

  var contract = Contract {
    shortest_planning: required(terms, "shortest_planning").minutes("value"),
    hourly_rate: rate(required(terms, "hourly_rate")),
    filing_window: required(terms, "filing_window")
      .parse("value", "like 10 school days or 30 calendar days", parse_window),
  }

  // These are kept aside until the terms that they depend on have been read.
  var short_weeks = contract.short_weeks, longest_run = contract.longest_run
  for term, row in terms {
    match term {
      "shortest_planning" | "hourly_rate" | "filing_window" => {}
      "daily_planning" => contract.daily_planning = row.minutes("value")
      "weekly_planning" => contract.weekly_planning =
        row.parse("value", "a number of minutes that fits in a week", parse_week_minutes)
      "full_week" => contract.full_week = row.parse("value", "1 to 7 days", parse_workdays)
      "short_weeks" => short_weeks =
        row.parse("value", "unreduced, prorated or a list like 4=200 3=150", parse_short_weeks)
      "cover_pay" => contract.cover_pay =
        row.parse("value", "shortfall or always", cell => CoverPay.from_name(cell.lower_ascii()))
      "lunch" => contract.lunch = row.minutes("value")
      "shortest_day_with_lunch" => contract.shortest_day_with_lunch = row.minutes("value")
      "longest_run" => longest_run = row.minutes("value")
      "shortest_break" => contract.shortest_break = row.minutes("value")
      "lunch_hourly_rate" => contract.lunch_hourly_rate = rate(row)
      "run_hourly_rate" => contract.run_hourly_rate = rate(row)
      else => fail row.error("there's no term named {term}")
    }
  }

  // Otherwise passing time would end each run, and none would ever be found too long.
  if terms.has("longest_run") { _ = required(terms, "shortest_break") }

  if not short_weeks.fits(contract.full_week, contract.weekly_planning) {
    fail terms["short_weeks"].error(
      "a short week needs fewer days than a full one, and no more minutes"
    )
  }

  Contract { ..contract, short_weeks, longest_run }
}

fn required(terms: Map<Text, Row>, term: Str) -> read Row {
  terms.get(term)
    else fail SheetError { sheet: file_name, line: none, message: "{term} is missing" }
}

fn rate(row: Row) -> HourlyRate {
  row.parse("value", "an amount such as 42.50", cell => HourlyRate.of(try parse_money(cell)))
}

fn parse_week_minutes(text: Str) -> WeekMinutes? { WeekMinutes.of(try text.to_int()) }

fn parse_workdays(text: Str) -> Workdays? { Workdays.of(try text.to_int()) }

fn parse_window(text: Str) -> FilingWindow? {
  lower = text.lower_ascii()
  [number, kind, "day" | "days"] = lower.words().list() else return none
  days = try DayCount.of(try number.to_int())
  match kind {
    "school" => :school_days(days)
    "calendar" => :calendar_days(days)
    else => none
  }
}

fn parse_short_weeks(text: Str) -> ShortWeeks? {
  if text.equals_no_case_ascii("unreduced") { return :unreduced }
  if text.equals_no_case_ascii("prorated") { return :prorated }

  var minimums = Map<Workdays, WeekMinutes>()
  for entry in text.words() {
    (days, minutes) = entry.cut('=')
    workdays = try parse_workdays(days)
    if minimums.has(workdays) { return none }
    minimums[workdays] = try parse_week_minutes(try minutes)
  }

  :listed(minimums)
}
