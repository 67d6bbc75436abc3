const least = "term,value\nshortest_planning,20\nhourly_rate,$42.50\nfiling_window,10 school days\n"

fn error_in(text: Str) -> Text {
  _ = parse(text) catch error { return "{error}" }
  ""
}

test "a term that's left out promises nothing" {
  expect parse(least)
    == Contract { shortest_planning: 20, hourly_rate: 42.50, filing_window: :school_days(10) }
}

test "every term reaches its own field" {
  rest = """
    Daily_Planning,45
    weekly_planning,225
    full_week,4
    short_weeks,3=170 2=0
    cover_pay,Always
    lunch,30
    shortest_day_with_lunch,240
    longest_run,180
    shortest_break,15
    lunch_hourly_rate,50
    run_hourly_rate,21.25
    """

  expect parse(least.replace("school", "Calendar") + rest) == Contract {
    daily_planning: 45,
    weekly_planning: 225,
    shortest_planning: 20,
    full_week: 4,
    short_weeks: :listed(Map.of_pairs([(3, 170), (2, 0)])),
    cover_pay: :always,
    lunch: 30,
    shortest_day_with_lunch: 240,
    longest_run: 180,
    shortest_break: 15,
    hourly_rate: 42.50,
    lunch_hourly_rate: 50,
    run_hourly_rate: 21.25,
    filing_window: :calendar_days(10),
  }

  expect parse(least + "short_weeks,prorated").short_weeks == :prorated
  expect parse(least + "short_weeks,unreduced").short_weeks == :unreduced
}

test "a term that's missing, repeated or misspelled is refused" {
  expect error_in("") == "contract.csv: shortest_planning is missing"
  expect error_in(least + "longest_run,180") == "contract.csv: shortest_break is missing"
  expect error_in(least + "hourly_rate,1") == "contract.csv, line 5: hourly_rate is already given"
  expect error_in(least + "lunches,30") == "contract.csv, line 5: there's no term named lunches"
}

test "a value that's out of range is refused" {
  row = each(
    "lunch,-1",
    "lunch,1441",
    "weekly_planning,10081",
    "full_week,0",
    "run_hourly_rate,-1",
    "run_hourly_rate,1.005",
    "short_weeks,half",
    "short_weeks,4=0 4=0",
    "cover_pay,yes",
  )
  expect error_in(least + row).starts_with("contract.csv, line 5: value must be")
}

test "a filing window has to say which days it counts" {
  text = least.replace("10 school days", each("10", "10 days", "10 work days", "-1 school days"))
  expect error_in(text).starts_with("contract.csv, line 4: value must be")
}

test "short weeks may be listed before the terms that they have to fit" {
  contract = parse(least + "short_weeks,5=200\nweekly_planning,200\nfull_week,6")
  expect contract.weekly_minimum(5) == 200
}

test "a listed short week can't be a full one, or raise the minimum" {
  expect error_in(least + "weekly_planning,200\nshort_weeks," + each("5=100", "4=201"))
    == "contract.csv, line 6: a short week needs fewer days than a full one, and no more minutes"
}
