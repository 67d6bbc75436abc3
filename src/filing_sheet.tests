import ./roster { Assignment }
import ./samples { january, roster_of, sample_district, task_of }

const header = "teacher,date,claim,event,on,amount\n"

fn parsed(text: Str) -> Filings {
  var roster = roster_of(sample_district(), "class North 1")
  roster.assign("O'Neil", Assignment { task: task_of("class North 2") })
  parse(text, roster)
}

// The row is on line 3, below a good one.
fn error_in(row: Str) -> Text {
  _ = parsed("{header}Ann,2027-01-04,lunch,filed,2027-01-04,\n{row}") catch error {
    return "{error}".strip_prefix("filings.csv, line 3: ") else panic("the error gives its line")
  }

  ""
}

test "each row reaches its teacher, whatever the case of its words" {
  rows = """
    ANN,2027-01-05,Daily Planning,PAID,2027-01-08,$7.50
    o’neil,2027-01-04,LUNCH,Dropped,2027-01-07,
    Ann,2027-01-06,teaching  run,Filed,2027-01-06,
    Ann,2027-01-10,weekly planning,paid,2027-01-11,0.010
    """

  filings = parsed(header + rows)
  expect filings.entries("Ann") == [
    Entry { date: january(5), kind: :daily_planning, event: :paid(7.50), on: january(8) },
    Entry { date: january(6), kind: :teaching_run, event: :filed, on: january(6) },
    Entry { date: january(10), kind: :weekly_planning, event: :paid(0.01), on: january(11) },
  ]
  expect filings.entries("O'Neil")
    == [Entry { date: january(4), kind: :lunch, event: :dropped, on: january(7) }]
}

test "the sheet may be empty, and needs no column for amounts" {
  expect parsed(each("", "\u{feff}\r\n", header)).entries("Ann").is_empty()
  expect parsed("on,event,claim,date,teacher\n2027-01-05,filed,lunch,2027-01-04,Ann")
      .entries("Ann").size
    == 1
}

test "an unknown teacher, claim or event is refused" {
  expect error_in("Bo,2027-01-04,lunch,filed,2027-01-05,")
    == "no assignment is for a teacher named Bo"
  expect error_in("Ann,2027-01-04,planning,filed,2027-01-05,")
    == `claim must be daily planning, lunch, teaching run or weekly planning, and not "planning"`
  expect error_in("Ann,2027-01-04,lunch,denied,2027-01-05,")
    == `event must be filed, paid or dropped, and not "denied"`
}

test "an event needs a day, which can't be before its claim's" {
  title = each(Kind.all).title
  expect error_in("Ann,2027-01-06,{title},filed,,") == "on is missing"
  expect error_in("Ann,2027-01-06,{title},filed,2027-01-05,")
    == "the event on 2027-01-05 is before its claim's date, 2027-01-06"
}

test "a payment, and nothing else, has a positive amount in whole cents" {
  expect error_in("Ann,2027-01-04,lunch,paid,2027-01-05,") == "amount is missing"
  amount = each("0", "$0.00", "-1", "$-1", "3.505", "$", "$$1", "ten", "99999999999999999999")
  expect error_in("Ann,2027-01-04,lunch,paid,2027-01-05,{amount}")
    == "amount must be positive and in whole cents, such as 42.50, and not \"{amount}\""
  expect error_in("Ann,2027-01-04,lunch,{each("filed", "dropped")},2027-01-05,{each("5", "0")}")
    == "only a paid row has an amount"
}
