fn spans(text: Str) -> Text {
  rows("x.csv", text, ["start", "end"]).map(row => "{row.span()}").join(" ") catch error {
    "{error}"
  }
}

test "a spreadsheet's habits are accepted" {
  expect spans("\u{feff}End, Start ,Note,\r\n1:00:00 PM, 8:00 ,\"a, b\",\r\n,,,\r\n")
    == "08:00-13:00"
  expect spans("start;end\n8:00;9:00") == "08:00-09:00"
  expect spans(each("", "\n", "start,end\n")) == ""
}

test "an error names its line" {
  expect spans("start,end\n8:00,9:00\n\n9:00,9:00") == "x.csv, line 4: end must be after start"
  expect spans("start\n8:00") == "x.csv, line 2: end is missing"
  expect spans("start,end\n8:00,1:00")
    == `x.csv, line 2: end must be a time such as 8:05, 13:05 or 1:05 pm, and not "1:00"`
  expect spans("start,ends\n8:00,9:00")
    == `x.csv, line 2: the column "ends" isn't one of start, end, note`
  expect spans("start,end\n8:00,\"9:00") == "x.csv, line 2: a quote isn't closed"
}

test "a lone row with no header above it isn't taken for an empty sheet" {
  expect spans("8:00,9:00") == "x.csv, line 1: the first row must name the columns: start, end"
}
