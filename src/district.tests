import ./samples { add_bells, january, sample_district, span_of }

test "each building rings the schedule that it used that day" {
  var district = sample_district()
  district.open("North", january(5), SchoolDay { schedule: "late" })
  district.open("South", january(5), SchoolDay { schedule: "regular" })
  district.open("South", january(4), SchoolDay { schedule: "regular" })

  expect district.periods("North", january(5))[0].span == span_of("9:20-9:50")
  expect district.periods("South", january(5))[0].span == span_of("8:00-8:50")
  expect district.periods("North", january(4)).is_empty()
  expect district.calendar.days == [january(4), january(5)]
}

test "a route serves both ways until the way back is given" {
  var district = sample_district()
  expect district.travel_time("South", "North") == 15
  district.add_route("South", "North", 20)
  expect district.travel_time("South", "North") == 20
  expect district.travel_time("North", "South") == 15
}

test "facts that don't fit are refused, and change nothing" {
  var district = sample_district()
  late = SchoolDay { schedule: "late" }
  district.open("North", january(4), late)
  before = copy district

  expect add_bells(edit district, "North", "late", "1=7:00-7:30") fails :repeated_period("1")
  expect district.open("North", january(4), late) fails :repeated_day("North", _)
  expect district.open("West", january(5), late) fails :unknown_building("West")
  expect district.open("North", january(5), SchoolDay { schedule: "fog" }) fails :unknown_schedule(
    "North",
    "fog",
  )
  expect district.add_route("North", "West", 5) fails :unknown_building("West")
  expect district.add_route("North", "North", 5) fails :route_within_building("North")
  expect district.add_route("North", "South", 5) fails :repeated_route("North", "South")
  expect district == before
}
