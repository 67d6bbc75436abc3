import time { Date }
import ./district { SchoolDay }
import ./roster { Assignment }
import ./samples {
  add_bells, january, open_all, regular_bells, roster_of, roster_on, sample_contract,
  sample_district, task_of, usual_day,
}

fn summaries(roster: Roster, contract: Contract, teacher: Str = "Ann") -> List<Text> {
  find(roster, teacher, contract).map(found => {
    "{found.shortfall.date.day}: {found.pay} by {found.deadline.date.day}, {found.circumstances}"
  })
}

test "an ordinary week has no grievances" {
  expect summaries(roster_on([4, 5, 6, 7, 8]), sample_contract()).is_empty()
}

test "a late start is paid once, and each claim has its own deadline" {
  expect summaries(roster_on([4, 6, 7, 8, 11, 12, 13, 14, 15], late: [5]), sample_contract())
    == ["5: 10.00 by 7, late bells", "8: 10.00 by 12, 5-day week; 10 min paid daily"]
}

test "each kind of grievance is paid at its own rate" {
  var roster = roster_on([4, 5, 6, 7, 8])
  roster.add_one_time_task("Ann", january(4), task_of("cover North 3"))
  roster.add_one_time_task("Ann", january(5), task_of("duty North 12:05-12:10"))
  contract = Contract {
    ..sample_contract(),
    weekly_planning: 0,
    lunch_hourly_rate: 120,
    run_hourly_rate: 30,
  }

  expect summaries(roster, contract) == [
    "4: 40.00 by 6, regular bells; cover 09:50-10:40",
    "4: 22.50 by 6, 08:00-11:35; regular bells; cover 09:50-10:40",
    "5: 10.00 by 7, regular bells; duty 12:05-12:10",
  ]
  expect total_pay(find(roster, "Ann", contract)) == 72.50
}

test "a holiday week is owed in full unless the contract reduces it" {
  roster = roster_on([19, 20, 21, 22, 25, 26, 27, 28, 29])
  expect summaries(roster, sample_contract()) == ["22: 50.00 by 26, 4-day week"]
  expect summaries(roster, Contract { ..sample_contract(), short_weeks: :prorated }).is_empty()
}

test "a week goes on across the new year, and takes in a make-up Sunday" {
  var district = sample_district()
  for date in (Date.of(2026, 12, 30) else panic("that's a date")).through(january(3)) {
    district.open("North", date, SchoolDay { schedule: "regular" })
  }

  expect summaries(roster_of(district, usual_day), sample_contract()).is_empty()
}

test "nothing is owed for the days before a teacher starts" {
  var roster = roster_on([4, 5, 6, 7, 8, 11, 12, 13, 14, 15])
  roster.assign("Bo", Assignment { task: task_of("class North 1"), first_day: january(15) })
  expect summaries(roster, sample_contract(), "Bo")
    == ["15: 30.00 by 15, no lunch scheduled; regular bells", "15: 20.00 by 15, 1-day week"]
}

test "a total that's too large is refused" {
  contract = Contract { ..sample_contract(), hourly_rate: Money.units(Int.max_value()) }
  grievances = find(roster_on([4, 5, 6, 7, 11, 12, 13, 14]), "Ann", contract)
  expect total_pay(grievances) fails PayTooLarge {}
}

fn paying_for_covers(weekly_planning: Int) -> Contract {
  Contract { ..sample_contract(), cover_pay: :always, weekly_planning }
}

test "minutes lost to covers aren't paid again under the weekly claim" {
  // With periods 2 and 4 free, Ann has 100 minutes of planning on each day of a full week.
  var roster =
    roster_on([4, 5, 6, 7, 8], "class North 1, class North 3, lunch North L, class North 5")
  roster.add_one_time_task("Ann", january(4), task_of("cover North 2"))
  daily = "4: 50.00 by 6, regular bells; cover 08:55-09:45; 50 min lost to covers"
  expect summaries(roster, paying_for_covers(weekly_planning: 450)) == [daily]
  expect summaries(roster, paying_for_covers(weekly_planning: 480))
    == [daily, "8: 0.00 by 8, 5-day week; 30 min paid daily"]
  expect summaries(roster, paying_for_covers(weekly_planning: 510))
    == [daily, "8: 10.00 by 8, 5-day week; 50 min paid daily"]
}

test "a cover that leaves a teacher with more planning loses none" {
  // Ann stays for the cover, and so travels during lunch instead of her free period.
  var roster = roster_on([4, 5, 6, 7, 8], "class North 1, lunch South L, class South 5")
  roster.add_one_time_task("Ann", january(4), task_of("cover North 11:35-11:40"))
  expect summaries(roster, Contract { ..paying_for_covers(weekly_planning: 720), lunch: 0 })
    == ["8: 10.00 by 8, 5-day week"]
}

test "only a contract that always pays for covers needs the route that a cover avoided" {
  var district = sample_district()
  add_bells(edit district, "West", "regular", regular_bells)
  district.add_route("South", "West", 5)
  open_all(edit district, [4], "regular")
  var roster = roster_of(district, "class North 1, class West 4, lunch West L")
  roster.add_one_time_task("Ann", january(4), task_of("cover South 2"))

  contract = paying_for_covers(weekly_planning: 0)
  expect find(roster, "Ann", Contract { ..contract, cover_pay: :shortfall }).is_empty()
  expect find(roster, "Ann", contract) fails :no_route("North", "West")
}
