import sim
import tasks
import ./samples { sample_contract }

fn minimums(contract: Contract) -> List<Int> {
  [1, 2, 3, 4, 5, 6].map(workdays => contract.weekly_minimum(workdays))
}

test "a short week keeps the whole minimum unless the contract reduces it" {
  expect minimums(sample_contract()) == [250, 250, 250, 250, 250, 250]
}

test "a prorated minimum rounds up, and a long week doesn't raise it" {
  contract = Contract { ..sample_contract(), weekly_planning: 251, short_weeks: :prorated }
  expect minimums(contract) == [51, 101, 151, 201, 251, 251]
  expect minimums(Contract { ..contract, full_week: 4 }) == [63, 126, 189, 251, 251, 251]
}

test "only the lengths of week that the contract lists are reduced" {
  contract = Contract {
    ..sample_contract(),
    short_weeks: :listed(Map.of_pairs([(4, 210), (2, 0)])),
  }

  expect minimums(contract) == [250, 0, 250, 210, 250, 250]
}

// Building a contract that breaks one of its own rules panics.
fn is_refused(build: fn() -> Contract) -> Bool {
  _ = tasks.isolated(() => build()) catch tasks.StopReport(_) { return true }
  false
}

fn listing(workdays: Workdays, minimum: WeekMinutes) -> Contract {
  short_weeks: ShortWeeks = :listed(Map.of_pairs([(workdays, minimum)]))
  Contract { ..sample_contract(), weekly_planning: 100, short_weeks }
}

test "no caller can list a short week that's a full one, or that raises the minimum" {
  sim.allow_panics(3)
  expect is_refused(() => listing(1, 400))
  expect is_refused(() => listing(4, 101))
  expect is_refused(() => listing(5, 100))
  expect not is_refused(() => listing(4, 100))
}

test "no caller can limit a run without saying what ends one" {
  sim.allow_panics(1)
  expect is_refused(() => Contract { ..sample_contract(), shortest_break: none })
  expect not is_refused(() => Contract { ..sample_contract(), shortest_break: 0 })
}

test "a weekly claim pays only what the daily claims didn't" {
  expect sample_contract().weekly_payable([50, 50, 50, 50, 50], paid_daily: 0) == 0
  expect sample_contract().weekly_payable([40, 40, 40, 40, 40], paid_daily: 0) == 50
  expect sample_contract().weekly_payable([0, 50, 50, 50, 50], paid_daily: 40) == 10
  expect sample_contract().weekly_payable([0, 70, 50, 50, 50], paid_daily: 40) == 0
}

test "pay is rounded to the nearest cent" {
  expect pay_for(1, 37.50) == 0.63
  expect pay_for(1, 37.49) == 0.62
  expect pay_for(0, 37.50) == 0
  expect pay_for(61, Money.units(Int.max_value())) fails PayTooLarge {}
}
