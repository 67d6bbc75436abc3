// Values that several modules' tests share.
import time { Date }
import ./contract { Contract }

// The Mondays of January 2027 are the 4th, 11th, 18th and 25th.
pub fn january(day: Int) -> Date { Date.of(2027, 1, day) else panic("January has that day") }

// It pays a dollar a minute.
pub fn sample_contract() -> Contract {
  Contract {
    daily_planning: 40,
    weekly_planning: 250,
    shortest_planning: 20,
    lunch: 30,
    longest_run: 170,
    shortest_break: 10,
    hourly_rate: 60,
    filing_window: :school_days(2),
  }
}
