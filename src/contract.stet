// The contract's minimums and rates. A term that's left at its default promises nothing.
import ./calendar { FilingWindow }
import ./clock { Minutes, minutes_per_day }
import ./money { Money }

pub type HourlyRate = Money where it >= 0
pub type WeekMinutes = Int where 0 <= it <= 7 * minutes_per_day
pub type Workdays = Int where 1 <= it <= 7

// What happens to the weekly minimum in a week that has fewer workdays than a full one.
pub type ShortWeeks =
  | unreduced
  | prorated  // In proportion to the workdays, rounded up to a whole minute.
  | listed(Map<Workdays, WeekMinutes>)  // A length that isn't listed keeps the full minimum.

// Whether each listed week is shorter than a full one, and promises no more minutes.
pub fn ShortWeeks.fits(self, full_week: Workdays, weekly_planning: WeekMinutes) -> Bool {
  :listed(minimums) = self else return true
  minimums.all((days, minimum) => days < full_week and minimum <= weekly_planning)
}

// Whether planning that a one-time cover takes is paid even on a day that meets its minimum.
pub type CoverPay = shortfall | always

pub data Contract {
  daily_planning: Minutes = 0,
  weekly_planning: WeekMinutes = 0,
  shortest_planning: Minutes,
  full_week: Workdays = 5,
  short_weeks: ShortWeeks = :unreduced,
  cover_pay: CoverPay = :shortfall,
  lunch: Minutes = 0,
  shortest_day_with_lunch: Minutes = 0,
  longest_run: Minutes = minutes_per_day,
  shortest_break: Minutes? = none,  // Without it, passing time would end every run.
  hourly_rate: HourlyRate,
  lunch_hourly_rate: HourlyRate? = none,
  run_hourly_rate: HourlyRate? = none,
  filing_window: FilingWindow,
}
  where short_weeks.fits(full_week, weekly_planning)
    and (longest_run == minutes_per_day or shortest_break is not none)

pub fn Contract.weekly_minimum(self, workdays: Workdays) -> WeekMinutes {
  // A short week never promises more than a full one.
  claim result <= @weekly_planning

  claim if workdays >= @full_week or @short_weeks is :unreduced { result == @weekly_planning }
  claim if workdays < @full_week and @short_weeks is :prorated {
    (result - 1) * @full_week < @weekly_planning * workdays <= result * @full_week
  }

  claim if workdays < @full_week and @short_weeks is :listed(minimums) {
    if minimums.has(workdays) { result == minimums[workdays] } else { result == @weekly_planning }
  }

  if workdays >= @full_week { return @weekly_planning }
  match @short_weeks {
    :unreduced => @weekly_planning
    :prorated => (@weekly_planning * workdays).ceil_div(@full_week)
    :listed(minimums) => minimums.get(workdays) else @weekly_planning
  }
}

pub fn Contract.daily_shortfall(self, planning: Minutes) -> Minutes {
  max(@daily_planning - planning, 0)
}

// Returns the minutes that a weekly claim pays, given the planning on each of the week's workdays,
// and the minutes that their daily claims pay.
pub fn Contract.weekly_payable(self, planning: [Minutes], paid_daily: WeekMinutes) -> WeekMinutes {
  require 1 <= planning.size <= 7

  spec minimum = @weekly_minimum(planning.size)
  spec had_or_paid_daily = planning.sum() + paid_daily

  // A weekly claim fills the week up to its minimum, and never pays a minute beyond it.
  claim had_or_paid_daily + result >= minimum
  claim if result > 0 { had_or_paid_daily + result == minimum }

  shortfall = @weekly_minimum(planning.size) - planning.sum()
  max(shortfall - paid_daily, 0)
}

pub data PayTooLarge {}

pub PayTooLarge is Shown {
  fn text(self) -> Text {
    "the pay is too large to work out, so check the contract's rates"
  }
}

// Returns the pay to the nearest cent. The teacher gets the benefit of half a cent.
pub fn pay_for(minutes: WeekMinutes, rate: HourlyRate) -> Money {
  claim if succeeds { -30 < result.units * 60 - rate.units * minutes <= 30 }
  claim if rate <= 1_000_000_000_000 { succeeds }

  rate.mul_div(minutes, 60, :half_up) else fail PayTooLarge {}
}
