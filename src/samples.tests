// Values that several modules' tests share.
import time { Date }

// The Mondays of January 2027 are the 4th, 11th, 18th and 25th.
pub fn january(day: Int) -> Date { Date.of(2027, 1, day) else panic("January has that day") }
