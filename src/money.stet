// Dollars and cents.

pub type Money = Decimal(2)

// Returns none if the sum grows too large, so that each caller can say which input to check.
pub fn checked_total(amounts: [Money]) -> Money? {
  claim if result is some(total) { total.units == amounts.sum(amount => amount.units) }

  var total: Money = 0
  for amount in amounts { total = try total.checked_add(amount) }
  total
}
