// Where one case stands.
import time { Date }
import ./calendar { Deadline }
import ./money { Money, checked_total }
import ./shortfall { Kind }

pub type Amount = Money where it >= 0

// All of a teacher's claims of one kind on one date, as they stand on the day `as_of`.
pub data Case {
  teacher: Text,
  date: Date,
  kind: Kind,
  owed: Amount,
  paid: Amount,
  credit: Money = 0,    // It's positive for a case that receives, and negative for one that gives.
  deadline: Deadline?,  // It's none if there's no grievance.
  first_filed: Date?,
  is_dropped: Bool,
  as_of: Date,
}

// Tells one teacher's cases apart.
pub data CaseKey { date: Date, kind: Kind }

// A weekly case goes by its Monday, since a snow day can move the last workday.
pub fn CaseKey.new(date: Date, kind: Kind) -> CaseKey {
  CaseKey { date: if kind is :weekly_planning { date.monday() } else { date }, kind }
}

pub proof fn only_a_weekly_case_has_several_dates(
  date: Date,
  kind: Kind,
  other_date: Date,
  other_kind: Kind,
) {
  claim (CaseKey(date, kind) == CaseKey(other_date, other_kind))
    == (kind == other_kind
      and (date == other_date
        or (kind is :weekly_planning and date.monday() == other_date.monday())))
}

pub spec fn Case.key(self) -> CaseKey { CaseKey(@date, @kind) }

pub spec fn times_listed(cases: [Case], key: CaseKey) -> Int {
  cases.count(case => case.key() == key)
}

pub table Status | title: Str {
  overpaid       | "overpaid"
  not_owed       | "not owed"
  settled        | "settled"
  dropped        | "dropped"
  filed_late     | "filed late"
  filed          | "filed"
  missed         | "missed"
  to_file        | "to file"
}

pub spec fn Case.cents_due(self) -> Int { @owed.units - @paid.units - @credit.units }

pub fn Case.balance(self) -> Money {
  claim result.units == @cents_due()

  @owed - @paid - @credit
}

pub fn Case.status(self) -> Status {
  if @balance() < 0 { return :overpaid }
  if @owed == 0 { return :not_owed }
  if @balance() == 0 { return :settled }
  if @is_dropped { return :dropped }
  if @first_filed is some(day) {
    return if @is_late_on(day) { :filed_late } else { :filed }
  }

  if @is_late_on(@as_of) { :missed } else { :to_file }
}

fn Case.is_late_on(self, day: Date) -> Bool {
  @deadline is some(deadline) and deadline.has_passed(day)
}

// The first four add up balances, with what's overpaid as a positive amount.
pub data Totals {
  to_file: Money,
  awaiting_payment: Money,
  missed_or_dropped: Money,
  overpaid: Money,
  paid: Money,
}

pub fn Totals.new(cases: [Case]) -> Totals {
  // This comes first, so that a total of overpayments which is too large to negate is refused.
  paid = total(cases.map(case => case.paid))

  Totals {
    to_file: total_balance(cases, [:to_file]),
    awaiting_payment: total_balance(cases, [:filed, :filed_late]),
    missed_or_dropped: total_balance(cases, [:missed, :dropped]),
    overpaid: -total_balance(cases, [:overpaid]),
    paid,
  }
}

fn total_balance(cases: [Case], statuses: [Status]) -> Money {
  total(cases.map(case => if statuses.has(case.status()) { case.balance() } else { 0 }))
}

pub data TotalTooLarge {}

pub TotalTooLarge is Shown {
  fn text(self) -> Text {
    "the amounts are too large to add up, so check the payments and the contract's rates"
  }
}

pub fn total(amounts: [Money]) -> Money {
  claim if succeeds { result.units == amounts.sum(amount => amount.units) }

  checked_total(amounts) else fail TotalTooLarge {}
}
