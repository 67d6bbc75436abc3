import ./money { Money }
import ./samples { january }
import ./shortfall { Kind }

fn case_on(date: Int, owed: Amount, paid: Amount, kind: Kind = :daily_planning) -> Case {
  Case {
    teacher: "Ann",
    date: january(date),
    kind,
    owed,
    paid,
    deadline: none,
    first_filed: none,
    is_dropped: false,
    as_of: january(31),
  }
}

fn credits(cases: [Case]) -> List<Money> { share(cases).map(case => case.credit) }

test "earlier cases receive first, even dropped ones" {
  dropped = Case { ..case_on(4, owed: 7, paid: 2), is_dropped: true }
  weekly = case_on(8, owed: 1, paid: 10, kind: :weekly_planning)
  expect credits([dropped, case_on(5, owed: 7, paid: 0), case_on(6, owed: 7, paid: 0), weekly])
    == [5, 4, 0, -9]
}

test "earlier cases give first, and what nobody lacks stays" {
  expect credits([
    case_on(4, owed: 7, paid: 10),
    case_on(5, owed: 0, paid: 9),
    case_on(6, owed: 5, paid: 0),
  ]) == [-3, -2, 5]
}

test "credit stays between Monday and Sunday" {
  cases = [
    case_on(3, owed: 1, paid: 0),
    case_on(4, owed: 0, paid: 9),
    case_on(10, owed: 2, paid: 0),
    case_on(11, owed: 4, paid: 0),
  ]

  expect credits(cases) == [0, -2, 2, 0]
}

test "lunches and teaching runs neither give nor receive" {
  kind = each(Kind.lunch, :teaching_run)
  other = each(Kind.all)
  expect credits([
    case_on(4, owed: 0, paid: 9, kind: kind),
    case_on(5, owed: 5, paid: 0, kind: other),
  ]) == [0, 0]
  expect credits([
    case_on(4, owed: 0, paid: 9, kind: other),
    case_on(5, owed: 5, paid: 0, kind: kind),
  ]) == [0, 0]
}
