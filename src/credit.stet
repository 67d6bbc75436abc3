// Puts what one planning case is overpaid toward the others in its week.
import time { Date }
import ./status { Amount, Case, CaseKey, times_listed, total }

// Takes one teacher's cases in listed order.
pub fn share(cases: [Case]) -> List<Case> {
  require cases.all(case => case.credit == 0)

  claim if succeeds { only_adds_credit(result, cases) }
  claim if succeeds { never_asks_twice(result) }
  claim if succeeds {
    every monday: Date { net_credit(result, monday) == 0 }
  }

  claim if succeeds {
    every key: CaseKey { times_listed(result, key) == times_listed(cases, key) }
  }

  var credited = List<Case>()
  weeks = cases.group_by(case => case.date.monday())
  for monday, week in weeks {
    invariant every done in credited { not _rest.has(done.date.monday()) }
    invariant only_adds_credit(credited, cases)
    invariant never_asks_twice(credited)
    invariant every other: Date { net_credit(credited, other) == 0 }
    invariant every key: CaseKey {
      times_listed(credited, key)
        == if _rest.has(key.date.monday()) { 0 } else { times_listed(cases, key) }
    }

    added = share_in_week(week)
    prove every case in added { case.date.monday() == monday }
    prove every other: Date { net_credit(added, other) == 0 } by { cases other == monday }
    proof keeps_each_key_in_its_week(cases, monday)
    credited.append(added)
  }

  credited
}

fn share_in_week(week: [Case]) -> List<Case> {
  require week.all(case => case.credit == 0)

  claim if succeeds { only_adds_credit(result, week) }
  claim if succeeds { never_asks_twice(result) }
  claim if succeeds { result.sum(case => case.credit.units) == 0 }
  claim if succeeds {
    every key: CaseKey { times_listed(result, key) == times_listed(week, key) }
  }

  moved = min(total(week.map(surplus)), total(week.map(lack)))
  var credited = List<Case>(), to_give = moved, to_receive = moved
  for at, case in week {
    invariant only_adds_credit(credited, week[..at])
    invariant every key: CaseKey { times_listed(credited, key) == times_listed(week[..at], key) }
    invariant to_give.units == max(moved.units - week[..at].sum(done => surplus(done).units), 0)
    invariant to_receive.units == max(moved.units - week[..at].sum(done => lack(done).units), 0)
    invariant credited.sum(done => done.credit.units) == to_give.units - to_receive.units
    invariant if week[..at].sum(done => surplus(done).units) <= moved.units {
      every done in credited {
        if done.kind.is_planning { done.cents_due() >= 0 }
      }
    }

    invariant if week[..at].sum(done => lack(done).units) <= moved.units {
      every done in credited {
        if done.kind.is_planning { done.cents_due() <= 0 }
      }
    }

    given = min(surplus(case), to_give)
    received = min(lack(case), to_receive)
    to_give -= given
    to_receive -= received
    credited.push(Case { ..case, credit: received - given })
  }

  credited
}

fn surplus(case: Case) -> Amount {
  if case.kind.is_planning { max(case.paid - case.owed, 0) } else { 0 }
}

fn lack(case: Case) -> Amount {
  if case.kind.is_planning { max(case.owed - case.paid, 0) } else { 0 }
}

proof fn keeps_each_key_in_its_week(cases: [Case], monday: Date) {
  claim every key: CaseKey {
    times_listed(cases.filter(case => case.date.monday() == monday), key)
      == if key.date.monday() == monday { times_listed(cases, key) } else { 0 }
  }
}

// Whether each case is one of `before` apart from its credit, which only a planning case can have.
pub spec fn only_adds_credit(after: [Case], before: [Case]) -> Bool {
  every case in after {
    (case.kind.is_planning or case.credit == 0) and before.has(Case { ..case, credit: 0 })
  }
}

pub spec fn never_asks_twice(cases: [Case]) -> Bool {
  every one in cases {
    every other in cases {
      if share_a_week(one, other) and one.cents_due() > 0 { other.cents_due() >= 0 }
    }
  }
}

pub spec fn share_a_week(one: Case, other: Case) -> Bool {
  one.kind.is_planning and other.kind.is_planning and one.date.monday() == other.date.monday()
}

pub spec fn net_credit(cases: [Case], monday: Date) -> Int {
  cases
    .filter(case => case.kind.is_planning and case.date.monday() == monday)
    .sum(case => case.credit.units)
}
