// Puts what one planning case is overpaid toward the others in its week.
import ./status { Amount, Case, total }

// Takes one teacher's cases in listed order, with no credit yet.
pub fn share(cases: [Case]) -> List<Case> {
  var credited = List<Case>()
  for _, week in cases.group_by(case => case.date.monday()) { credited.append(share_in_week(week)) }
  credited
}

fn share_in_week(week: [Case]) -> List<Case> {
  moved = min(total(week.map(surplus)), total(week.map(lack)))
  var credited = List<Case>(), to_give = moved, to_receive = moved
  for case in week {
    given = min(surplus(case), to_give)
    received = min(lack(case), to_receive)
    to_give -= given
    to_receive -= received
    credited.push(Case { ..case, credit: received - given })
  }

  credited
}

fn surplus(case: Case) -> Amount {
  if case.kind.is_planning { max(case.paid - case.owed, 0) } else { 0 }
}

fn lack(case: Case) -> Amount {
  if case.kind.is_planning { max(case.owed - case.paid, 0) } else { 0 }
}
