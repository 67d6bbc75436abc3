// Picks out the periods that a teacher follows, where a bell schedule's overlap as lunch waves do.
import ./clock { Span }
import ./district { Period }
import ./roster { Commitment }

// Whether a teacher's periods are all among the day's bells, and leave out no assembly.
pub spec fn follows(own: [Period], bells: [Period]) -> Bool {
  own.all(period => bells.has(period)) and bells.all(bell => own.has(bell) or not bell.is_all_staff)
}

// Leaves out the periods that clash with the teacher's own, as those of another lunch wave do,
// since they would cover this teacher's passing time.
pub fn own_periods(periods: [Period], building: Str, commitments: [Commitment]) -> List<Period> {
  claim follows(result, periods)

  assigned = commitments.filter_map(commitment => assigned_period(commitment, building, periods))
  periods.filter(period => {
    period.is_all_staff
      or not clashes(period.span, assigned)
      or is_long_period(period.span, periods, assigned)
  })
}

data Assigned { span: Span, is_lunch: Bool }

// A commitment's own span won't do here, since a class may have been split around lunch.
fn assigned_period(commitment: Commitment, building: Str, periods: [Period]) -> Assigned? {
  task = commitment.task
  if commitment.is_extra or task.activity is :duty or task.building != building { return none }
  :period(name) = task.slot else return none
  period = try periods.first_where(period => period.name == name)
  Assigned { span: period.span, is_lunch: task.activity is :lunch }
}

fn clashes(period: Span, assigned: [Assigned]) -> Bool {
  not assigned.any(own => own.span == period) and assigned.any(own => own.span.overlaps(period))
}

// Whether a period is the teacher's even though it has something of theirs inside it.
fn is_long_period(long: Span, periods: [Period], assigned: [Assigned]) -> Bool {
  alongside = periods
    .map(period => period.span)
    .filter(span => span.overlaps(long) and not clashes(span, assigned))

  // Around just one period, it has no gap between two to cover.
  if alongside.all(span => span == alongside[0] and long.surrounds(span)) { return true }

  // Lunch waves take turns in it. A double period differs in having only passing time left over.
  var left_over: List<Span> = [long]
  for span in alongside { left_over = left_over.flat_map(part => part.without(span)) }
  not periods.any(period => not period.is_all_staff and period.span.crosses(long))
    and assigned.filter(own => own.span.overlaps(long)).all(own => {
      own.is_lunch
        and long.surrounds(own.span)
        and left_over.any(gap => not could_be_passing(gap, beside: own.span))
    })
}

// The bells don't say which gaps are passing time, but it's short next to any period, even lunch.
fn could_be_passing(gap: Span, beside: Span) -> Bool { 2 * gap.length() <= beside.length() }
