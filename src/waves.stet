// Picks out the periods that a teacher follows, where a bell schedule's overlap as lunch waves do.
import ./clock { Span }
import ./district { Period }
import ./roster { Commitment }

// Whether a teacher's periods are all among the day's bells, and leave out no assembly.
pub spec fn follows(own: [Period], bells: [Period]) -> Bool {
  own.all(period => bells.has(period)) and bells.all(bell => own.has(bell) or not bell.is_all_staff)
}

// Leaves out the periods that clash with the teacher's own, as those of another lunch wave do,
// since they would cover this teacher's passing time.
pub fn own_periods(periods: [Period], building: Str, commitments: [Commitment]) -> List<Period> {
  claim follows(result, periods)

  // A commitment's own span won't do here, since a class may have been split around lunch.
  assigned = commitments.filter_map(commitment => {
    task = commitment.task
    if commitment.is_extra or task.activity is :duty or task.building != building { return none }
    :period(name) = task.slot else return none
    periods.first_where(period => period.name == name)?.span
  })

  periods.filter(period => {
    if period.is_all_staff or not clashes(period.span, assigned) { return true }

    // A long period that only surrounds one other, such as lunch, has no gap between them to cover.
    alongside = periods
      .map(other => other.span)
      .filter(span => span.overlaps(period.span) and not clashes(span, assigned))
    alongside is [inner] and period.span.shared_with(inner) == inner
  })
}

fn clashes(period: Span, assigned: [Span]) -> Bool {
  not assigned.has(period) and assigned.any(span => span.overlaps(period))
}
