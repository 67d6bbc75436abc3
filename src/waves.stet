// Picks out the periods that a teacher follows, when periods overlap as those of lunch waves do.
import ./clock { Span }
import ./district { Period }
import ./roster { Activity, Commitment }

const longest_passing_overhang = 10

// A period that an assignment gives the teacher as a class, a cover, lunch or planning.
pub data Assigned { span: Span, activity: Activity }

// Whether a teacher's periods are all among the day's bells. Only one that overlaps another may be
// left out, and never an assembly.
pub spec fn follows(own: [Period], bells: [Period]) -> Bool {
  own.all(period => bells.has(period))
    and bells.all(
      bell => own.has(bell) or (not bell.is_all_staff and is_overlapped(bell.span, bells))
    )
}

pub spec fn is_overlapped(span: Span, bells: [Period]) -> Bool {
  bells.any(other => other.span != span and other.span.overlaps(span))
}

// Whether a teacher has each period that's assigned to them. Apart from an assembly, any other that
// overlaps one surrounds it, sticks out by more than ten minutes, and isn't around their planning.
pub spec fn keeps_to(own: [Period], assigned: [Assigned]) -> Bool {
  every held in assigned {
    own.any(period => period.span == held.span) and every period in own {
      period.is_all_staff
        or assigned.any(other => other.span == period.span)
        or not period.span.overlaps(held.span)
        or (held.activity != :planning
          and period.span.surrounds(held.span)
          and (period.span.start < held.span.start - 10 or period.span.end > held.span.end + 10))
    }
  }
}

// Leaves out the periods that clash with the teacher's own, as those of another lunch wave do,
// since they would cover this teacher's passing time.
pub fn own_periods(periods: [Period], building: Str, commitments: [Commitment]) -> List<Period> {
  claim follows(result, periods)
  claim keeps_to(result, assigned_periods(periods, building, commitments))

  assigned = assigned_periods(periods, building, commitments)
  ordinary = periods.filter(period => not period.is_all_staff).map(period => period.span)
  kept = spans_to_keep(ordinary, assigned, commitments)
  periods.filter(period => period.is_all_staff or kept.has(period.span))
}

// All-staff periods that a teacher isn't assigned to never change which other periods are theirs.
pub proof fn ignores_unassigned_assemblies(
  bells: [Period],
  changed: [Period],
  building: Str,
  commitments: [Commitment],
) {
  require identical(
    bells.filter(period => not period.is_all_staff),
    changed.filter(period => not period.is_all_staff),
  )

  require identical(
    assigned_periods(bells, building, commitments),
    assigned_periods(changed, building, commitments),
  )

  claim every period in bells.filter(bell => not bell.is_all_staff) {
    own_periods(bells, building, commitments).has(period)
      == own_periods(changed, building, commitments).has(period)
  }
}

pub fn assigned_periods(
  periods: [Period],
  building: Str,
  commitments: [Commitment],
) -> List<Assigned> {
  claim every held in result { periods.any(period => period.span == held.span) }

  commitments.filter_map(commitment => assigned_period(commitment, building, periods))
}

// A commitment's own span won't do here, since a class may have been split around lunch.
fn assigned_period(commitment: Commitment, building: Str, periods: [Period]) -> Assigned? {
  task = commitment.task
  if commitment.is_one_time or task.activity is :duty or task.building != building { return none }
  period = try periods.first_where(period => match task.slot {
    :period(name) => period.name == name
    :clock(span) => period.span == span
  })

  Assigned { span: period.span, activity: task.activity }
}

// Here and below, `ordinary` has the times of the periods that aren't all-staff. All-staff ones
// belong to no wave, and mustn't sway the choice.
fn spans_to_keep(ordinary: [Span], assigned: [Assigned], commitments: [Commitment]) -> List<Span> {
  claim every span in result {
    not clashes(span, assigned) or keeps_long_period(span, ordinary, assigned)
  }

  claim every span in ordinary {
    result.has(span)
      or clashes(span, assigned)
      or (not is_assigned(span, assigned) and ordinary.any(other => span.crosses(other)))
  }

  var kept = ordinary.filter(
    span => not clashes(span, assigned) or keeps_long_period(span, ordinary, assigned)
  )

  // If several waves are left, keep the one that best fits the teacher's day, or else the earliest.
  rivals = kept
    .filter(span => straddles_passing(span, kept) and not is_assigned(span, assigned))
    .sorted_by(span => (tasks_during(span, commitments), span.start, span.end))
  for _, span in reverse rivals {
    if straddles_passing(span, kept) { kept.retain(other => other != span) }
  }

  kept
}

fn is_assigned(span: Span, assigned: [Assigned]) -> Bool { assigned.any(held => held.span == span) }

fn clashes(span: Span, assigned: [Assigned]) -> Bool {
  not is_assigned(span, assigned) and assigned.any(held => held.span.overlaps(span))
}

// Whether a period runs into or out of another, across the passing time beside it.
fn straddles_passing(span: Span, periods: [Span]) -> Bool {
  periods.any(first => {
    first.overlaps(span) and periods.any(second => {
      Span.between(first.end, second.start) is some(gap)
        and second.overlaps(span)
        and (span.crosses(first) or span.crosses(second))
        and [first, second].all(period => is_passing_gap(gap, beside: period))
    })
  })
}

// Duties don't count, since one may well be in another wave.
fn tasks_during(span: Span, commitments: [Commitment]) -> Int {
  commitments.count(
    commitment => commitment.task.activity != :duty and commitment.span.overlaps(span)
  )
}

// Whether a period is the teacher's even though it has something of theirs inside it.
fn keeps_long_period(long: Span, ordinary: [Span], assigned: [Assigned]) -> Bool {
  claim every held in assigned {
    if result and held.span.overlaps(long) {
      long.surrounds(held.span) and not held.rules_out(long)
    }
  }

  if assigned.any(held => held.rules_out(long)) { return false }

  alongside = periods_alongside(long, ordinary, assigned)
  surrounds_just_one(long, alongside) or holds_lunch_waves(long, alongside, ordinary, assigned)
}

// A period that barely sticks out around this one is another grade's, over the teacher's passing
// time. Listed planning says which period is theirs, however much longer the other is.
fn Assigned.rules_out(self, long: Span) -> Bool {
  long.surrounds(@span) and (@activity is :planning or is_passing_overhang(long, around: @span))
}

// Lists the periods that overlap a long one, and clash with nothing of the teacher's.
fn periods_alongside(long: Span, ordinary: [Span], assigned: [Assigned]) -> List<Span> {
  // `ordinary` has no all-staff period, so this adds just the ones that are assigned.
  candidates = ordinary + assigned.map(held => held.span)
  candidates.filter(span => span.overlaps(long) and not clashes(span, assigned))
}

// Around just one period, a long one has no passing time between two to cover.
fn surrounds_just_one(long: Span, alongside: [Span]) -> Bool {
  alongside.all(span => span == alongside[0] and long.surrounds(span))
}

// Lunch waves take turns in a long period. A double period differs in having only passing time left
// over.
fn holds_lunch_waves(
  long: Span,
  alongside: [Span],
  ordinary: [Span],
  assigned: [Assigned],
) -> Bool {
  var left_over: List<Span> = [long]
  for span in alongside { left_over = left_over.flat_map(part => part.without(span)) }

  not ordinary.any(span => span.crosses(long))
    and assigned.filter(held => held.span.overlaps(long)).all(held => {
      held.activity is :lunch
        and long.surrounds(held.span)
        and left_over.any(gap => not is_passing_gap(gap, beside: held.span))
    })
}

// The bells don't say what is passing time, so the two measures below guess. They can't be one,
// since a gap between periods is usually passing time, and the rest of a long period usually isn't.

// A gap is passing time if it's short next to the period beside it, even lunch. Ten minutes would
// be too few here, for a school that allows fifteen between classes.
fn is_passing_gap(gap: Span, beside: Span) -> Bool { 2 * gap.length() <= beside.length() }

// What sticks out of a longer period is passing time only up to ten minutes at each end. Half a
// period would be too much here, since it could throw away a stretch that counts as planning.
fn is_passing_overhang(long: Span, around: Span) -> Bool {
  max(around.start - long.start, long.end - around.end) <= longest_passing_overhang
}
