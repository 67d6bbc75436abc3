// Picks out the periods that a teacher follows, when periods overlap as those of lunch waves do.
import ./clock { Span }
import ./district { Period }
import ./roster { Activity, Commitment }

const longest_passing_time = 10

// Whether a teacher's periods are all among the day's bells. Only one that overlaps another may be
// left out, and never an assembly.
pub spec fn follows(own: [Period], bells: [Period]) -> Bool {
  own.all(period => bells.has(period))
    and bells.all(
      bell => own.has(bell) or (not bell.is_all_staff and is_overlapped(bell.span, bells))
    )
}

pub spec fn is_overlapped(span: Span, bells: [Period]) -> Bool {
  bells.any(other => other.span != span and other.span.overlaps(span))
}

// Whether a teacher has each period that's assigned to them. Apart from an assembly, any other that
// overlaps one surrounds it, sticks out by more than ten minutes, and isn't around their planning.
pub spec fn keeps_to(own: [Period], assigned: [Assigned]) -> Bool {
  every held in assigned {
    own.any(period => period.span == held.span) and every period in own {
      period.is_all_staff
        or assigned.any(other => other.span == period.span)
        or not period.span.overlaps(held.span)
        or (held.activity != :planning
          and period.span.surrounds(held.span)
          and (period.span.start < held.span.start - 10 or period.span.end > held.span.end + 10))
    }
  }
}

// Leaves out the periods that clash with the teacher's own, as those of another lunch wave do,
// since they would cover this teacher's passing time.
pub fn own_periods(periods: [Period], building: Str, commitments: [Commitment]) -> List<Period> {
  claim follows(result, periods)
  claim keeps_to(result, assigned_periods(periods, building, commitments))

  assigned = assigned_periods(periods, building, commitments)
  ordinary = periods.filter(period => not period.is_all_staff).map(period => period.span)
  own = own_spans(ordinary, assigned, commitments)
  periods.filter(period => period.is_all_staff or own.has(period.span))
}

// It isn't given the all-staff periods, since those belong to no wave and mustn't sway the choice.
fn own_spans(periods: [Span], assigned: [Assigned], commitments: [Commitment]) -> List<Span> {
  claim every span in result {
    not clashes(span, assigned) or is_long_period(span, periods, assigned)
  }

  claim every span in periods {
    result.has(span)
      or clashes(span, assigned)
      or (not assigned.any(held => held.span == span) and periods.any(other => span.crosses(other)))
  }

  var own =
    periods.filter(span => not clashes(span, assigned) or is_long_period(span, periods, assigned))

  // If several waves are left, keep the one that best fits the teacher's day, or else the earliest.
  rivals = own
    .filter(span => straddles_passing(span, own) and not assigned.any(held => held.span == span))
    .sorted_by(span => (tasks_during(span, commitments), span.start, span.end))
  for _, span in reverse rivals {
    if straddles_passing(span, own) { own.retain(other => other != span) }
  }

  own
}

// All-staff periods that a teacher isn't assigned to never change which other periods are theirs.
pub proof fn ignores_unassigned_assemblies(
  bells: [Period],
  changed: [Period],
  building: Str,
  commitments: [Commitment],
) {
  require identical(
    bells.filter(period => not period.is_all_staff),
    changed.filter(period => not period.is_all_staff),
  )

  require identical(
    assigned_periods(bells, building, commitments),
    assigned_periods(changed, building, commitments),
  )

  claim every period in bells.filter(bell => not bell.is_all_staff) {
    own_periods(bells, building, commitments).has(period)
      == own_periods(changed, building, commitments).has(period)
  }
}

pub data Assigned { span: Span, activity: Activity }

pub fn assigned_periods(
  periods: [Period],
  building: Str,
  commitments: [Commitment],
) -> List<Assigned> {
  claim every own in result { periods.any(period => period.span == own.span) }

  commitments.filter_map(commitment => assigned_period(commitment, building, periods))
}

// A commitment's own span won't do here, since a class may have been split around lunch.
fn assigned_period(commitment: Commitment, building: Str, periods: [Period]) -> Assigned? {
  task = commitment.task
  if commitment.is_one_time or task.activity is :duty or task.building != building { return none }
  period = try periods.first_where(period => match task.slot {
    :period(name) => period.name == name
    :clock(span) => period.span == span
  })

  Assigned { span: period.span, activity: task.activity }
}

fn clashes(period: Span, assigned: [Assigned]) -> Bool {
  not assigned.any(own => own.span == period) and assigned.any(own => own.span.overlaps(period))
}

// A period that barely sticks out around this one is another grade's, over the teacher's passing
// time. Listed planning says which period is theirs, however much longer the other is.
fn Assigned.rules_out(self, long: Span) -> Bool {
  overhang = max(@span.start - long.start, long.end - @span.end)
  long.surrounds(@span) and (@activity is :planning or overhang <= longest_passing_time)
}

// Whether a period is the teacher's even though it has something of theirs inside it.
fn is_long_period(long: Span, periods: [Span], assigned: [Assigned]) -> Bool {
  claim every own in assigned {
    if result and own.span.overlaps(long) { long.surrounds(own.span) and not own.rules_out(long) }
  }

  if assigned.any(own => own.rules_out(long)) { return false }

  // An all-staff period counts here only if it's assigned.
  alongside = (periods + assigned.map(own => own.span)).filter(
    span => span.overlaps(long) and not clashes(span, assigned)
  )

  // Around just one period, it has no gap between two to cover.
  if alongside.all(span => span == alongside[0] and long.surrounds(span)) { return true }

  // Lunch waves take turns in it. A double period differs in having only passing time left over.
  var left_over: List<Span> = [long]
  for span in alongside { left_over = left_over.flat_map(part => part.without(span)) }
  not periods.any(period => period.crosses(long))
    and assigned.filter(own => own.span.overlaps(long)).all(own => {
      own.activity is :lunch
        and long.surrounds(own.span)
        and left_over.any(gap => not could_be_passing(gap, beside: own.span))
    })
}

// Whether a period runs into or out of another, across the passing time beside it.
fn straddles_passing(span: Span, periods: [Span]) -> Bool {
  periods.any(first => {
    first.overlaps(span) and periods.any(second => {
      Span.between(first.end, second.start) is some(gap)
        and second.overlaps(span)
        and (span.crosses(first) or span.crosses(second))
        and [first, second].all(period => could_be_passing(gap, beside: period))
    })
  })
}

// Duties don't count, since one may well be in another wave.
fn tasks_during(span: Span, commitments: [Commitment]) -> Int {
  commitments.count(held => held.task.activity != :duty and held.span.overlaps(span))
}

// The bells don't say which gaps are passing time, but it's short next to any period, even lunch.
fn could_be_passing(gap: Span, beside: Span) -> Bool { 2 * gap.length() <= beside.length() }
