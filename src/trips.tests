// Tries the promises about travel on generated days in three buildings. Unlike the model, these
// tests know nothing of how a trip is chosen.
import ./clock { Span }
import ./district { District, Period, SchoolDay }
import ./roster { Activity, Assignment, Roster, Slot, Task }
import ./samples { january }
import ./workday { Workday }

// Times come in steps of five minutes from 8:00, so that they often tie.
type Steps = Int where 1 <= it <= 8
type StartStep = Int where 0 <= it <= 30
type PeriodIndex = Int where 0 <= it <= 3

type Site = north | south | west

// A site holds its periods up to `last`, and drops the rest.
data Bells { length: Steps, last: PeriodIndex }
type When = period(PeriodIndex) | clock(StartStep, Steps)

data Job { site: Site, when: When, activity: Activity }
  where activity != :planning or when is :period(_)

type Jobs = List<Job> where 1 <= it.size <= 7

// Jobs may clash, and a trip may take longer than the way round by the third site.
data Day { bells: [Bells; 3], travel: [[Steps; 3]; 3], jobs: Jobs }

fn span_at(start: Int, length: Int) -> Span {
  Span { start: 480 + 5 * start, end: 480 + 5 * (start + length) }
}

fn Day.district(self) -> District {
  var district = District()
  for site in Site.all {
    Bells { length, last } = @bells[Int(site)]
    for at in 0..=3 {
      period = Period { name: "{at}", span: span_at(at * (length + 1), length) }
      district.add_period(site.name, "full", period)
      if at <= last { district.add_period(site.name, "today", period) }
    }

    district.open(site.name, january(4), SchoolDay { schedule: "today" })
  }

  for from in Site.all {
    for to in Site.all.filter(site => site != from) {
      district.add_route(from.name, to.name, 5 * @travel[Int(from)][Int(to)])
    }
  }

  district
}

fn Job.task(self) -> Task {
  slot: Slot = match @when {
    :period(at) => :period("{at}")
    :clock(start, length) => :clock(span_at(start, length))
  }

  Task { building: @site.name, slot, activity: @activity }
}

fn Job.is_duty_from(self, time: Int) -> Bool {
  @activity is :duty and @when is :clock(start, length) and span_at(start, length).start >= time
}

// `first` is assigned ahead of the day's jobs.
fn Day.rebuilt(self, first: Task? = none, one_time: Task? = none) -> Workday {
  var roster = Roster(@district())
  if first is some(task) { roster.assign("Ann", Assignment { task }) }
  for job in @jobs { roster.assign("Ann", Assignment { task: job.task() }) }
  if one_time is some(task) { roster.add_one_time_task("Ann", january(4), task) }
  workday.rebuild(roster, "Ann", january(4)) else panic("it's a workday")
}

test "a duty that can be reached after every last bell never changes planning" (
  day: Day,
  wait: StartStep,
  length: Steps,
) {
  district = day.district()
  before = day.rebuilt()
  ends =
    Site.all.flat_map(site => district.periods(site.name, january(4)).map(bell => bell.span.end))
  last_bell = ends.max() else panic("there are bells")

  // A teacher who is on the road at the last bell first gets a minute of what they set out for.
  earlier = before.trips.filter(trip => trip.span.start < last_bell)
  ready = max(last_bell, earlier.last().map(trip => trip.span.end + 1) else 0)
  from = earlier.last()?.to else before.visits[0].stay.building

  // One who has left early for something else after school has to be in reach from every site.
  has_left_early =
    ready > last_bell and before.commitments.any(held => held.span.start >= last_bell)
  origins = Site.all.filter(site => has_left_early or site.name == from)

  for site in Site.all.filter(site => site.name != from) {
    travel = origins.filter_map(origin => district.travel_time(origin.name, site.name)).max()
      else panic("there's a route")
    for start in [ready + travel, ready + travel + 5 * wait] {
      span = Span { start, end: start + 5 * length }
      duty = Task { building: site.name, slot: :clock(span), activity: :duty }
      expect day.rebuilt(one_time: duty).timeline.planning(1) == before.timeline.planning(1)

      // A teacher whose only assignments are evening duties works where the earliest one is.
      if day.jobs.all(job => job.is_duty_from(start)) { continue }
      expect day.rebuilt(first: duty).timeline.planning(1) == before.timeline.planning(1)
    }
  }
}
