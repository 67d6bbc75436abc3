// The buildings: their bell schedules, the one that each used on each day, and travel between them.
import time { Date }
import ./calendar { Calendar }
import ./clock { Minutes, Span }
import ./problem { Problem }

// Everyone who is in the building is on duty during an all-staff period, such as an assembly.
pub data Period { name: Text, span: Span, is_all_staff: Bool = false }

// `rotation` is the day's place in a cycle, such as A or B.
pub data SchoolDay { schedule: Text, rotation: Text? = none }

pub data Building { schedules: Map<Text, List<Period>> = Map(), days: Map<Date, SchoolDay> = Map() }

pub type District {
  pub readonly buildings: Map<Text, Building>,
  pub readonly calendar: Calendar,
  routes: Map<(Text, Text), Minutes>,
}

pub fn District.new() -> District {
  District { buildings: Map(), calendar: Calendar(), routes: Map() }
}

// A building and a schedule exist once they have a period. Periods may overlap, as lunch waves do.
pub fn District.add_period(edit self, building: Str, schedule: Str, take period: Period) {
  edit periods =
    @buildings.get_or_insert(building, Building {}).schedules.get_or_insert(schedule, [])
  if periods.any(other => other.name == period.name) { fail Problem.repeated_period(period.name) }
  periods.push(period)
}

// A building is closed on every date that it isn't opened on.
pub fn District.open(edit self, building: Str, date: Date, take day: SchoolDay) {
  edit opened = @buildings.get(building) else fail Problem.unknown_building(building)
  if not opened.schedules.has(day.schedule) {
    fail Problem.unknown_schedule(building, day.schedule)
  }

  if opened.days.has(date) { fail Problem.repeated_day(building, date) }

  opened.days[date] = day
  @calendar.add(date)
}

pub fn District.add_route(edit self, from: Str, to: Str, minutes: Minutes) {
  @check_building(from)
  @check_building(to)
  if from == to { fail Problem.route_within_building(from) }
  if @routes.has((from, to)) { fail Problem.repeated_route(from, to) }
  @routes[(from, to)] = minutes
}

pub fn District.check_building(self, building: Str) {
  if not @buildings.has(building) { fail Problem.unknown_building(building) }
}

// The way back takes as long as the way there, unless it has a time of its own.
pub fn District.travel_time(self, from: Str, to: Str) -> Minutes? {
  @routes.get((from, to)) else @routes.get((to, from))
}

// Returns none if the building is closed.
pub fn District.school_day(self, building: Str, date: Date) -> read SchoolDay? {
  (try @buildings.get(building)).days.get(date)
}

// A closed building has no periods.
pub fn District.periods(self, building: Str, date: Date) -> [Period] {
  day = @school_day(building, date) else return []
  @buildings[building].schedules[day.schedule]
}

// Returns when the day's last period ends, or 0 if the building is closed.
pub fn District.last_bell(self, building: Str, date: Date) -> Minutes {
  @periods(building, date).max_by(period => period.span.end)?.span.end else 0
}

// Runs from the buildings' earliest first bell to their latest last bell. Returns none if they're
// all closed.
pub fn District.hours(self, buildings: [Text], date: Date) -> Span? {
  claim every minute: Int {
    (result is some(hours) and hours.covers(minute))
      == (buildings.any(building => @periods(building, date).any(bell => bell.span.start <= minute))
        and buildings.any(building => @periods(building, date).any(bell => minute < bell.span.end)))
  }

  Span.around(buildings.flat_map(building => @periods(building, date).map(bell => bell.span)))
}
