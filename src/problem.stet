// The ways in which the supplied facts can fail to fit together. Each is refused, since guessing
// would invent a grievance or hide one.
import time { Date }

pub type Problem =
  | repeated_period(period: Text)
  | repeated_day(building: Text, date: Date)
  | repeated_route(from: Text, to: Text)
  | route_within_building(building: Text)
  | unknown_building(building: Text)
  | unknown_schedule(building: Text, schedule: Text)
  | unknown_period(building: Text, period: Text)
  | unknown_rotation(building: Text, rotation: Text)
  | unknown_teacher(teacher: Text)
  | missing_rotation(building: Text, date: Date)
  | ends_before_start
  | planning_by_clock
  | closed(building: Text, date: Date)
  | period_not_held(building: Text, date: Date)
  | not_a_workday(teacher: Text, date: Date)
  | no_route(from: Text, to: Text)
  | event_before_claim(on: Date, date: Date)

pub Problem is Shown {
  fn text(self) -> Text {
    match self {
      :repeated_period(period) => "this bell schedule already has a period {period}"
      :repeated_day(building, date) => "{building} already has a schedule for {date}"
      :repeated_route(from, to) => "the travel time from {from} to {to} is already given"
      :route_within_building(building) => "a trip can't both start and end at {building}"
      :unknown_building(building) => "no bell schedule is for a building named {building}"
      :unknown_schedule(building, schedule) => "{building} has no bell schedule named {schedule}"
      :unknown_period(building, period) => "no bell schedule at {building} has a period {period}"
      :unknown_rotation(building, rotation) => "no day at {building} has the rotation {rotation}"
      :unknown_teacher(teacher) => "no assignment is for a teacher named {teacher}"
      :missing_rotation(building, date) => "the calendar gives {building} no rotation on {date}"
      :ends_before_start => "the last day is before the first"
      :planning_by_clock => "planning has to name a period, since only bell periods count"
      :closed(building, date) => "{building} has no school on {date}"
      :period_not_held(building, date) => "{building} didn't hold that period on {date}"
      :not_a_workday(teacher, date) => "{date} isn't a workday for {teacher}"
      :no_route(from, to) => "no travel time is given between {from} and {to}"
      :event_before_claim(on, date) => "the event on {on} is before its claim's date, {date}"
    }
  }
}
