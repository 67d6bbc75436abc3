// The ways in which the supplied facts can fail to fit together. Each is refused, since guessing
// would invent a grievance or hide one.
import time { Date }

pub type Problem =
  | repeated_period(period: Text)
  | repeated_day(building: Text, date: Date)
  | repeated_route(from: Text, to: Text)
  | route_within_building(building: Text)
  | unknown_building(building: Text)
  | unknown_schedule(building: Text, schedule: Text)

pub Problem is Shown {
  fn text(self) -> Text {
    match self {
      :repeated_period(period) => "this bell schedule already has a period {period}"
      :repeated_day(building, date) => "{building} already has a schedule for {date}"
      :repeated_route(from, to) => "the travel time from {from} to {to} is already given"
      :route_within_building(building) => "a trip can't both start and end at {building}"
      :unknown_building(building) => "no bell schedule is for a building named {building}"
      :unknown_schedule(building, schedule) => "{building} has no bell schedule named {schedule}"
    }
  }
}
