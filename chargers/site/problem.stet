// Why a warehouse is refused, and how that's put to the engineer.
part of site

pub type Problem =
  | repeated_robot(Text)
  | repeated_dock(Text)
  | unknown_model(robot: Text, model: Text)
  | unknown_zone(robot: Text, zone: Text)
  | unknown_dock(zone: Text, dock: Text)
  | limit_below_nearly_full(model: Text)
  | no_demand_at_start(ClockTime)
  | repeated_demand(ClockTime)
  | demand_outside_shift(ClockTime)
  | closed_outside_shift(dock: Text, from: ClockTime)
  | bad_start(robot: Text, dock: Text, fault: StartFault)

// Why a robot can't be on a dock as the plan starts.
pub type StartFault =
  | unknown_dock
  | unusable_dock
  | closed
  | taken(by: Text)
  | stays_past_closing(ClockTime)
  | stays_past_shift

pub StartFault is Shown {
  fn text(self) -> Text {
    match self {
      :unknown_dock => "which isn't in docks"
      :unusable_dock => "which it can't use"
      :closed => "which is closed when the shift starts"
      :taken(robot) => "and so is robot {robot}"
      :stays_past_closing(time) => "and would have to stay past its closing at {time}"
      :stays_past_shift => "and would have to stay past the end of the shift"
    }
  }
}

pub Problem is Shown {
  fn text(self) -> Text {
    match self {
      :repeated_robot(name) => "two robots are named {name}"
      :repeated_dock(name) => "two docks are named {name}"
      :unknown_model(robot, model) => "robot {robot} is of model {model}, which isn't in models"
      :unknown_zone(robot, zone) => "robot {robot} is in zone {zone}, which isn't in travel_minutes"
      :unknown_dock(zone, dock) => "zone {zone} has a travel time to {dock}, which isn't in docks"
      :limit_below_nearly_full(model) => "model {model} has a charge_limit below nearly_full"
      :no_demand_at_start(time) => "there's no demand from {time}, when the shift starts"
      :repeated_demand(time) => "there are two demands from {time}"
      :demand_outside_shift(time) => "the demand from {time} is outside the shift"
      :closed_outside_shift(dock, time) => "dock {dock} is closed from {time}, outside the shift"
      :bad_start(robot, dock, fault) => "robot {robot} is on dock {dock}, {fault}"
    }
  }
}
