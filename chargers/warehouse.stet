// What the engineer supplies. Things refer to each other by name, and `Site.new` checks that they
// fit.

pub module

import json { Json }
import ./battery { Curve, Level, Rate }
import ./clock { ClockTime, Minutes }

pub type Name = Text where not it.is_blank(), "can't be blank"
pub type Period = Int where 1 <= it <= clock.minutes_in_day

pub data Warehouse {
  shift: Shift,
  rules: Rules,
  demand: List<Demand>,
  models: Map<Text, Model>,
  docks: List<Dock>,
  // The minutes of driving each way, by zone and then by dock. A zone can't use a dock that it
  // omits.
  travel_minutes: Map<Text, Map<Text, Minutes>>,
  robots: List<Robot>,
}

pub data Shift { starts_at: ClockTime, minutes: Period }

pub data Rules {
  reserve: Level,      // No robot should fall below this.
  nearly_full: Level,  // From this level, a robot whose charging has slowed may be bumped.
  min_charge_minutes: Period,
} where reserve < nearly_full, "reserve must be below nearly_full"

// The number of robots that have to be working, from this time until the next Demand's.
pub data Demand { from: ClockTime, robots: u32 }

pub data Model {
  drain: Drain,
  // By type of dock. The model is compatible with just these types.
  curves: Map<Text, Curve>,
  // Charging stops here, on every type of dock. It can't be below the rules' `nearly_full`.
  charge_limit: Level = battery.full,
}

// The percentage of the battery that's used in a minute.
pub data Drain { working: Rate, driving: Level, waiting: Level }

pub data Dock { name: Name, kind: Text, closed: List<Closure> = [] }

// A time when a dock is out of service. It may overlap another, or run past the end of the shift.
pub data Closure { from: ClockTime, minutes: Period }

pub data Robot { name: Name, model: Text, zone: Text, level: Level, on_dock: OnDock? = none }

// The dock that a robot is on as the plan starts, and how long it has been there.
pub data OnDock { dock: Text, minutes: Minutes }

pub Warehouse is Json
pub Dock is Json { kind as "type" }
