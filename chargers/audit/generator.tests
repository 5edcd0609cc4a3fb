// Draws warehouses from a seed. old_harms.tests has figures for particular seeds, so a change to
// what's drawn here, or to the order of the draws, needs a new function.
import random
import ../battery { Level, Percent, Step }
import ../samples { at }
import ../site { Site }
import ../warehouse { Demand, Dock, Drain, Model, Robot, Rules, Shift, Warehouse }
import ./floor

type Dice { rng: random.Rng, is_extreme: Bool }

// Returns a number from `low` to `usual`, or sometimes an end of all that the input allows.
fn Dice.number(edit self, low: Int, usual: Int, high: Int) -> Int {
  if @is_extreme and @rng.below(5) == 0 {
    return if @rng.below(2) == 0 { low } else { high }
  }

  low + @rng.below(usual - low + 1)
}

fn Dice.percent(edit self, low_thousandths: Int, usual_thousandths: Int) -> Level {
  Percent.units(@number(low_thousandths, usual_thousandths, 100_000))
}

fn Dice.model(edit self) -> Model {
  drain = Drain {
    working: @percent(1, 1000),
    driving: @percent(0, 1000),
    waiting: @percent(0, 200),
  }

  var model = Model { drain, curves: Map() }
  for kind in ["a", "b"] {
    if @rng.below(4) == 0 { continue }
    model.curves[kind] = [
      Step { up_to: Percent.units(@number(1, 20_000, 49_999)), per_minute: @percent(1, 4000) },
      Step { up_to: Percent.units(50_000 + @rng.below(45_000)), per_minute: @percent(1, 5000) },
      Step { up_to: 100, per_minute: @percent(1, 1500) },
    ]
  }

  model
}

pub fn generate(seed: u32, is_extreme: Bool) -> Warehouse {
  var dice = Dice { rng: random.new(seed), is_extreme }
  reserve = dice.number(0, 25_000, 99_999)
  var given = Warehouse {
    shift: Shift { starts_at: at(0), minutes: dice.number(1, 180, 200) },
    rules: Rules {
      reserve: Percent.units(reserve),
      nearly_full: Percent.units(max(reserve + 1, 100_000 - dice.number(0, 45_000, 100_000))),
      min_charge_minutes: dice.number(1, 15, 1440),
    },
    demand: [],
    models: Map(),
    docks: [],
    travel_minutes: Map(),
    robots: [],
  }

  for name in ["m0", "m1"] { given.models[name] = dice.model() }
  for dock in 0..dice.number(1, 3, 6) {
    given.docks.push(Dock { name: "D{dock}", kind: if dice.rng.below(2) == 0 { "a" } else { "b" } })
  }

  for zone in ["z0", "z1", "z2"] {
    given.travel_minutes[zone] = Map()
    for dock in copy given.docks {
      if dice.rng.below(8) > 0 {
        samples.set_travel(edit given, zone, dock.name, dice.number(0, 8, 1440))
      }
    }
  }

  for robot in 0..dice.number(0, 10, 12) {
    model = "m{dice.rng.below(2)}"
    zone = "z{dice.rng.below(3)}"
    given.robots.push(Robot { name: "R{robot}", model, zone, level: dice.percent(0, 100_000) })
  }

  var minute = 0
  while minute < given.shift.minutes {
    robots = u32(dice.number(0, given.robots.size, Int(u32.max_value())))
    given.demand.push(Demand { from: at(minute), robots })
    minute += dice.number(1, 90, 200)
  }

  given
}

pub fn with_random_closings(take given: Warehouse, seed: u32) -> Warehouse {
  var dice = Dice { rng: random.new(~seed), is_extreme: true }
  for dock in 0..given.docks.size {
    for _ in 0..dice.number(0, 2, 4) {
      from = dice.number(0, given.shift.minutes - 1, given.shift.minutes - 1)
      samples.close(edit given, dock, from, minutes: dice.number(1, 40, 1440))
    }
  }

  given
}

pub fn with_random_limits(take given: Warehouse, seed: u32) -> Warehouse {
  var dice = Dice { rng: random.new(seed ^ 2), is_extreme: true }
  lowest = given.rules.nearly_full.units
  for _, edit model in given.models {
    model.charge_limit = Percent.units(dice.number(lowest, 100_000, 100_000))
  }

  given
}

// Tries a robot on each dock, and expects to be refused just where the model says that it can't
// stay.
pub fn with_random_docked(take given: Warehouse, seed: u32) -> Warehouse {
  var dice = Dice { rng: random.new(seed ^ 1), is_extreme: true }
  var robots = List<Size>.filled_by(given.robots.size, robot => robot)
  dice.rng.shuffle(edit robots)
  for dock, robot in robots.first_items(given.docks.size) {
    minutes = dice.number(0, 20, 1440)
    samples.put_on_dock(edit given, robot, dock, minutes)
    if not floor.can_stay(given, robot, dock, minutes) {
      expect Site(given) fails site.Problem.bad_start(_, _, _)
      given.robots[robot].on_dock = none
    }
  }

  given
}
