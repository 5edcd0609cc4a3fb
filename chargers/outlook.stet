// An estimate of the rest of the shift if no more bookings were made. It only guides the
// dispatcher's choices. What a plan reports comes from playing the shift out.
import ./battery { Level }
import ./schedule { Schedule }
import ./site { Site }
import ./strategy { Strategy }

// The minutes in which a robot will work, which end just before `until`, and its level at first.
data Stint { from: Size, until: Size, level: Level }

// A robot's good docks, which will be open when it needs one and which it could reach with its
// reserve, and the last minute at which it could leave for one.
data Prospects { docks: List<Size>, last_chance: Size }

// The docks that robots count on. It's all that `Strategy.keeps_to_good_docks` changes.
type Reliance = any_dock | good_docks(by_robot: List<Prospects>)

pub type Outlook {
  stints: List<Stint>,  // By robot.
  spare: List<Int>,     // The robots working minus those needed, by minute.
  reliance: Reliance,
}

pub fn Outlook.new(current: Schedule, using: Strategy) -> Outlook {
  site = current.site
  stints = List.filled_by(site.robots.size, robot => next_stint(current, robot))

  var changes = List.filled(site.shift.minutes + 1, 0)
  for stint in stints {
    changes[stint.from] += 1
    changes[stint.until] -= 1
  }

  var spare = List<Int>(), working = 0
  for minute, needed in site.needed {
    working += changes[minute]
    spare.push(working - using.kept_at_work(needed))
  }

  reliance: Reliance = if using.keeps_to_good_docks {
    :good_docks(List.filled_by(stints.size, robot => prospects_of(site, robot, stints[robot])))
  } else {
    :any_dock
  }

  Outlook { stints, spare, reliance }
}

// Returns the good docks that the robot keeps to, or none if any dock will do.
fn Outlook.prospects(self, robot: Size) -> read Prospects? {
  :good_docks(by_robot) = @reliance else return none
  if by_robot[robot].docks.is_empty() { none } else { by_robot[robot] }
}

pub fn Outlook.has_good_dock(self, robot: Size) -> Bool { @prospects(robot) is not none }

// The robot has a good dock, and this isn't one.
pub fn Outlook.shuns(self, robot: Size, dock: Size) -> Bool {
  @prospects(robot) is some(good) and not good.docks.has(dock)
}

// Returns how many docks the robot counts on.
pub fn Outlook.docks_for(self, site: Site, robot: Size) -> Size {
  @prospects(robot)?.docks.size else site.robots[robot].routes.count(route => route is not none)
}

// Returns how many docks all the robots count on in this minute.
pub fn Outlook.docks_at(self, site: Site, minute: Size) -> Size {
  match @reliance {
    :any_dock => site.docks_in_service
    :good_docks(_) => site.hours.count(open => not open.is_closed_at(minute))
  }
}

// Returns the minute at which the robot will have to stop work, or to leave for a good dock.
pub fn Outlook.due_at(self, robot: Size) -> Size {
  good = @prospects(robot) else return @stops_at(robot)
  min(good.last_chance, @stops_at(robot))
}

// Returns the minute at which the robot will have to stop work, or the end of the shift.
pub fn Outlook.stops_at(self, robot: Size) -> Size { @stints[robot].until }

// Returns the first minute in this range that would be short of robots if this one were away.
pub fn Outlook.first_missed(self, robot: Size, from: Size, until: Size) -> Size? {
  stint = @stints[robot]
  for minute in from..min(until, @spare.size) {
    spare_without_it = if stint.from <= minute < stint.until {
      @spare[minute] - 1
    } else {
      @spare[minute]
    }

    if spare_without_it < 0 { return minute }
  }

  none
}

fn next_stint(current: Schedule, robot: Size) -> Stint {
  var from = current.now(), level = current.level(robot)
  if current.trip(robot) is some(trip) {
    from = trip.back_at
    level = battery.drained(trip.level_out, current.route(robot, trip.dock).cost)
  }

  end = current.site.shift.minutes
  Stint {
    from: min(from, end),
    until: min(from + current.site.minutes_of_work(robot, level), end),
    level,
  }
}

fn prospects_of(site: Site, robot: Size, stint: Stint) -> Prospects {
  var prospects = Prospects { docks: [], last_chance: 0 }
  last_start = site.shift.minutes - site.rules.min_charge_minutes
  for dock, open in site.hours {
    route = site.route(robot, dock) else continue
    floor = site.rules.reserve + route.cost
    if stint.level < floor { continue }
    arrival = stint.from + route.minutes
    can_wait = site.minutes_above(robot, stint.level, floor) else site.shift.minutes
    latest = min(arrival + can_wait, last_start)
    if latest < arrival { continue }

    // A dock that will have closed by the time that the robot needs it is nothing to count on.
    if open.next_start(max(arrival, min(stint.until, latest))) <= latest {
      prospects.docks.push(dock)
      prospects.last_chance = max(prospects.last_chance, latest - route.minutes)
    }
  }

  prospects
}
