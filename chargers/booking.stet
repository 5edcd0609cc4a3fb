// One robot's visit to a dock, and the rules that bookings have to keep.

pub module

import ./battery { Level, Percent }
import ./hours
import ./site { Route, Site }

// Times are minutes of the shift. The robot holds the dock from `plugs_in_at` until just before
// `unplugs_at`, and is away from its work from `leaves_at` until just before `back_at`.
// A robot that starts on the dock has no `leaves_at`, and plugs in at minute 0.
pub data Booking {
  robot: Size,
  dock: Size,
  leaves_at: Size?,
  plugs_in_at: Size,
  unplugs_at: Size,
  back_at: Size,
  level_in: Level,
  level_out: Level,
  ending: Ending,
}

// Why the robot is unplugged when it is. `needed` says what the planner expected when the robot
// left, which later bookings may change.
pub type Ending =
  | full
  | shift_over
  | dock_closes  // Its dock closes in that very minute, and it isn't full.
  | at_limit     // It's at or above its model's limit, but isn't full, and its dock stays open.
  | needed       // Too few robots would be working without it.
  | turn_over    // It's cut short for other robots, and one of them has the dock next.
  // It's cut short for other robots, but none of them has the dock next. That includes a robot that
  // was to be bumped, and still leaves then, though its newcomer stays put after all.
  | turn_unused
  | bumped(by: Size)

// Returns how much of its minimum charge the robot has yet to have when this booking begins.
pub fn Booking.minutes_owed(self, site: Site) -> Size {
  had = if @leaves_at is none and site.robots[@robot].on_dock is some(start) {
    start.minutes
  } else {
    0
  }

  max(site.rules.min_charge_minutes - had, 0)
}

// Returns the lowest level at which the robot may be unplugged. One that this plan didn't send only
// has to be able to drive to its zone and to the dock again.
pub fn Booking.level_owed(self, route: Route) -> Percent {
  if @leaves_at is none { route.cost * 2 } else { route.gainful_level(@level_in) }
}

pub spec fn Booking.away_from(self) -> Size { @leaves_at else 0 }

pub spec fn is_away(bookings: [Booking], robot: Int, minute: Int) -> Bool {
  any each in bookings {
    each.robot == robot and each.away_from() <= minute < each.back_at
  }
}

pub spec fn docks_hold_one_robot(bookings: [Booking]) -> Bool {
  every j in 0..bookings.size {
    every i in 0..j {
      if bookings[i].dock == bookings[j].dock { bookings[i].unplugs_at <= bookings[j].plugs_in_at }
    }
  }
}

pub spec fn robots_make_one_trip_at_a_time(bookings: [Booking]) -> Bool {
  every j in 0..bookings.size {
    every i in 0..j {
      if bookings[i].robot == bookings[j].robot { bookings[i].back_at <= bookings[j].away_from() }
    }
  }
}

// The robot can use the dock, and has the time for the drive each way and the energy to drive back.
pub spec fn follows_a_route(site: Site, booking: Booking) -> Bool {
  site.route(booking.robot, booking.dock) is some(route)
    and booking.plugs_in_at
      == (if booking.leaves_at is some(left) { left + route.minutes } else { 0 })
    and booking.back_at == booking.unplugs_at + route.minutes
    and booking.level_out >= route.cost
}

// The level that's predicted for the robot when it leaves, by minute and then by robot, covers the
// drive to the dock, and it plugs in with the rest.
pub spec fn is_within_reach(site: Site, levels: [List<Level>], booking: Booking) -> Bool {
  left = booking.leaves_at else return true
  site.route(booking.robot, booking.dock) is some(route)
    and left < levels.size
    and booking.robot < levels[left].size
    and levels[left][booking.robot] >= route.cost
    and booking.level_in == levels[left][booking.robot] - route.cost
}

// Only a robot that starts on a dock gets there without leaving. It stays until it has the energy
// to drive to its zone and to that dock again.
pub spec fn continues_a_charge(site: Site, booking: Booking) -> Bool {
  if booking.leaves_at is none {
    site.route(booking.robot, booking.dock) is some(route)
      and site.robots[booking.robot].on_dock is some(start)
      and start.dock == booking.dock
      and booking.level_in == site.robots[booking.robot].level
      and booking.level_out >= route.cost * 2
  }
}

// Each robot that starts on a dock has one booking for that. Those come first, in the robots'
// order.
pub spec fn docked_robots_come_first(site: Site, bookings: [Booking]) -> Bool {
  (every robot, details in site.robots {
    if details.on_dock is not none {
      any each in bookings { each.robot == robot and each.leaves_at is none }
    }
  })
    and every j in 0..bookings.size {
      every i in 0..j {
        if bookings[j].leaves_at is none {
          bookings[i].leaves_at is none and bookings[i].robot < bookings[j].robot
        }
      }
    }
}

pub spec fn follows_its_curve(site: Site, booking: Booking) -> Bool {
  minutes = booking.unplugs_at - booking.plugs_in_at
  site.route(booking.robot, booking.dock) is some(route)
    and booking.level_out == route.after_minutes(booking.level_in, minutes)
}

// The minutes before the plan count, for a robot that starts on the dock.
pub spec fn gets_minimum_charge(site: Site, booking: Booking) -> Bool {
  details = site.robots.get(booking.robot) else return false
  since = if booking.leaves_at is none and details.on_dock is some(start) {
    -start.minutes
  } else {
    booking.plugs_in_at
  }

  since + site.rules.min_charge_minutes <= booking.unplugs_at
    and booking.plugs_in_at <= booking.unplugs_at <= site.shift.minutes
}

pub spec fn is_within_open_hours(site: Site, booking: Booking) -> Bool {
  site.docks.get(booking.dock) is some(dock)
    and hours.is_open_between(site.shift, dock, booking.plugs_in_at, booking.unplugs_at)
}

// A booking that ends just as its dock closes says so, unless the robot is full. No other does.
pub spec fn says_if_dock_closes(site: Site, booking: Booking) -> Bool {
  dock = site.docks.get(booking.dock) else return false
  if not hours.is_closed(site.shift, dock, booking.unplugs_at) {
    booking.ending is not :dock_closes
  } else if booking.level_out == battery.full {
    booking.ending is :full
  } else {
    booking.ending is :dock_closes
  }
}

// A booking that ends at or above the limit says so, unless the robot is full or its dock closes
// just then. No other does.
pub spec fn says_if_at_limit(site: Site, booking: Booking) -> Bool {
  route = site.route(booking.robot, booking.dock) else return false
  dock = site.docks.get(booking.dock) else return false
  closes = hours.is_closed(site.shift, dock, booking.unplugs_at)
  (booking.ending is :at_limit) == (route.limit <= booking.level_out < battery.full and not closes)
}

// A robot with a limit begins its last minute on the dock below that, or short of its minimum.
pub spec fn gives_up_dock_at_limit(site: Site, booking: Booking) -> Bool {
  route = site.route(booking.robot, booking.dock) else return false
  if route.limit == battery.full or booking.unplugs_at == 0 { return true }
  last = booking.unplugs_at - 1
  route.after_minutes(booking.level_in, last - booking.plugs_in_at) < route.limit
    or not gets_minimum_charge(site, Booking { ..booking, unplugs_at: last })
}

// A robot that's sent gains more than both drives use, even if the drive back ends after the shift.
pub spec fn pays_for_itself(site: Site, booking: Booking) -> Bool {
  if booking.leaves_at is none { return true }
  site.route(booking.robot, booking.dock) is some(route)
    and booking.level_out - booking.level_in > route.cost * 2
}

// What's left after the drive back is more than the level that's predicted when the robot leaves.
pub spec fn gets_back_with_more(site: Site, levels: [List<Level>], booking: Booking) -> Bool {
  left = booking.leaves_at else return true
  site.route(booking.robot, booking.dock) is some(route)
    and left < levels.size
    and booking.robot < levels[left].size
    and booking.level_out - route.cost > levels[left][booking.robot]
}

pub spec fn is_bumped_fairly(site: Site, booking: Booking) -> Bool {
  if booking.ending is :bumped(_) {
    site.route(booking.robot, booking.dock) is some(route)
      and booking.level_out >= site.rules.nearly_full
      and battery.has_slowed(route.curve, booking.level_out)
      and battery.slows_at(route.curve) < battery.full
  }
}

// No robot is bumped for nothing: the one that it gives way to plugs in there in that very minute.
pub spec fn bumps_hand_over(bookings: [Booking]) -> Bool {
  every bumped in bookings {
    if bumped.ending is :bumped(newcomer) {
      any next in bookings {
        next.robot == newcomer
          and next.dock == bumped.dock
          and next.plugs_in_at == bumped.unplugs_at
      }
    }
  }
}

// A turn is said to be over only if another robot takes the next one, and unused only if none does.
pub spec fn turns_hand_over(bookings: [Booking]) -> Bool {
  every i, each in bookings {
    if each.ending is :turn_over | :turn_unused {
      (each.ending is :turn_over) == is_followed_by_another(bookings, i)
    }
  }
}

// The next booking on this one's dock is another robot's.
spec fn is_followed_by_another(bookings: [Booking], position: Size) -> Bool {
  any next in position + 1..bookings.size {
    bookings[next].dock == bookings[position].dock
      and bookings[next].robot != bookings[position].robot
      and every between in position + 1..next { bookings[between].dock != bookings[position].dock }
  }
}

// The booking would keep every rule if a bump cut it short at this minute.
pub spec fn may_be_bumped(site: Site, held: Booking, minute: Size) -> Bool {
  route = site.route(held.robot, held.dock) else return false
  level_out = route.after_minutes(held.level_in, minute - held.plugs_in_at)
  cut_short = Booking { ..held, unplugs_at: minute, level_out, ending: :bumped(0) }
  minute < held.unplugs_at
    and gets_minimum_charge(site, cut_short)
    and pays_for_itself(site, cut_short)
    and continues_a_charge(site, cut_short)
    and is_bumped_fairly(site, cut_short)
}
