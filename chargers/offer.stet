// What one dock can offer one robot: when it could have the dock, whether it should go then, and
// how that compares with its other offers.
import ./battery { Level }
import ./grant { Opening }
import ./outlook { Outlook }
import ./schedule { Schedule }
import ./site { Route, Site }
import ./strategy { Strategy }

// An opening that a robot would accept, with what's needed to compare it with others.
pub data Offer {
  opening: Opening,
  leaves_at: Size,
  arrives_below_reserve: Bool,
  handover: Handover?,
  bumps: Bool,
  // When it could be back nearly full, which weighs a fast dock against a near one.
  ready_at: Size,
}

// How a robot that started on the dock would give way to the newcomer.
pub data Handover {
  level: Level,  // As it's unplugged.
  // If it's already making way for others, how far from full that leaves it. It would get that back
  // by staying on, if nobody came.
  forgone: Level,
}

// The soonest that a robot could leave for a dock, and its level then.
data Departure { robot: Size, leaves_at: Size, level: Level }

pub spec fn Offer.is_bookable_when_due(self, current: Schedule) -> Bool {
  if @leaves_at == current.now() { @opening.is_bookable(current) }
}

// Returns what decides between offers that are otherwise as good. The least is the best.
pub fn Offer.tie_breaks(self, among: [Offer], using: Strategy) -> (Size, Level, Bool, Size) {
  (@passes_over(among, using), @handover?.forgone else 0, @bumps, @ready_at)
}

// Returns how many robots that started on docks ought to give way before this offer's. It's a count
// so as to rank those robots only among themselves.
fn Offer.passes_over(self, among: [Offer], using: Strategy) -> Size {
  level = @handover?.level else return 0
  among.count(offer => {
    other = offer.handover?.level else return false
    if using.bumps_emptiest { other < level } else { other > level }
  })
}

// Returns none if the robot can't go to this dock, or shouldn't.
pub fn offer_at(
  current: Schedule,
  ahead: Outlook,
  using: Strategy,
  robot: Size,
  dock: Size,
) -> Offer? {
  claim if result is some(offer) { offer.is_bookable_when_due(current) }

  if current.trip(robot) is not none { return none }
  site = current.site
  route = try site.route(robot, dock)
  plugs_in_at = earliest_start(current, ahead, robot, dock, current.now() + route.minutes)
  departure = departure_at(current, robot, plugs_in_at - route.minutes)
  level_in = try Level.of(departure.level - route.cost)
  if not is_worth_the_drive(site, ahead, departure, level_in) { return none }

  minutes_left = site.hours[dock].open_until(plugs_in_at) - plugs_in_at
  wanted = using.queueing.level_wanted(current, robot, dock, plugs_in_at)
  shortest = try grant.shortest_charge(site, route, level_in, wanted, minutes_left)
  back_at = plugs_in_at + shortest + route.minutes
  if not may_leave_work(site, ahead, using, departure, back_at) { return none }

  scored(current, route, Opening { robot, dock, plugs_in_at, level_in, shortest })
}

// Returns the first minute from `arrival` on at which the robot could have the dock.
fn earliest_start(
  current: Schedule,
  ahead: Outlook,
  robot: Size,
  dock: Size,
  arrival: Size,
) -> Size {
  claim result >= arrival
  claim result >= current.free_at(dock) or current.bumped(dock, result, robot) is not none

  site = current.site
  open = site.hours[dock]
  held = current.latest_at(dock) else return open.next_start(arrival)

  // Nobody is bumped for a robot that's nearly full itself, or that will last the shift anyway.
  if current.level(robot) < site.rules.nearly_full and ahead.stops_at(robot) < site.shift.minutes {
    route = current.route(held.robot, dock)
    worth_the_trip = max(held.level_owed(route), site.useful_level(held.robot, route))
    level = max(site.bumping_level(route), worth_the_trip)
    minutes = route.minutes_toward(held.level_in, level)
    start = open.next_start(max(arrival, held.plugs_in_at + max(minutes, held.minutes_owed(site))))
    if current.bumped(dock, start, robot) is not none { return start }
  }

  open.next_start(max(arrival, held.unplugs_at))
}

fn departure_at(current: Schedule, robot: Size, leaves_at: Size) -> Departure {
  level = current.site.level_in_zone(robot, current.level(robot), leaves_at - current.now())
  Departure { robot, leaves_at, level }
}

// A robot that can still work has no need to go when it's nearly full, or to spend its reserve. One
// that has stopped may spend it, unless it can keep it by waiting for a good dock.
fn is_worth_the_drive(site: Site, ahead: Outlook, departure: Departure, level_in: Level) -> Bool {
  keeps_reserve = level_in >= site.rules.reserve
  if site.minutes_of_work(departure.robot, departure.level) > 0 {
    keeps_reserve and departure.level < site.rules.nearly_full
  } else {
    keeps_reserve or not ahead.has_good_dock(departure.robot)
  }
}

// A robot that would be missed goes only if it can't last the shift, and can't put it off for long.
fn may_leave_work(
  site: Site,
  ahead: Outlook,
  using: Strategy,
  departure: Departure,
  back_at: Size,
) -> Bool {
  Departure { robot, leaves_at, level } = departure
  if ahead.first_missed(robot, leaves_at, back_at) is none { return true }
  if ahead.stops_at(robot) >= site.shift.minutes { return false }

  notice_ends_at = leaves_at + using.notice_minutes
  ahead.due_at(robot) <= notice_ends_at
    or (using.beats_closings
      and is_shut_out(site, robot, notice_ends_at, leaves_at + site.minutes_of_work(robot, level)))
}

// Whichever of these minutes the robot left in, all of its docks would be closed or about to close.
fn is_shut_out(site: Site, robot: Size, from: Size, until: Size) -> Bool {
  for dock, open in site.hours {
    route = site.route(robot, dock) else continue
    if open.next_start(from + route.minutes) < until + route.minutes { return false }
  }

  true
}

fn scored(current: Schedule, route: Route, opening: Opening) -> Offer {
  rules = current.site.rules
  to_nearly_full = route.minutes_toward(opening.level_in, rules.nearly_full)
  Offer {
    opening,
    leaves_at: opening.plugs_in_at - route.minutes,
    arrives_below_reserve: opening.level_in < rules.reserve,
    handover: handover_at(current, opening.dock, opening.plugs_in_at),
    bumps: opening.plugs_in_at < current.free_at(opening.dock),
    ready_at: opening.plugs_in_at + to_nearly_full + route.minutes,
  }
}

// Returns none unless a robot that started on this dock would give way to one that plugs in at this
// minute, by a bump or for a turn.
fn handover_at(current: Schedule, dock: Size, minute: Size) -> Handover? {
  held = try current.latest_at(dock)
  if held.leaves_at is not none { return none }
  is_making_way = grant.making_way(current, held.robot) is not none
  if minute >= held.unplugs_at and not is_making_way { return none }

  Handover {
    level: current.route(held.robot, dock).charged(held.level_in, min(minute, held.unplugs_at)),
    forgone: if is_making_way { battery.full - held.level_out } else { 0 },
  }
}
