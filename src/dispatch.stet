// Decides who leaves for which dock, and for how long.
import ./battery { Level }
import ./ranking
import ./schedule { Schedule, Visit }

// A visit that a robot could make, if it stayed in its zone for `wait` more minutes.
data Offer {
  visit: Visit,
  wait: Size,
  bumps: Bool,
  arrives_below_reserve: Bool,
  // When it could be back nearly full, which weighs a fast dock against a near one.
  ready_at: Size,
}

// Books the robots that should leave in the current minute.
pub fn dispatch(edit current: Schedule) {
  var is_claimed = List.filled(current.site.docks.size, false)
  for rank in ranking.rank(current) {
    offer = best_offer(current, rank.robot, is_claimed) else continue

    // A robot claims its dock even if it's too early to leave. Otherwise a less urgent robot with
    // a longer drive would get the dock, just by having to leave sooner.
    is_claimed[offer.visit.dock] = true
    if offer.wait == 0 { current.book(offer.visit) }
  }
}

fn best_offer(current: Schedule, robot: Size, is_claimed: [Bool]) -> Offer? {
  claim if result is some(offer) and offer.wait == 0 { current.allows(offer.visit) }

  var offers = List<Offer>()
  for dock, claimed in is_claimed {
    if not claimed and offer_at(current, robot, dock) is some(offer) { offers.push(offer) }
  }

  offers.min_by(offer => (offer.arrives_below_reserve, offer.wait, offer.bumps, offer.ready_at))
}

fn offer_at(current: Schedule, robot: Size, dock: Size) -> Offer? {
  claim if result is some(offer) and offer.wait == 0 { current.allows(offer.visit) }

  if current.trip(robot) is not none { return none }
  site = current.site
  route = try site.route(robot, dock)
  plugs_in_at = earliest_start(current, robot, dock, current.now() + route.minutes)
  wait = plugs_in_at - route.minutes - current.now()
  level = site.level_in_zone(robot, current.level(robot), wait)
  if level < route.cost { return none }

  // A robot that can still work has no need to go when it's nearly full, or to spend its reserve.
  level_in: Level = level - route.cost
  arrives_below_reserve = level_in < site.rules.reserve
  can_work = site.minutes_of_work(robot, level) > 0
  if can_work and (level >= site.rules.nearly_full or arrives_below_reserve) { return none }

  to_full = battery.minutes_to_reach(route.curve, level_in, battery.full)
  minutes = min(max(to_full, site.rules.min_charge_minutes), site.shift.minutes - plugs_in_at)
  if minutes < site.rules.min_charge_minutes { return none }

  // The trip has to gain more than the two drives use.
  if battery.charged(route.curve, level_in, minutes) - route.cost <= level { return none }

  to_nearly_full = battery.minutes_to_reach(route.curve, level_in, site.rules.nearly_full)
  Offer {
    visit: Visit {
      robot,
      dock,
      minutes,
      ending: if minutes >= to_full { :full } else { :shift_over },
    },
    wait,
    bumps: plugs_in_at < current.free_at(dock),
    arrives_below_reserve,
    ready_at: plugs_in_at + to_nearly_full + route.minutes,
  }
}

// Returns the first minute from `arrival` on at which the robot could have the dock.
fn earliest_start(current: Schedule, robot: Size, dock: Size, arrival: Size) -> Size {
  claim result >= arrival
  claim result >= current.free_at(dock) or current.bumped(dock, result, robot) is not none

  held = current.latest_at(dock) else return arrival
  if needs_charge(current, robot) {
    site = current.site
    route = current.route(held.robot, dock)
    level = max(site.bumping_level(route), site.useful_level(held.robot, route))
    minutes = max(
      battery.minutes_to_reach(route.curve, held.level_in, level),
      site.rules.min_charge_minutes,
    )
    start = max(arrival, held.plugs_in_at + minutes)
    if current.bumped(dock, start, robot) is not none { return start }
  }

  max(arrival, held.unplugs_at)
}

// Nobody is bumped for a robot that's nearly full itself, or that will last the shift anyway.
fn needs_charge(current: Schedule, robot: Size) -> Bool {
  site = current.site
  level = current.level(robot)
  level < site.rules.nearly_full
    and current.now() + site.minutes_of_work(robot, level) < site.shift.minutes
}
