// The library's entry point: `plan` shares a warehouse's docks among its robots for one shift.

pub module

import ./battery { Level }
import ./booking { Booking }
import ./dispatch
import ./forecast
import ./hindsight
import ./ranking { Rank }
import ./rescue
import ./schedule { Activity, Schedule }
import ./sharing
import ./site { Site }
import ./strategy { Strategy }
import ./warehouse { Warehouse }
import ./warnings { BelowReserve, Shortfall, Stranded }

// A robot or a dock is given by its position in the warehouse's list, and a time by its minute of
// the shift.
pub data Plan {
  site: Site,
  ranking: List<Rank>,      // At the start of the shift.
  bookings: List<Booking>,  // Those of robots that start on docks, and then in order of leaving.
  // Both are by minute and then by robot. `levels` has one more row, for the end of the shift.
  levels: List<List<Level>>,
  activities: List<List<Activity>>,
  shortfalls: List<Shortfall>,
  below_reserve: List<BelowReserve>,
  stranded: List<Stranded>,
}

// Fails with a site.Problem if the parts of the warehouse don't fit together. Too few docks is no
// failure: the plan says what will go wrong.
pub fn plan(given: Warehouse) -> Plan fails site.Problem {
  claim terminates
  claim succeeds == site.fits_together(given)
  claim if succeeds { result.site.describes(given) and keeps_the_rules(result) }
  claim if succeeds { spares_the_batteries(given, result) } by {
    rules_spare_the_batteries(given, result)
  }

  claim if succeeds {
    every using in strategy.all {
      if plan_with(result.site, using) returns other {
        is_redundant(using, result.site) or not is_better(other, result)
      }
    }
  }

  checked = Site(given)
  var best = plan_with(checked, strategy.all[0])
  for done, using in strategy.all[1..] {
    // None of the strategies that have been tried does better.
    invariant every i in 0..=done {
      if plan_with(checked, strategy.all[i]) returns other {
        is_redundant(strategy.all[i], checked) or not is_better(other, best)
      }
    }

    if best.harm() == (0, 0, 0) { break }
    if using.queueing is not :by_rank and not rescue.may_be_needed(checked) { continue }
    if using.queueing is :share_before_closing and not sharing.may_be_needed(checked) { continue }
    if using.keeps_to_good_docks and checked.docks_in_service < 2 { continue }
    if using.bumps_emptiest and checked.robots_on_docks() < 2 { continue }
    other = plan_with(checked, using)
    if other.harm() < best.harm() { best = other }
  }

  prove identical(best.site, checked)
  prove every using in strategy.all {
    is_redundant(using, best.site) == is_redundant(using, checked)
  }

  prove every using in strategy.all {
    if plan_with(checked, using) returns other {
      is_redundant(using, checked) or not is_better(other, best)
    }
  }

  best
}

// What goes wrong in a plan, worst first: stranded robots, robots below reserve, and missing work.
fn Plan.harm(self) -> (Size, Size, Int) {
  (@stranded.size, @below_reserve.size, @shortfalls.sum(period => period.robot_minutes))
}

fn plan_with(checked: Site, using: Strategy) -> Plan {
  claim identical(result.site, checked) and keeps_the_rules(result)

  var current = Schedule(checked)
  first_ranking = ranking.rank(current)
  while current.now() < checked.shift.minutes {
    dispatch.dispatch(edit current, using)
    current.advance()
  }

  hindsight.drop_needless_trips(edit current)
  Plan {
    site: current.site,
    ranking: first_ranking,
    bookings: current.bookings,
    levels: current.levels,
    activities: current.activities,
    shortfalls: warnings.shortfalls(current.site.needed, current.activities),
    below_reserve: warnings.below_reserve(current),
    stranded: warnings.stranded(current),
  }
}

// Stranding outranks the reserve, and the reserve outranks the rush. This checks `Plan.harm`, so it
// mustn't call it.
spec fn is_better(one: Plan, other: Plan) -> Bool {
  if one.stranded.size != other.stranded.size {
    one.stranded.size < other.stranded.size
  } else if one.below_reserve.size != other.below_reserve.size {
    one.below_reserve.size < other.below_reserve.size
  } else {
    one.shortfalls.sum(each => each.robot_minutes)
      < other.shortfalls.sum(each => each.robot_minutes)
  }
}

// The strategy is for a kind of trouble that this site doesn't have.
spec fn is_redundant(using: Strategy, checked: Site) -> Bool {
  (using.queueing is not :by_rank and not rescue.may_be_needed(checked))
    or (using.queueing is :share_before_closing and not sharing.may_be_needed(checked))
    or (using.keeps_to_good_docks and checked.docks_in_service < 2)
    or (using.bumps_emptiest and checked.robots_on_docks() < 2)
}

spec fn keeps_the_rules(made: Plan) -> Bool {
  keeps_booking_rules(made)
    and leaves_docked_robots_alone(made)
    and predicts_the_shift(made)
    and ranks_every_robot(made)
    and schedule.work_spares_the_reserve(made.site, made.levels, made.activities)
    and names_robots_below_reserve(made)
    and reports_shortfalls(made)
    and warnings.lists_stranded(made.stranded, made.site, made.bookings, made.levels)
}

spec fn keeps_booking_rules(made: Plan) -> Bool {
  booking.docks_hold_one_robot(made.bookings)
    and booking.bumps_hand_over(made.bookings)
    and booking.turns_hand_over(made.bookings)
    and booking.robots_make_one_trip_at_a_time(made.bookings)
    and booking.docked_robots_come_first(made.site, made.bookings)
    and every each in made.bookings {
      booking.follows_a_route(made.site, each)
        and booking.is_within_reach(made.site, made.levels, each)
        and booking.continues_a_charge(made.site, each)
        and booking.follows_its_curve(made.site, each)
        and booking.gets_minimum_charge(made.site, each)
        and booking.is_within_open_hours(made.site, each)
        and booking.says_if_dock_closes(made.site, each)
        and booking.says_if_at_limit(made.site, each)
        and booking.gives_up_dock_at_limit(made.site, each)
        and booking.pays_for_itself(made.site, each)
        and booking.gets_back_with_more(made.site, made.levels, each)
        and booking.is_bumped_fairly(made.site, each)
    }
}

// Whatever its own booking says, no other robot plugs in at the dock that a robot starts on, until
// that one has had its minimum and could drive to its zone and back.
spec fn leaves_docked_robots_alone(made: Plan) -> Bool {
  every robot, details in made.site.robots {
    every other in made.bookings {
      if details.on_dock is some(start) and other.dock == start.dock and other.robot != robot {
        start.minutes + other.plugs_in_at >= made.site.rules.min_charge_minutes
          and made.site.route(robot, start.dock) is some(route)
          and any minute in 0..=other.plugs_in_at {
            route.after_minutes(details.level, minute) >= route.cost * 2
          }
      }
    }
  }
}

// Nothing raises a robot's level past the limit that the engineer gave its model.
spec fn spares_the_batteries(given: Warehouse, made: Plan) -> Bool {
  every robot, details in given.robots {
    given.models.get(details.model) is some(model)
      and never_rises_past(made, robot, model.charge_limit)
  }
}

spec fn never_rises_past(made: Plan, robot: Size, limit: Level) -> Bool {
  (every each in made.bookings {
    if each.robot == robot { each.level_out <= max(each.level_in, limit) }
  })
    and (every row in made.levels { robot < row.size })
    and every minute in 0..made.levels.size - 1 {
      made.levels[minute + 1][robot] <= max(made.levels[minute][robot], limit)
    }
}

proof fn rules_spare_the_batteries(given: Warehouse, made: Plan) {
  require made.site.describes(given) and keeps_booking_rules(made) and predicts_the_shift(made)
  claim spares_the_batteries(given, made)

  prove every trip in made.bookings {
    made.site.route(trip.robot, trip.dock) is some(route)
      and every minute in 0..made.activities.size {
        if trip.away_from() <= minute < trip.back_at {
          made.levels[minute + 1][trip.robot] <= max(made.levels[minute][trip.robot], route.limit)
        }
      }
  }
}

spec fn predicts_the_shift(made: Plan) -> Bool {
  made.activities.size == made.site.shift.minutes
    and forecast.starts_as_given(made.site, made.levels)
    and forecast.follows_work(made.site, made.bookings, made.levels, made.activities)
    and every trip in made.bookings {
      forecast.follows_trip(made.site, trip, made.levels, made.activities)
    }
}

spec fn ranks_every_robot(made: Plan) -> Bool {
  ranking.is_in_order(made.ranking)
    and (every robot in 0..made.site.robots.size { made.ranking.any(each => each.robot == robot) })
    and every each in made.ranking {
      made.site.robots.get(each.robot) is some(robot)
        and ranking.is_time_left(robot, robot.level, each.minutes_left)
    }
}

spec fn names_robots_below_reserve(made: Plan) -> Bool {
  (every row in made.levels { row.size == made.site.robots.size })
    and made.below_reserve.all_distinct(low => low.robot)
    and (every low in made.below_reserve { low.is_accurate(made.site.rules.reserve, made.levels) })
    and every robot in 0..made.site.robots.size {
      made.below_reserve.any(named => named.robot == robot)
        == made.levels.any(row => row[robot] < made.site.rules.reserve)
    }
}

spec fn reports_shortfalls(made: Plan) -> Bool {
  warnings.are_apart(made.shortfalls)
    and (every period in made.shortfalls { period.is_accurate(made.site.needed, made.activities) })
    and made.activities.size == made.site.needed.size
    and every minute in 0..made.site.needed.size {
      warnings.is_reported(made.shortfalls, minute)
        == (made.activities[minute].count(it => it == :working) < made.site.needed[minute])
    }
}
