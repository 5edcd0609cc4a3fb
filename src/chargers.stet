// The library's entry point: `plan` shares a warehouse's docks among its robots for one shift.
import ./battery { Level }
import ./booking { Booking }
import ./dispatch
import ./ranking { Rank }
import ./schedule { Activity, Schedule }
import ./site { Site }
import ./warehouse { Warehouse }
import ./warnings { BelowReserve, Shortfall, Stranded }

// A robot or a dock is given by its position in the warehouse's list, and a time by its minute of
// the shift.
pub data Plan {
  site: Site,
  ranking: List<Rank>,      // At the start of the shift.
  bookings: List<Booking>,  // In order of leaving.
  // Both are by minute and then by robot. `levels` has one more row, for the end of the shift.
  levels: List<List<Level>>,
  activities: List<List<Activity>>,
  shortfalls: List<Shortfall>,
  below_reserve: List<BelowReserve>,
  stranded: List<Stranded>,
}

// Fails with a site.Problem if the parts of the warehouse don't fit together. Too few docks is no
// failure: the plan says what will go wrong.
pub fn plan(given: Warehouse) -> Plan {
  claim if succeeds { keeps_booking_rules(result) }
  claim if succeeds { names_robots_below_reserve(result) }
  claim if succeeds { reports_shortfalls(result) }

  start = Schedule(Site(given))
  played = play_shift(start)
  Plan {
    site: played.site,
    ranking: ranking.rank(start),
    bookings: played.bookings,
    levels: played.levels,
    activities: played.activities,
    shortfalls: warnings.shortfalls(played.site.needed, played.activities),
    below_reserve: warnings.below_reserve(played),
    stranded: warnings.stranded(played),
  }
}

fn play_shift(take start: Schedule) -> Schedule {
  var current = start
  while current.now() < current.site.shift.minutes {
    dispatch.dispatch(edit current)
    current.advance()
  }

  current
}

spec fn keeps_booking_rules(made: Plan) -> Bool {
  booking.docks_hold_one_robot(made.bookings)
    and booking.robots_make_one_trip_at_a_time(made.bookings)
    and every each in made.bookings {
      booking.follows_a_route(made.site, each)
        and booking.is_within_reach(made.site, made.levels, each)
        and booking.gets_minimum_charge(made.site, each)
        and booking.is_bumped_fairly(made.site, each)
    }
}

spec fn names_robots_below_reserve(made: Plan) -> Bool {
  (every row in made.levels { row.size == made.site.robots.size })
    and every robot in 0..made.site.robots.size {
      made.below_reserve.any(named => named.robot == robot)
        == made.levels.any(row => row[robot] < made.site.rules.reserve)
    }
}

spec fn reports_shortfalls(made: Plan) -> Bool {
  made.activities.size == made.site.needed.size and every minute in 0..made.site.needed.size {
    warnings.is_reported(made.shortfalls, minute)
      == (made.activities[minute].count(it => it == :working) < made.site.needed[minute])
  }
}
