// What a plan's predicted levels and activities have to be. Together these rules leave just one
// forecast for a site and its bookings. They're kept apart from the code that plays the shift, so
// that one slip can't change both.
//
// Levels and activities are by minute and then by robot.

pub module

import ./battery { Level, Percent }
import ./booking { Booking }
import ./schedule { Activity }
import ./site { Route, Site }

// Each robot has an activity in every minute, and a level at both ends of it.
pub spec fn is_complete(site: Site, levels: [List<Level>], activities: [List<Activity>]) -> Bool {
  levels.size == activities.size + 1
    and (every row in levels { row.size == site.robots.size })
    and every row in activities { row.size == site.robots.size }
}

pub spec fn starts_as_given(site: Site, levels: [List<Level>]) -> Bool {
  levels.size > 0
    and levels[0].size == site.robots.size
    and every robot, details in site.robots { levels[0][robot] == details.level }
}

// Whenever no booking has a robot away, it works if it can, and otherwise waits.
pub spec fn follows_work(
  site: Site,
  bookings: [Booking],
  levels: [List<Level>],
  activities: [List<Activity>],
) -> Bool {
  is_complete(site, levels, activities) and every minute in 0..activities.size {
    every robot in 0..site.robots.size {
      booking.is_away(bookings, robot, minute)
        or works_or_waits(
          site,
          robot,
          activities[minute][robot],
          levels[minute][robot],
          levels[minute + 1][robot],
        )
    }
  }
}

pub spec fn works_or_waits(
  site: Site,
  robot: Size,
  activity: Activity,
  from: Level,
  to: Level,
) -> Bool {
  details = site.robots.get(robot) else return false
  if site.can_work(robot, from) {
    activity is :working and to == from - details.drain.working
  } else {
    activity is :waiting and to == max(from - details.drain.waiting, 0)
  }
}

// For as much of the trip as has been played, the robot does what its booking says.
pub spec fn follows_trip(
  site: Site,
  trip: Booking,
  levels: [List<Level>],
  activities: [List<Activity>],
) -> Bool {
  route = site.route(trip.robot, trip.dock) else return false
  driving = site.robots[trip.robot].drain.driving
  is_complete(site, levels, activities)
    and (every minute, row in activities {
      if trip.away_from() <= minute < trip.back_at { row[trip.robot] == activity_on(trip, minute) }
    })
    and every minute, row in levels {
      if trip.away_from() <= minute <= trip.back_at {
        is_level_on(trip, route, driving, minute, row[trip.robot])
      }
    }
}

pub spec fn activity_on(trip: Booking, minute: Int) -> Activity {
  if minute < trip.plugs_in_at {
    :driving_to_dock
  } else if minute < trip.unplugs_at {
    :charging
  } else {
    :driving_back
  }
}

// Every minute of a drive is paid for in full, so no battery runs flat on the way.
pub spec fn is_level_on(
  trip: Booking,
  route: Route,
  driving: Level,
  minute: Int,
  level: Level,
) -> Bool {
  if minute < trip.plugs_in_at {
    level == trip.level_in + driving * (trip.plugs_in_at - minute)
  } else if minute < trip.unplugs_at {
    level == route.after_minutes(trip.level_in, minute - trip.plugs_in_at)
  } else {
    level == trip.level_out - driving * (minute - trip.unplugs_at)
  }
}
