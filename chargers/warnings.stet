// What the engineer has to be told about a schedule: when it's short of robots, and which run low.

pub module

import ./battery { Level }
import ./booking { Booking }
import ./schedule { Activity, Schedule }
import ./site { Site }

// A period with too few robots working, which ends just before `until`.
pub data Shortfall {
  from: Size,
  until: Size,
  most_missing: Size,   // In its worst minute.
  robot_minutes: Size,  // All the work that's missing.
}

// A robot that's below reserve for the first time at minute `from`.
pub data BelowReserve { robot: Size, from: Size, lowest: Level }

// A robot that can't reach any dock from this minute on, so somebody has to fetch it.
pub data Stranded { robot: Size, from: Size }

pub spec fn is_reported(shortfalls: [Shortfall], minute: Int) -> Bool {
  any period in shortfalls { period.from <= minute < period.until }
}

// The periods are in order, and none of them overlaps or touches another.
pub spec fn are_apart(periods: [Shortfall]) -> Bool {
  every j in 0..periods.size {
    every i in 0..j { periods[i].until < periods[j].from }
  }
}

spec fn missing_in(minute: Int, needed: [u32], activities: [List<Activity>]) -> Int {
  row = activities.get(minute) else return 0
  max(Int(needed.get(minute) else 0) - row.count(it => it == :working), 0)
}

pub spec fn Shortfall.is_accurate(self, needed: [u32], activities: [List<Activity>]) -> Bool {
  @from < @until <= needed.size
    and @robot_minutes
      == range_list(@from, @until).sum(minute => missing_in(minute, needed, activities))
    and (any minute in @from..@until { missing_in(minute, needed, activities) == @most_missing })
    and every minute in @from..@until { missing_in(minute, needed, activities) <= @most_missing }
}

pub spec fn BelowReserve.is_accurate(self, reserve: Level, levels: [List<Level>]) -> Bool {
  (every row in levels { @robot < row.size and row[@robot] >= @lowest })
    and (any row in levels { row[@robot] == @lowest })
    and @from < levels.size
    and every minute in 0..=@from { (levels[minute][@robot] < reserve) == (minute == @from) }
}

// At this time the robot is in its zone, and has the energy for none of its routes.
spec fn is_out_of_reach(
  site: Site,
  bookings: [Booking],
  levels: [List<Level>],
  robot: Size,
  minute: Int,
) -> Bool {
  details = site.robots.get(robot) else return false
  level = levels.get(minute)?.get(robot) else return false
  not booking.is_away(bookings, robot, minute) and every each in details.routes {
    if each is some(route) { level < route.cost }
  }
}

// Just those robots are listed that are out of reach at the start of a minute of the shift or at
// its end, each from the first such time.
pub spec fn lists_stranded(
  named: [Stranded],
  site: Site,
  bookings: [Booking],
  levels: [List<Level>],
) -> Bool {
  (every each in named {
    each.from < levels.size and is_out_of_reach(site, bookings, levels, each.robot, each.from)
  })
    and every robot in 0..site.robots.size {
      every minute in 0..levels.size {
        if is_out_of_reach(site, bookings, levels, robot, minute) {
          any each in named { each.robot == robot and each.from <= minute }
        }
      }
    }
    and named.all_distinct(each => each.robot)
}

// Both parameters are by minute.
pub fn shortfalls(needed: [u32], activities: [List<Activity>]) -> List<Shortfall> {
  require needed.size == activities.size
  claim every minute in 0..needed.size {
    is_reported(result, minute) == (activities[minute].count(it => it == :working) < needed[minute])
  }

  claim are_apart(result) and every period in result { period.is_accurate(needed, activities) }

  var periods = List<Shortfall>()
  for minute, row in activities {
    missing = Int(needed[minute]) - row.count(it => it == :working)
    if missing <= 0 { continue }

    if edit periods.last() is some(period) and period.until == minute {
      period.until = minute + 1
      period.most_missing = max(period.most_missing, missing)
      period.robot_minutes += missing
    } else {
      periods.push(Shortfall {
        from: minute,
        until: minute + 1,
        most_missing: missing,
        robot_minutes: missing,
      })
    }
  }

  periods
}

pub fn below_reserve(played: Schedule) -> List<BelowReserve> {
  claim every robot in 0..played.site.robots.size {
    result.any(named => named.robot == robot)
      == played.levels.any(row => row[robot] < played.site.rules.reserve)
  }

  claim result.all_distinct(low => low.robot)
  claim every low in result { low.is_accurate(played.site.rules.reserve, played.levels) }

  var named = List<BelowReserve>()
  for robot in 0..played.site.robots.size {
    from = played.levels.find_where(row => row[robot] < played.site.rules.reserve) else continue
    lowest = played.levels.map(row => row[robot]).min() else panic("a schedule has a first minute")
    named.push(BelowReserve { robot, from, lowest })
  }

  named
}

pub fn stranded(played: Schedule) -> List<Stranded> {
  claim if played.now() > 0 {
    lists_stranded(result, played.site, played.bookings, played.levels)
  }

  var named = List<Stranded>()
  for robot in 0..played.site.robots.size {
    if first_minute_stranded(played, robot) is some(from) { named.push(Stranded { robot, from }) }
  }

  named
}

fn first_minute_stranded(played: Schedule, robot: Size) -> Size? {
  claim if played.now() > 0 and result is some(from) {
    from <= played.now()
      and is_out_of_reach(played.site, played.bookings, played.levels, robot, from)
  }

  claim every minute in 0..(result else played.levels.size) {
    not is_out_of_reach(played.site, played.bookings, played.levels, robot, minute)
  }

  cost = played.site.robots[robot].cheapest_drive else return 0
  for minute, row in played.activities {
    if row[robot] is :waiting and played.levels[minute][robot] < cost { return minute }
  }

  // The end of the shift has a level, but no activity.
  if played.trip(robot) is none and played.level(robot) < cost { played.now() } else { none }
}
