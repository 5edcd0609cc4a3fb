// An estimate of the rest of the shift if no more bookings were made. It only guides the
// dispatcher's choices. What a plan reports comes from playing the shift out.
import ./battery
import ./schedule { Schedule }
import ./strategy { Strategy }

// The minutes in which a robot will work, which end just before `until`.
data Stint { from: Size, until: Size }

pub type Outlook {
  stints: List<Stint>,  // By robot.
  spare: List<Int>,     // The robots working minus those needed, by minute.
}

pub fn Outlook.new(current: Schedule, using: Strategy) -> Outlook {
  site = current.site
  stints = List.filled_by(site.robots.size, robot => next_stint(current, robot))

  var changes = List.filled(site.shift.minutes + 1, 0)
  for stint in stints {
    changes[stint.from] += 1
    changes[stint.until] -= 1
  }

  var spare = List<Int>(), working = 0
  for minute, needed in site.needed {
    working += changes[minute]
    spare.push(working - using.kept_at_work(needed))
  }

  Outlook { stints, spare }
}

// Returns the minute at which the robot will have to stop work, or the end of the shift.
pub fn Outlook.stops_at(self, robot: Size) -> Size { @stints[robot].until }

// Returns the first minute in this range that would be short of robots if this one were away.
pub fn Outlook.first_missed(self, robot: Size, from: Size, until: Size) -> Size? {
  stint = @stints[robot]
  for minute in from..min(until, @spare.size) {
    spare_without_it = if stint.from <= minute < stint.until {
      @spare[minute] - 1
    } else {
      @spare[minute]
    }

    if spare_without_it < 0 { return minute }
  }

  none
}

fn next_stint(current: Schedule, robot: Size) -> Stint {
  var from = current.now(), level = current.level(robot)
  if current.trip(robot) is some(trip) {
    from = trip.back_at
    level = battery.drained(trip.level_out, current.route(robot, trip.dock).cost)
  }

  end = current.site.shift.minutes
  Stint { from: min(from, end), until: min(from + current.site.minutes_of_work(robot, level), end) }
}
