// The parts of a plan that the cases in this folder look at.
import ../battery { Level }
import ../booking
import ../chargers { Plan, plan }
import ../warehouse { Warehouse }

// Each booking's robot, and the minutes at which it's plugged in and unplugged.
pub fn turns(given: Warehouse) -> List<(Size, Size, Size)> {
  plan(given).bookings.map(each => (each.robot, each.plugs_in_at, each.unplugs_at))
}

// The robot, the dock, the minute of plugging in and the level then, for those that leave at once.
pub fn first_to_leave(made: Plan) -> List<(Size, Size, Size, Level)> {
  leaving = made.bookings.filter(each => each.leaves_at == 0)
  leaving.map(each => (each.robot, each.dock, each.plugs_in_at, each.level_in))
}

// When the first booking ends, at what level, and why.
pub fn first_end(given: Warehouse) -> (Size, Level, booking.Ending) {
  first = plan(given).bookings[0]
  (first.unplugs_at, first.level_out, first.ending)
}

pub fn minutes_missed(made: Plan) -> Int { made.shortfalls.sum(period => period.robot_minutes) }
