// A plan as JSON, for another program to read. Robots and docks have their names, and times are
// minutes from `starts_at`.
import json { Json }
import /chargers/battery { Level }
import /chargers/booking { Ending }
import /chargers/chargers { Plan }
import /chargers/clock { ClockTime }
import /chargers/schedule { Activity }
import /chargers/warnings { Shortfall }

data Document {
  starts_at: ClockTime,
  minutes: Size,
  shortfalls: List<Shortfall>,
  below_reserve: List<BelowReserve>,
  stranded: List<Stranded>,
  ranking: List<Rank>,
  bookings: List<Booking>,
  robots: List<Forecast>,
}

data BelowReserve { robot: Text, from: Size, lowest: Level }
data Stranded { robot: Text, from: Size }
data Rank { robot: Text, minutes_left: Size? }
data Forecast { robot: Text, levels: List<Level>, activities: List<Activity> }

data Booking {
  robot: Text,
  dock: Text,
  leaves_at: Size??,  // The inner none is written as null, where `bumped_by` is left out.
  plugs_in_at: Size,
  unplugs_at: Size,
  back_at: Size,
  level_in: Level,
  level_out: Level,
  ending: Text,
  bumped_by: Text?,
}

Document is Json
Rank is Json { writes_null = true }

pub fn text(plan: Plan) -> Text {
  names = plan.site.robots.map(robot => robot.name)
  document = Document {
    starts_at: plan.site.shift.starts_at,
    minutes: plan.site.shift.minutes,
    shortfalls: plan.shortfalls,
    below_reserve: plan.below_reserve.map(low => {
      BelowReserve { robot: names[low.robot], from: low.from, lowest: low.lowest }
    }),
    stranded: plan.stranded.map(stuck => Stranded { robot: names[stuck.robot], from: stuck.from }),
    ranking: plan.ranking.map(rank => Rank {
      robot: names[rank.robot],
      minutes_left: rank.minutes_left,
    }),
    bookings: plan.bookings.map(each => with_names(plan, each)),
    robots: List.filled_by(names.size, robot => Forecast {
      robot: names[robot],
      levels: plan.levels.map(row => row[robot]),
      activities: plan.activities.map(row => row[robot]),
    }),
  }

  "{json.encode(document)}\n"
}

fn with_names(plan: Plan, each: booking.Booking) -> Booking {
  Booking {
    robot: plan.site.robots[each.robot].name,
    dock: plan.site.docks[each.dock].name,
    leaves_at: some(each.leaves_at),
    plugs_in_at: each.plugs_in_at,
    unplugs_at: each.unplugs_at,
    back_at: each.back_at,
    level_in: each.level_in,
    level_out: each.level_out,
    ending: ending_name(each.ending),
    bumped_by: if each.ending is :bumped(newcomer) {
      plan.site.robots[newcomer].name
    } else {
      none
    },
  }
}

table ending_name(ending: Ending) -> Str {
  :full        => "full"
  :at_limit    => "at_limit"
  :shift_over  => "shift_over"
  :dock_closes => "dock_closes"
  :needed      => "needed"
  :turn_over   => "turn_over"
  :turn_unused => "turn_unused"
  :bumped(_)   => "bumped"
}
