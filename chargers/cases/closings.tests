// How robots charge around the times when a dock is closed.
import ../booking { Booking }
import ../chargers { plan }
import ../samples { example, set_travel, with_d1_closed }
import ../warnings { Stranded }
import ./views { minutes_missed, turns }

test "a robot is unplugged as its dock closes, and isn't stranded by that" {
  made = plan(with_d1_closed(example([14]), from: 20, minutes: 100))
  expect made.bookings == [
    Booking {
      robot: 0,
      dock: 0,
      leaves_at: 0,
      plugs_in_at: 2,
      unplugs_at: 20,
      back_at: 22,
      level_in: 13,
      level_out: 49,
      ending: :dock_closes,
    },
  ]

  expect made.stranded == []

  var in_two = with_d1_closed(example([14]), from: 60, minutes: 600)
  samples.close(edit in_two, dock: 0, from: 20, minutes: 50)
  expect plan(in_two).bookings == made.bookings and plan(in_two).levels == made.levels
}

test "a robot that's full just as its dock closes is said to be full" {
  for (from, ending) in [(73, booking.Ending.dock_closes), (74, :full)] {
    first = plan(with_d1_closed(example([14]), from, minutes: 10)).bookings[0]
    expect (first.unplugs_at, first.ending) == (from, ending)
  }
}

test "a minimum charge may end just as the dock closes" {
  first = plan(with_d1_closed(example([14]), from: 12, minutes: 18)).bookings[0]
  expect (first.plugs_in_at, first.unplugs_at, first.level_out) == (2, 12, 33)
}

test "a robot whose minimum wouldn't fit drives so as to plug in as the dock reopens" {
  first = plan(with_d1_closed(example([14]), from: 11, minutes: 19)).bookings[0]
  expect (first.leaves_at, first.plugs_in_at, first.level_in) == (28, 30, 12.72)
}

test "no charge starts that couldn't pay for its trip before the dock closes" {
  // Its drives use 20%, which ten minutes only just make up for.
  for (from, plugs_in_at) in [(30, 40), (31, 20)] {
    var given = with_d1_closed(example([14]), from, minutes: 10)
    set_travel(edit given, "north", "D1", 20)
    expect plan(given).bookings[0].plugs_in_at == plugs_in_at
  }
}

test "a dock counts as one to reach unless it's closed all shift" {
  expect plan(with_d1_closed(example([50]), from: each(0, 1), minutes: 119)).stranded == []
  expect plan(with_d1_closed(example([50]), from: 0, minutes: 120)).stranded
    == [Stranded { robot: 0, from: 0 }]
}

test "a robot that's needed still goes early, if its dock will be closed when it has to stop" {
  given = with_d1_closed(example([50], needed: 1), from: 40, minutes: 80)

  // That's its two drives, and the eleven minutes that let it last the shift.
  expect plan(given).shortfalls.map(period => period.robot_minutes) == [15]
}

test "nobody gives way to a robot whose minimum wouldn't fit before the dock closes" {
  expect turns(with_d1_closed(example([14, 14]), from: 22, minutes: 100))
    == [(0, 2, 12), (1, 12, 22)]
  expect turns(with_d1_closed(example([14, 14]), from: 21, minutes: 100)) == [(0, 2, 21)]
}

test "robots share the time that's left before their dock closes" {
  made = plan(with_d1_closed(example([20, 40]), from: 30, minutes: 90))
  expect made.bookings.map(each => (each.robot, each.plugs_in_at, each.unplugs_at))
    == [(0, 2, 20), (1, 20, 30)]
}

test "a near robot goes ahead of a more urgent one, if that fits both in before a closing" {
  var given = with_d1_closed(example([2, 4.1]), from: 25, minutes: 95)
  samples.move_south(edit given, robot: 1, drive: 8)
  expect plan(given).stranded == []
  expect turns(given) == [(0, 2, 12), (1, 12, 25)]
}

test "a robot that's waiting for a dock to reopen doesn't keep a nearer one off it until then" {
  var given = with_d1_closed(example([14, 16]), from: 12, minutes: 30)
  samples.move_south(edit given, robot: 0, drive: 3)
  expect turns(given).first_items(2).map(turn => (turn.0, turn.1)) == [(1, 2), (0, 42)]
}

test "a longer drive doesn't let a robot jump the queue for a dock that reopens" {
  var given = with_d1_closed(example([14, 60]), from: 11, minutes: 4)
  samples.move_south(edit given, robot: 1, drive: 15)
  first = plan(given).bookings[0]
  expect (first.robot, first.plugs_in_at) == (0, 15)
}

test "closing three of nine docks for an hour costs less than doing without them" {
  set_time_limit(120s)
  var given = samples.sixty_robots()
  for dock in 0..3 { samples.close(edit given, dock, from: 60, minutes: 60) }
  made = plan(given)
  expect made.stranded == [] and made.below_reserve == []
  expect minutes_missed(made) < 772
}

test "three of nine docks that open for the last five minutes cost nobody's reserve" {
  set_time_limit(120s)
  var given = samples.sixty_robots()
  for dock in [0, 2, 6] { samples.close(edit given, dock, from: 0, minutes: 475) }
  made = plan(given)
  expect made.stranded == [] and made.below_reserve == []
  expect minutes_missed(made) <= 400
}
