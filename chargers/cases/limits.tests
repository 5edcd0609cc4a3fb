// How a model's charge limit ends a charge.
import ../battery { Level }
import ../booking { Booking }
import ../chargers { plan }
import ../samples { example, with_d1_closed, with_docked, with_fast_dock, with_lifter, with_limit }
import ../warnings { Stranded }
import ./views { first_end, turns }

test "a robot gives up the dock at its limit" {
  made = plan(with_limit(example([14]), 90))
  expect made.bookings[0] == Booking {
    robot: 0,
    dock: 0,
    leaves_at: 0,
    plugs_in_at: 2,
    unplugs_at: 54,
    back_at: 56,
    level_in: 13,
    level_out: 90,
    ending: :at_limit,
  }

  expect made.levels[56] == [89]
}

test "in the minute when a robot reaches its limit, it gains only what's left" {
  given = with_limit(example([14]), 89.8)
  expect first_end(given) == (54, 89.8, :at_limit)
  expect plan(given).levels[53] == [89.5] and plan(given).levels[54] == [89.8]
}

test "being at the limit outranks the shift's end, but not the dock's closing" {
  var given = with_limit(example([14]), 90)
  given.shift.minutes = 54
  expect first_end(given) == (54, 90, :at_limit)
  expect first_end(with_limit(with_d1_closed(example([14]), from: 54, minutes: 66), 90))
    == (54, 90, :dock_closes)
}

test "a robot that starts on a dock charges to its limit, and keeps any level above it" {
  expect first_end(with_limit(with_docked(example([70]), minutes: 30), 90)) == (25, 90, :at_limit)
  expect first_end(with_limit(with_docked(example([100]), minutes: 30), 90)) == (0, 100, :full)

  above = with_limit(with_docked(example([95]), minutes: 30), 90)
  expect first_end(above) == (0, 95, :at_limit)
  made = plan(above)
  expect (made.bookings[0].level_in, made.bookings[0].back_at) == (95, 2)
  expect made.levels[2] == [94]
}

test "a robot that starts above its limit in its zone uses that up as usual" {
  given = with_limit(example([97], needed: 1), 90)
  made = plan(given)
  expect made.bookings == []
  expect [0, 60, 120].map(minute => made.levels[minute][0]) == [97, 67, 37]
}

test "one model's limit doesn't stop another's robots" {
  totes = with_limit(with_fast_dock(example([85, 85])), 90)
  given = with_docked(with_lifter(totes), minutes: 30, count: 2)
  expect plan(given).bookings
      .first_items(2)
      .map(each => (each.unplugs_at, each.level_out, each.ending))
    == [(10, 90, :at_limit), (30, 100, :full)]
}

test "a robot at its limit stays for its minimum and gains nothing, even if another is waiting" {
  (level, level_out) = each((Level(89), Level(90)), (95, 95))
  docked = with_limit(with_docked(example([level, 14]), minutes: 4), 90)
  expect first_end(docked) == (6, level_out, :at_limit)
  expect plan(docked).levels[2..=6].all(row => row[0] == level_out)
  expect turns(docked)[1].1 == 6

  // This one is sent, and is at its limit two minutes after it plugs in.
  expect first_end(with_limit(example([78.5]), 80)) == (12, 80, :at_limit)
}

test "a robot above its limit keeps the dock for its minimum, even if that strands another" {
  given = with_limit(example([95, 1.05]), 90)
  just_plugged_in = with_docked(given, minutes: 0)
  expect first_end(just_plugged_in) == (10, 95, :at_limit)
  expect plan(just_plugged_in).stranded == [Stranded { robot: 1, from: 6 }]
  expect plan(with_docked(given, minutes: 10)).stranded == []
}

test "a robot isn't sent until its trip can pay for itself below its limit" {
  // From 79%, it would only break even.
  made = plan(with_limit(example([79]), 80))
  expect (made.bookings[0].leaves_at, made.bookings[0].level_in) == (1, 77.5)
}
