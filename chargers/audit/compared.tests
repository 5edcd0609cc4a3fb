// Plans a warehouse in two ways, and compares the plans.
import ../booking { Booking }
import ../chargers
import ../samples { at }
import ../warehouse { Demand, Warehouse }
import ./generator { generate, with_random_closings }

fn expect_same_without_first_dock(given: Warehouse) {
  closed = chargers.plan(given)
  deleted = chargers.plan(samples.without_first_dock(given))
  expect closed.bookings == deleted.bookings.map(each => Booking { ..each, dock: each.dock + 1 })
  expect closed.ranking == deleted.ranking and closed.levels == deleted.levels
  expect closed.shortfalls == deleted.shortfalls and closed.stranded == deleted.stranded
  expect closed.below_reserve == deleted.below_reserve
}

test "a dock that two periods close for the whole shift counts as left out" (seed: u32) {
  var given = with_random_closings(generate(seed, is_extreme: false), seed)
  half = given.shift.minutes / 2
  samples.close(edit given, dock: 0, from: half, minutes: 1440)
  samples.close(edit given, dock: 0, from: 0, minutes: max(half, 1))
  expect_same_without_first_dock(given)
}

test "closing one of nine docks all shift is the same as deleting it" {
  set_time_limit(120s)
  var given = samples.sixty_robots()
  samples.close(edit given, dock: 0, from: 0, minutes: 480)
  expect_same_without_first_dock(given)
}

// Whatever bookings can be made when no robot is needed can also be made in a rush.
test "no demand makes a plan worse for stranding or for the reserve" (seed: u32) {
  set_time_limit(120s)
  var given = generate(seed, is_extreme: false)

  // With a long minimum charge, a robot that leaves it late may not get a turn at all.
  given.rules.min_charge_minutes += each(0, 45)
  quiet = chargers.plan(Warehouse { ..given, demand: [Demand { from: at(0), robots: 0 }] })

  everyone: List<Demand> = [Demand { from: at(0), robots: u32(given.robots.size) }]
  for demand in [given.demand, everyone] {
    busy = chargers.plan(Warehouse { ..given, demand })
    expect (busy.stranded.size, busy.below_reserve.size)
      <= (quiet.stranded.size, quiet.below_reserve.size)
  }
}
