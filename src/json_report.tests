import /chargers/samples { example, with_slow_dock }
import /chargers/warehouse { Demand }

test "a plan is written with names" {
  var given = example([11, 0.5], :round, needed: 1)
  given.shift.minutes = 3
  given.rules.min_charge_minutes = 2
  samples.set_travel(edit given, "north", "D1", 1)

  expect text(chargers.plan(given))
    == [
      `{"starts_at":"13:00","minutes":3,`,
      `"shortfalls":[{"from":0,"until":3,"most_missing":1,"robot_minutes":3}],`,
      `"below_reserve":[{"robot":"Lolek","from":0,"lowest":0.500}],`,
      `"stranded":[{"robot":"Lolek","from":0}],`,
      `"ranking":[{"robot":"Lolek","minutes_left":null},{"robot":"Bolek","minutes_left":20}],`,
      `"bookings":[{"robot":"Bolek","dock":"D1","leaves_at":0,"plugs_in_at":1,"unplugs_at":3,`,
      `"back_at":4,"level_in":10.000,"level_out":14.000,"ending":"shift_over"}],`,
      `"robots":[{"robot":"Bolek","levels":[11.000,10.000,12.000,14.000],`,
      `"activities":["driving_to_dock","charging","charging"]},`,
      `{"robot":"Lolek","levels":[0.500,0.500,0.500,0.500],`,
      `"activities":["waiting","waiting","waiting"]}]}`,
      "\n",
    ].join("")
}

test "a bumped robot's booking says who it gave way to" {
  expect text(chargers.plan(example([22, 40], :round)))
    .contains(`"ending":"bumped","bumped_by":"Lolek"`)
}

test "each other ending has its name" {
  var given = example([22], :round)
  expect text(chargers.plan(given)).contains(`"level_out":100.000,"ending":"full"`)

  given.demand.push(Demand { from: samples.at(30), robots: 1 })
  expect text(chargers.plan(given)).contains(`"level_out":72.000,"ending":"needed"`)

  expect text(chargers.plan(example([25, 25, 25], :round))).contains(`"ending":"turn_over"`)
  expect text(chargers.plan(with_slow_dock(example([20, 20]))))
    .contains(`"level_out":43.000,"ending":"turn_unused"`)
}

test "a booking that ends as its dock closes says so" {
  var given = example([22], :round)
  samples.close(edit given, dock: 0, from: 20, minutes: 100)
  expect text(chargers.plan(given)).contains(`"level_out":56.000,"ending":"dock_closes"`)
}
