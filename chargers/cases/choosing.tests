// Which robot chooses a dock first, and which dock it takes.
import ../chargers { plan }
import ../ranking { Rank }
import ../samples { example, with_fast_dock, with_lifter, with_slow_dock }
import ./views { first_to_leave, turns }

test "the most urgent robot goes first, and the next arrives as it leaves" {
  [first, second, ..] = turns(example([60, 22], :round)) else panic("both robots are booked")
  expect first.0 == 1 and second.0 == 0 and second.1 == first.2
}

test "a longer drive doesn't let a robot jump the queue" {
  var given = example([20, 40, 79], :round)
  samples.move_south(edit given, robot: 2, drive: 8)
  expect turns(given).map(turn => turn.0).first_items(2) == [0, 1]
}

test "a robot that waiting would strand goes ahead of one that can wait, and keeps its rank" {
  made = plan(with_lifter(example([2, 2.5]), waiting: 0.2))
  expect made.stranded == []
  expect made.bookings[0].robot == 1
  expect made.ranking == [Rank { robot: 0, minutes_left: 2 }, Rank { robot: 1, minutes_left: 3 }]
}

test "a robot doesn't go ahead if that would make the plan no better" {
  made = plan(with_lifter(example([2, 6]), waiting: 0.2))
  expect made.stranded == []
  expect made.bookings[0].robot == 0
}

test "a robot leaves a dock to one that would be stranded without it" {
  made = plan(with_lifter(with_slow_dock(example([1, 1]))))
  expect made.stranded == []
  expect first_to_leave(made) == [(0, 1, 2, 0), (1, 0, 2, 0)]
}

test "a robot leaves a dock to one that would fall below reserve without it" {
  made = plan(with_lifter(with_slow_dock(example([16, 16]))))
  expect made.below_reserve == []
  expect first_to_leave(made) == [(0, 1, 2, 15), (1, 0, 2, 15)]
}

test "a robot leaves a dock to one that's still at work" {
  given = with_lifter(with_slow_dock(example([17, 18], needed: 2)))
  expect plan(given).below_reserve == []
}

test "a robot keeps the faster dock if leaving it would make the plan no better" {
  expect first_to_leave(plan(with_lifter(with_slow_dock(example([20, 60]))))) == [(0, 0, 2, 19)]
}

test "a robot spends its reserve to leave a dock to one whose other dock is closed" {
  var given = with_fast_dock(with_slow_dock(example([16, 16.2]), drive: 3))
  given = with_lifter(given, waiting: 2)
  samples.close(edit given, dock: 2, from: 0, minutes: 60)
  made = plan(given)
  expect made.stranded == []
  expect first_to_leave(made) == [(0, 1, 3, 14.5), (1, 0, 2, 15.2)]
}

test "one plan can both let a robot go ahead and leave it its dock" {
  made = plan(with_lifter(with_slow_dock(example([1, 2.5, 2])), waiting: 0.2))
  expect made.stranded == []
  expect first_to_leave(made) == [(0, 1, 2, 0), (1, 0, 2, 1.5)]
}

test "a robot gets its turn at the good dock, when its other dock is closed or far away" {
  var closed = with_fast_dock(example([20, 24]))
  samples.close(edit closed, dock: 1, from: 0, minutes: 60)
  for given in [closed, with_fast_dock(example([20, 24]), drive: 20)] {
    expect plan(given).below_reserve == []
    expect turns(given).first_items(2).map(turn => (turn.0, turn.1)) == [(0, 2), (1, 16)]
  }
}
