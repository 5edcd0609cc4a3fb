const tapering: Curve = [
  Step { up_to: 10, per_minute: 1 },
  Step { up_to: 80, per_minute: 2 },
  Step { up_to: 100, per_minute: 0.5 },
]

test "charging follows the curve, and stops at full" {
  expect charged(tapering, 0, 10) == 10
  expect charged(tapering, 20, 30) == 80
  expect charged(tapering, 20, 34) == 82
  expect charged(tapering, 79, 1) == 81
  expect charged(tapering, 20, 1440) == 100
  expect minutes_to_reach(tapering, 20, 100) == 70
  expect minutes_to_reach(tapering, 50, 40) == 0
}

test "charging slows after the last of the fast steps" {
  expect slows_at(tapering) == 80
  expect slows_at([Step { up_to: 50, per_minute: 1 }, Step { up_to: 100, per_minute: 1 }]) == 100

  // A slow step may come between two fast ones, and a fast one is measured against the fastest.
  steps: List<(Level, Rate)> = [(10, 2), (20, 1), (30, 1.8), (40, 1.7), (100, 1.6)]
  expect slows_at(steps.map(((up_to, per_minute)) => Step { up_to, per_minute })) == 30
}

test "a curve has to rise to 100" {
  half = Step { up_to: 50, per_minute: 1 }
  rest = Step { up_to: 100, per_minute: 1 }
  expect rises_to_full([half, rest])
  expect not rises_to_full([]) and not rises_to_full([half])
  expect not rises_to_full([rest, half]) and not rises_to_full([half, half, rest])
}

expect drained(5, 1.5) == 3.5
expect drained(5, 6) == 0

test "charging matches a model that goes a minute at a time" (
  steps: List<Step>,
  last_rate: Rate,
  from: Level,
  target: Level,
) {
  var rising = steps.filter(step => 0 < step.up_to < 100).sorted_by(step => step.up_to)
  rising.dedup_by(step => step.up_to)
  curve: Curve = rising + [Step { up_to: 100, per_minute: last_rate }]

  var level = from
  for minute in 0..200 {
    expect charged(curve, from, minute) == level
    expect (minutes_to_reach(curve, from, target) <= minute) == (level >= target)
    if curve.first_where(step => level < step.up_to) is some(step) {
      level = min(level + step.per_minute, 100)
    }
  }
}
