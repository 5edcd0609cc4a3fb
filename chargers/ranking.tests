import ./samples { example }
import ./site { Site }

test "a fuller robot comes first if it's farther from a dock or drains faster" {
  var given = example([30, 40, 50, 30], :round)
  samples.move_south(edit given, robot: 1, drive: 20)
  var heavy = given.models.get("tote") else panic("the sample has a tote")
  heavy.drain.working = 2
  given.models["heavy"] = heavy
  given.robots[2].model = "heavy"

  expect rank(Schedule(Site(given))) == [
    Rank { robot: 2, minutes_left: 24 },
    Rank { robot: 1, minutes_left: 40 },
    Rank { robot: 0, minutes_left: 56 },
    Rank { robot: 3, minutes_left: 56 },
  ]
}

test "a robot that can only just reach a dock is told apart from one that can't" {
  expect rank(Schedule(Site(example([2, 1.999], :round))))
    == [Rank { robot: 1, minutes_left: none }, Rank { robot: 0, minutes_left: 0 }]
}
