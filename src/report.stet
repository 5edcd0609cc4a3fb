// A plan as text, for the engineer to read. What will go wrong comes first.
import unicode { Align }
import /chargers/battery { Level }
import /chargers/booking { Ending }
import /chargers/chargers { Plan }

pub fn text(plan: Plan) -> Text {
  [
    summary(plan),
    shortfalls(plan),
    below_reserve(plan),
    stranded(plan),
    ranking(plan),
    bookings(plan),
    hourly_levels(plan),
  ].join("\n")
}

fn summary(plan: Plan) -> Text {
  robots = plan.site.robots.size.with_noun("robot", "robots")
  docks = plan.site.docks_in_service.with_noun("dock", "docks")
  "{robots} and {docks}, from {time(plan, 0)} to {time(plan, plan.site.shift.minutes)}\n"
}

fn shortfalls(plan: Plan) -> Text {
  section(
    "Too few robots working",
    [("From", :left), ("Until", :left), ("Most missing", :right), ("Robot-minutes", :right)],
    plan.shortfalls.map(period => [
      time(plan, period.from),
      time(plan, period.until),
      "{period.most_missing}",
      "{period.robot_minutes}",
    ]),
  )
}

fn below_reserve(plan: Plan) -> Text {
  section(
    "Below reserve",
    [("Robot", :left), ("From", :left), ("Lowest", :right)],
    plan.below_reserve.map(low => [
      name(plan, low.robot),
      time(plan, low.from),
      percent(low.lowest),
    ]),
  )
}

fn stranded(plan: Plan) -> Text {
  section(
    "Unable to reach any dock",
    [("Robot", :left), ("From", :left)],
    plan.stranded.map(stuck => [name(plan, stuck.robot), time(plan, stuck.from)]),
  )
}

fn ranking(plan: Plan) -> Text {
  section(
    "Ranking at {time(plan, 0)}",
    [("Robot", :left), ("Level", :right), ("Minutes until out of reach", :right)],
    plan.ranking.map(rank => [
      name(plan, rank.robot),
      percent(plan.levels[0][rank.robot]),
      if rank.minutes_left is some(minutes) { "{minutes}" } else { "already" },
    ]),
  )
}

fn bookings(plan: Plan) -> Text {
  section(
    "Bookings",
    [
      ("Dock", :left),
      ("Robot", :left),
      ("Leaves", :left),
      ("On the dock", :left),
      ("Back", :left),
      ("In", :right),
      ("Out", :right),
      ("Ends because", :left),
    ],
    plan.bookings.sorted_by(each => each.dock).map(each => [
      plan.site.docks[each.dock].name,
      name(plan, each.robot),
      if each.leaves_at is some(minute) { time(plan, minute) } else { "-" },
      "{time(plan, each.plugs_in_at)}-{time(plan, each.unplugs_at)}",
      time(plan, each.back_at),
      percent(each.level_in),
      percent(each.level_out),
      reason(plan, each.ending),
    ]),
  )
}

fn reason(plan: Plan, ending: Ending) -> Text {
  match ending {
    :full => "it's full"
    :at_limit => "it's at its limit"
    :shift_over => "the shift is over"
    :dock_closes => "the dock closes"
    :needed => "it's needed at work"
    :turn_over => "others need a turn"
    :turn_unused => "others were expected"
    :bumped(newcomer) => "it's bumped by {name(plan, newcomer)}"
  }
}

fn hourly_levels(plan: Plan) -> Text {
  var minutes = List<Size>()
  for minute in 0..plan.site.shift.minutes by 60 { minutes.push(minute) }
  minutes.push(plan.site.shift.minutes)

  section(
    "Predicted levels",
    [("Robot", Align.left)] + minutes.map(minute => (time(plan, minute), Align.right)),
    List.filled_by(plan.site.robots.size, robot => {
      [name(plan, robot)] + minutes.map(minute => percent(plan.levels[minute][robot]))
    }),
  )
}

fn section(title: Str, columns: [(Text, Align)], rows: [List<Text>]) -> Text {
  if rows.is_empty() { return "{title}: none\n" }
  headings = columns.map(column => column.0)
  "{title}\n{unicode.format_table([headings] + rows, columns.map(column => column.1))}"
}

fn name(plan: Plan, robot: Size) -> Text { plan.site.robots[robot].name }

fn time(plan: Plan, minute: Size) -> Text { "{plan.site.shift.starts_at.plus(minute)}" }

// Rounds down, so that a level just below reserve doesn't look as if it were at it.
fn percent(level: Level) -> Text {
  tenths = level.units / 100
  "{tenths / 10}.{tenths % 10}%"
}

expect percent(14.999) == "14.9%"
