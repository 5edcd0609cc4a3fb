// No warehouse may get a worse plan than the one that's recorded for it. README.md says which
// warehouses that covers.
import ../battery
import ../chargers
import ../warehouse { Warehouse }
import ./generator { generate, with_random_closings, with_random_docked, with_random_limits }

// Each line has the robots stranded, the robots below reserve and the robot-minutes missed in the
// plan for `pinned(line)`, as the planner was when `charge_limit` had just been added.
const old_harms: Str = embed "../../test/old-harms.txt"

// The later ones have closed docks and at most one robot on a dock, and the last have limits too.
fn pinned(line: u32) -> Warehouse {
  seed = line % 200
  var given = generate(seed, is_extreme: seed % 4 == 0)
  if line < 200 { return given }
  if line >= 400 { given = with_random_limits(given, seed) }
  given = with_random_docked(with_random_closings(given, seed), seed)
  first = given.robots.find_where(robot => robot.on_dock is not none) else return given
  for edit robot in given.robots[first + 1..] { robot.on_dock = none }
  given
}

// The old plans took every curve to slow there, so they're no measure for one that doesn't.
fn slows_after_the_fastest_step(given: Warehouse) -> Bool {
  given.models.all((_, model) => {
    model.curves.all((_, curve) => {
      curve.max_by(step => (step.per_minute, step.up_to))?.up_to == battery.slows_at(curve)
    })
  })
}

test "no warehouse gets a worse plan than it used to" {
  set_time_limit(120s)
  line = each(0..600)
  [stranded, below_reserve, missed] = old_harms.lines()[line].words().filter_map(n => n.to_int())
    else panic("a line has three numbers")

  given = pinned(u32(line))
  if not slows_after_the_fastest_step(given) { return }
  made = chargers.plan(given)
  expect (made.stranded.size, made.below_reserve.size, made.shortfalls.sum(it => it.robot_minutes))
    <= (stranded, below_reserve, missed)
}
