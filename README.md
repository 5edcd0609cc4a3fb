# Too Few Robot Chargers

A warehouse has sixty picking robots and only nine charging docks. A robot that's charging isn't
picking, and one that waits too long for a dock runs flat and has to be fetched. The engineer has to
decide who charges when, and for how long, so that enough robots are at work for the afternoon rush.

This program makes that plan for one shift. You describe the robots, the docks and how many robots
are needed through the shift. It books the docks, predicts each battery's level for every minute,
and warns you of whatever will still go wrong. It's a library, in chargers/, with a small command,
in src/.

## Planning a shift

Build the command, and give it a warehouse. In this one, three robots share one dock, and all three
are needed from 14:00.

    stet build
    tmp/main examples/three-robots.json

It prints this plan:

    3 robots and 1 dock, from 13:00 to 15:00

    Too few robots working: none

    Below reserve
    Robot  From   Lowest
    Bolek  13:00   13.0%

    Unable to reach any dock: none

    Ranking at 13:00
    Robot  Level  Minutes until out of reach
    Bolek  14.0%                          26
    Lolek  35.0%                          68
    Tola   60.0%                         118

    Bookings
    Dock  Robot  Leaves  On the dock  Back      In    Out  Ends because
    D1    Bolek  13:00   13:02-13:27  13:29  13.0%  63.0%  others need a turn
    D1    Lolek  13:25   13:27-13:44  13:46  21.5%  55.5%  others need a turn
    D1    Tola   13:42   13:44-13:58  14:00  38.0%  66.0%  it's needed at work

    Predicted levels
    Robot  13:00  14:00  15:00
    Bolek  14.0%  46.5%  16.5%
    Lolek  35.0%  47.5%  17.5%
    Tola   60.0%  65.0%  35.0%

The report begins with its three warnings.
- Too few robots are working in any minute when fewer are at work than you asked for. A robot that's
  driving, charging or waiting doesn't count. Such a period is a *shortfall*, and the missing work
  is counted in robot-minutes.
- The *reserve* is the level that you want no battery to fall below. Here it's 15%, and Bolek starts
  below it.
- A robot is *stranded* when it's in its zone, where it works, and lacks the energy to drive to any
  dock that it can use. The report lists it as unable to reach any dock.

Each booking gives the robot's level as it plugs in and as it's unplugged, and why the charge ends.

| The report says | The JSON and the library say | What it means |
|-|-|-|
| it's full | `full` | The robot has reached 100%. |
| it's at its limit | `at_limit` | It's at or above its model's `charge_limit`, but isn't full, and its dock stays open. |
| the dock closes | `dock_closes` | The dock goes out of service just then, and the robot isn't full. |
| the shift is over | `shift_over` | It charges to the end of the shift. |
| it's needed at work | `needed` | When it left, the planner expected to be short without it. Later bookings may mean that it could have been spared. |
| others need a turn | `turn_over` | The charge is cut short for others, and the next booking on that dock is another robot's. |
| others were expected | `turn_unused` | The charge is cut short for others, but none of them has that dock next. |
| it's bumped by Lolek | `bumped` | The robot is *bumped*: it's nearly full and its charging has slowed, so it gives the dock to one that's arriving. |

The command also reads standard input, and can print JSON, in which times are minutes from the start
of the shift. These both plan the full warehouse of sixty robots and nine docks:

    tmp/main < examples/warehouse.json
    tmp/main --json examples/warehouse.json

It exits with 0 when it prints a plan, even one with warnings, with 2 for input that it can't use,
and with 3 if output was lost.

## Describing your warehouse

Start from [examples/three-robots.json](examples/three-robots.json). Levels and rates are
percentages of the robot's own battery, with up to three decimal places. Times are whole minutes.

| Field | What it holds |
|-|-|
| `shift` | When it `starts_at`, and its length in `minutes`, up to 1,440. It may pass midnight. |
| `rules` | The `reserve` level, the `nearly_full` level from which a robot may be bumped, and `min_charge_minutes`, the least time on a dock, which is called the *minimum charge*. |
| `demand` | How many `robots` have to be working `from` each time. One entry starts with the shift. |
| `models` | Each model's `drain` per minute while `working`, `driving` and `waiting`, and its charging `curves` by type of dock. It's compatible with just those types. A curve's steps give the gain `per_minute` `up_to` a level, and end at 100. It may have a `charge_limit`. |
| `docks` | Each dock's `name` and `type`, and any periods when it's `closed`. |
| `travel_minutes` | The drive each way from each zone to each dock that it can use. It costs the model's `driving` drain for each minute. |
| `robots` | Each robot's `name`, `model`, `zone` and starting `level`, and `on_dock` if it's already charging. |

### Sparing a battery

Give a model `"charge_limit": 90`, and its robots stop charging at 90% on every type of dock, and
give up the dock. In the minute when one gets there, it gains only what's left. A limit runs from
`nearly_full` to 100, and any other is refused. A limit of 100 is the same as none.

A robot may start above its limit, in its zone or on a dock. It keeps that level, and uses it up as
usual. The minimum charge still holds, so a robot that's at its limit sooner stays on the dock for
the rest of that time, and gains nothing. A robot isn't sent if its limit leaves no room to gain
more than its two drives use.

### Planning again mid-shift

1. Start the `shift` now, with the `minutes` that are left. Start the first `demand` now too, and
   drop the earlier ones.
2. Give each robot its `level` now.
3. Give each one that's charging `"on_dock": {"dock": "D1", "minutes": 3}`, with the minutes that it
   has been there, from 0 to 1,440. A robot that's driving can't be described: give it as in its
   zone, and the plan takes it to be there.
4. Give each dock that will be out of service `"closed": [{"from": "13:50", "minutes": 60}]`, which
   closes it from 13:50 until just before 14:50. `from` has to be within the shift, so use the
   shift's start for a dock that's closed already. `minutes` is 1 to 1,440. Periods may come in any
   order, overlap, or run past the shift's end.

[examples/mid-shift.json](examples/mid-shift.json) is the three-robot example at 13:30, when the
engineer learns that D1 will close for an hour.

    tmp/main examples/mid-shift.json

The new plan misses 17 robot-minutes, keeps every reserve, and has these bookings:

    Dock  Robot  Leaves  On the dock  Back      In    Out  Ends because
    D1    Lolek  -       13:30-13:40  13:42  27.5%  47.5%  others need a turn
    D1    Tola   13:38   13:40-13:50  13:52  40.0%  60.0%  the dock closes

A robot that starts on a dock stays until it has had its minimum charge, counting the minutes that
it's had, and can drive to its zone and to that dock again. Then it's treated like any charging
robot, so its booking may have no minutes. That booking's `leaves_at` is null in the JSON and none
in the library, and in both such bookings come first, in the robots' order.

The input is refused if a robot is on a dock that's unknown, that it can't use, that's closed at the
start or that another robot is on, or if it would have to stay past the dock's closing or the
shift's end. That includes one whose limit keeps it from ever having the energy for both drives.

## The library

Add it to a program with `stet add PATH/TO/chargers warehouse/chargers`, naming the inner folder.

```stet
import json
import warehouse/chargers
import warehouse/chargers/warehouse { Warehouse }

fn low_robots(description: Str) -> List<Text> {
  given = json.decode_strict<Warehouse>(description)
  plan = chargers.plan(given)
  plan.below_reserve.map(low => given.robots[low.robot].name)
}
```

A `Warehouse` is a plain record, so you can also build one in code. `Plan` is described in
[chargers/chargers.stet](chargers/chargers.stet).

## How it decides

The planner plays the shift through many times, making its choices a little differently each time,
and keeps the best plan. The best has the fewest stranded robots, then the fewest below reserve, and
then the least missing work. So it gives up any amount of work to save one robot's reserve.

Each play goes a minute at a time. A robot in its zone works, needed or not, until another minute
would leave it unable to reach its nearest dock with its reserve. Then it waits, which can still
drain it. In every minute, the planner settles four questions.

1. **Who chooses first?** Robots are ranked by how soon they'd be unable to reach a dock, and choose
   in that order.
2. **Does the robot go?** It goes only if enough others will be working while it's away, or it's
   about to stop anyway. While it can still work, it doesn't go if it's nearly full or would arrive
   below reserve. There has to be time, before the dock closes or the shift ends, for it to have its
   minimum charge and gain more than its two drives use.
3. **Which dock does it take?** It prefers one that it can reach with its reserve, and then the one
   that it can leave for soonest. It leaves so as to arrive just as that dock comes free or reopens.
   If it won't last the shift, it may bump a robot that's nearly full and whose charging has slowed.
   Of several robots that started on docks, the fullest gives way.
4. **How long does it charge?** It charges until it's full or at its limit, unless it has to be back
   for a rush, others need a turn before they run low, or its time runs out.

A step of a curve is *fast* if its rate is at least nine tenths of that curve's fastest. Charging
has *slowed* once the level reaches the top of the last fast step, whatever the model's limit.

After each play, the planner drops the trips that turned out to do harm. A robot stays put if a
drive would take it below reserve, and waiting out the shift would neither do that nor strand it. A
robot also stays at work if it could last the shift and would be missed.

One way of making the choices is called a *setting*, and there are 196. They differ in how early a
needed robot leaves its work and in how long turns are, and a quarter of them book as if no robot
were needed. The later settings also depart from the answers above, and are kept only for a better
plan:
- Robots that waiting would strand choose first, though the ranking that's reported stays the same.
  If a dock closes, they may also share the time before it, in short turns and in an order that
  fits.
- A robot takes the free dock that others can best do without, and so leaves one to a robot that can
  use no other.
- A robot counts only on *good* docks, which will be open when it needs one and which it can reach
  with its reserve. Others make way for it there, and it doesn't spend its reserve on driving to a
  far one.
- The emptiest of the robots that started on docks gives way.

[NOTES.md](NOTES.md) has the finer rules.

### What may surprise you

- The planner doesn't try every possible plan, so a warning doesn't prove that no better one exists.
- A needed robot can sit out the whole shift. It stays put for its reserve's sake even when its dock
  is near. For example, take Bolek alone, at 15.5% and needed for eight hours, with a `waiting`
  drain of 0. The drive would take him to 14.5%, so he never goes, and all 480 robot-minutes are
  missed. A lower reserve gets him charged: at 14.5, he leaves at once.
- A robot that can be spared takes a free dock once it's below `nearly_full`. So a limit that's
  close to `nearly_full` can mean many short top-ups, which a lower `nearly_full` avoids.
- A robot at its limit keeps the dock for its minimum charge, even if another is stranded meanwhile.
- A dock that's closed all shift counts as left out, even in the report's count of docks. Any other
  counts as a dock to reach, even once it has closed for good. So a robot isn't listed as stranded,
  ranked as more urgent or stopped from working sooner, just because its dock is closed.
- A misspelled type of dock isn't refused. It just makes a dock that no robot can use.

### How long it takes

Planning stops at the first plan with no warnings, so the sixty-robot example takes about a
hundredth of a second. When there's no such plan, sixty robots take one to three seconds for an
eight-hour shift. Curves with a hundred steps make that about fifteen seconds, and 600 robots with
90 docks can take a quarter of an hour for a whole day.

## What's proved, and what's tested

It's proved that every plan keeps the booking rules, and that its predictions and warnings are
right. That a plan is a good one is only tested. `stet prove --thorough` checks the proofs, and
`stet test --thorough --scripts` runs the tests.

### What's proved

Planning never loops forever, and the rest of this list holds for every plan that the library
returns. The claims are on `plan`, in [chargers/chargers.stet](chargers/chargers.stet).

**The input**
- The plan uses the engineer's shift, rules, demand, starting levels, drains, curves, limits, travel
  times, closed periods and robots on docks. A robot can use just those docks that its model has a
  curve for, that its zone has a drive to, and that aren't closed all shift.
- A `Warehouse` is refused exactly when:
  - two robots or two docks have the same name;
  - it refers to a model, zone or dock that it doesn't have;
  - its demand repeats a time, lies outside the shift or doesn't start with it;
  - a closed period begins outside the shift;
  - a limit is below `nearly_full`; or
  - a robot can't start on its dock, for a reason given under "Planning again mid-shift".

**The bookings**
- A dock holds one robot at a time, and only one that can use it. A robot's trips never overlap.
- A robot has the energy for the drive to its dock, and for the drive back.
- A booking's level out is what its curve gives, a minute at a time, from its level in, as far as
  its limit. A robot that's above its limit keeps its level.
- No robot's level is raised past its model's limit, in a booking or in the predicted levels.
- A robot that's at or above a limit below 100 is off the dock as soon as it has had its minimum
  charge. A booking ends because "it's at its limit" exactly when the robot leaves at or above its
  limit, unless it's full or its dock closes just then.
- Every robot that's sent to a dock, bumped or not, gains more than its two drives use and gets at
  least the minimum charge. Every dock is empty by the end of the shift.
- No robot is on a dock in a minute when it's closed. A booking ends because the dock closes exactly
  when it ends just as that happens and the robot isn't full.
- Each robot that starts on a dock, and no other, has one booking with no time of leaving, from the
  plan's start and at its given level. Those come first, in the robots' order. It has the dock to
  itself until it has had its minimum charge, counting the minutes before the plan, and can drive to
  its zone and to that dock again.
- A bumped robot is nearly full, and has reached the top of its curve's last fast step, which is
  below
  100. The robot that it gives way to plugs in there in that very minute.
- When a booking ends because others need a turn, the next booking on that dock is another robot's.
  When it ends because others were expected, the next is the same robot's, or there's none.

**The predictions**
- Every predicted level and activity follows from the input and the bookings. A robot on a trip is
  driving or charging as its booking says, and never counts as working.
- Any other robot works exactly when it could still reach its nearest dock with its reserve
  afterward, and otherwise waits. So work never takes it below reserve.
- The ranking has every robot once, with the minutes that it could work and still reach a dock. The
  most urgent is first, and ties keep the input's order.

**The warnings**
- A robot is named as below reserve exactly when one of its predicted levels is, with the first such
  minute and its lowest level.
- A minute is in a shortfall exactly when fewer robots are predicted to work than are needed then.
  Short minutes in a row make one period, with its worst minute's figure and its total.
- A robot is listed as stranded exactly when it's in its zone and unable to reach any dock, at the
  start of a minute of the shift or at the shift's end, with the first such time.

In the predictions and the warnings, a robot can "reach" a dock if it has the energy for the drive.
The dock may be closed then, and for the rest of the shift.

**The choice of plan**
- None of the settings that the planner considers gives a better plan, going by stranded robots,
  then robots below reserve, then missing work. It leaves out those that change the order of
  choosing when it judges that waiting can strand nobody. That judgment is only tested. It also
  leaves out those for closings where no dock closes, those for poor docks where there's only one,
  and those for a choice between robots that start on docks where fewer than two do.

### What's only tested

The proofs don't say that the bookings are good ones. A planner that booked nobody would meet them,
and so would one that sent needed robots on needless charges. A bump is proved to be on offer
whenever the rules above allow one, but it's only tested that the planner takes it. Nor is it proved
that planning never panics: overflow and indexes are checked at run time.

Generated warehouses are played out on a separate model of the floor. That tests
the bookings, predictions and warnings again, and these rules too:
- A robot that can still work isn't sent to a dock if it's nearly full, or would arrive below
  reserve.
- No drive takes a robot below reserve when staying put would keep it above that, and within reach.
- A robot that could work to the end of the shift isn't sent on a trip during which it's missed.
- Nobody is bumped for a nearly full robot, and a bumped robot gets back fit to work.
- Bookings are in order of leaving, and one that's said to end full, or with the shift, does.
- A robot that's unplugged because it's needed gets back within the shift, fit to work, while
  there's some demand. One that's unplugged for others leaves time for another minimum charge before
  the dock closes or the shift ends.
- A plan is no worse, going by stranded robots and then robots below reserve, than it would be if no
  robot were needed.
- Dropping a robot's trips makes a plan better, and changes no other robot's levels.
- Closing a dock for the whole shift gives the same plan as deleting it.
- A plan is no worse than an earlier version of the planner made it, for several hundred warehouses
  whose figures are in test/old-harms.txt. That covers only warehouses in which at most one robot
  starts on a dock, and no curve has a fast step after the last of its fastest ones.

Other generated warehouses have a dock for each robot, or a queue with time for each, with or
without a closing. They test that robots leave docks to others and let others go ahead, so that all
are saved. Others have one dock that's enough for every robot, and test that adding a closed or
distant one costs nobody's reserve. Others start with a robot on every dock, and test that the
fullest gives way.

Examples test the choice of who charges and for how long, which reason is given for ending a
charge, that a robot is bumped as soon as it may be, the reading of JSON and clock times, and the
text, JSON and exit codes that the command gives.
