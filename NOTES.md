# Notes

## Rules that must always hold
1. A dock holds one robot at a time, and only a robot that it can charge.
2. No robot is sent to a dock that it lacks the energy to reach, or left without the energy to drive back.
3. No robot is bumped, or otherwise unplugged, before its minimum charge. That's a time on the dock,
   `min_charge_minutes`, and every booking gets it, counting any minutes before the plan.
4. Only a nearly full robot whose charging has slowed is bumped, so none is before it has reached the
   top of its curve's last fast step.
5. No robot is booked in two places at once.
6. Every robot that's predicted to fall below reserve is named, and no other.
7. Every minute with too few robots working is reported, and no other.
8. Every robot that's sent to charge gets back with more energy than it left with, bumped or not.
   The trip has to pay for itself: it gains strictly more than its two drives use, and the whole
   drive back counts, even if it ends after the shift.
9. A nearly full robot whose charging has slowed can be bumped, once it has had its minimum charge
   and its trip has paid for itself. For one that starts on a dock, that's once rule 15 is met.
10. No robot works into its reserve, even when too few are working.
11. Every dock is empty at the end of a plan, and at the start unless a robot is given as on it.
12. A robot is listed as stranded exactly when it's in its zone and unable to reach any dock, at the
    start of a minute of the shift or at the shift's end.
13. When a booking ends because others need a turn, the next robot on that dock is another one.
14. No robot is on a dock in a minute when it's closed.
15. A robot that starts on a dock has it to itself until it has had its minimum charge, counting the
    minutes before the plan, and can drive to its zone and to that dock again.
16. A booking ends because the dock closes exactly when it ends as its dock closes, and the robot
    isn't full.
17. No warehouse gets a worse plan than it did when `charge_limit` had just been added, unless one of
    its curves has a fast step after its last fastest one, or several of its robots start on docks.
    Better means fewer robots stranded, then fewer below reserve, then less missing work.
18. No dock raises a robot's level past its model's limit, in a booking or in the predicted levels.
19. A robot that's at or above its limit gives up the dock as soon as it has had its minimum charge.
20. A booking ends because the robot is at its limit exactly when it ends at or above that limit,
    the robot isn't full, and its dock doesn't close just then.

## Other rules
- One stranded robot is worse than any number below reserve.
- The reserve outranks the rush. Of two plans that strand as many robots, the one with fewer below
  reserve wins, however much more work it misses. An engineer who'd accept a dip can set a lower
  reserve.
- A robot doesn't go ahead of a more urgent one merely to save its reserve.
- A charge isn't cut short for a rush that will be over before the robot is back, or for a turn that
  wouldn't fit before the dock closes or the shift ends.
- Every robot that can work is predicted to work, even when fewer are needed.
- A robot stops work when another minute would leave it unable to reach its nearest dock with its
  reserve. It then waits in its zone, and its `waiting` drain can still take it below reserve.
- A robot that can still work isn't sent to a dock if it's nearly full, or would arrive below
  reserve. One that has stopped may spend its reserve on the drive, unless waiting for a good dock
  makes a better plan. A good dock is open when the robot needs it, and within reach with its reserve.
- No drive takes a robot below a reserve that it would keep by staying put to the end of the shift,
  unless staying put would strand it. That holds however near its dock is, and even if it's needed.
- A robot that could work to the end of the shift makes no trip during which too few are working.
  Once a trip is dropped for either reason, so are that robot's later ones. Nobody else's times change,
  so a charge that was cut short for it may end because others were expected.
- A robot that's driving, charging or waiting doesn't count as working.
- A level exactly at reserve isn't below it. A robot that starts below reserve is named.
- A robot that can't reach any dock is listed as stranded, and doesn't stop the plan. One whose
  docks are all too far to reach waits. One with no usable dock at all is listed from the start, and
  works down to its reserve.
- A robot doesn't wait in order to leave a dock to another, but only takes a different one that it can
  leave for at once. It spends its reserve on that drive only for a robot with no other choice.
- A robot's choices, when docks are left to it, are those that are free and open and that it can
  reach with its reserve. If there are none, they're the free ones that it can reach at all.
- Waiting would strand a robot if it can reach a dock now, but with no charge couldn't at the end of
  the shift. Of several, the first to choose is the one that would be back first, if each left at its
  last moment for its shortest charge at its nearest dock.
- Where a dock closes, those robots may instead take the shortest turns, in an order that fits, if
  that makes a better plan. Such a turn only has to keep the robot within reach until the dock reopens
  or the shift ends, so it may get back too low to work. The order is found among the six most urgent
  at a time.
- Robots that rank the same keep the input's order.
- A robot on a curve whose last step is fast is never bumped.
- A minute's gain is the rate at the level where that minute began.
- Nobody is bumped for a robot that's nearly full itself.
- The planner doesn't bump a robot that would get back too low to work.
- Until a robot may be bumped, the newcomer waits its turn or uses another dock.
- No charge starts unless it can have its minimum, and pay for its trip, before the dock next closes
  or the shift ends. The drive back may end after the shift.
- A dock that's closed all shift counts as left out, even in the report's count of docks. Any other
  counts as a dock to reach, for the ranking, for when a robot stops work, and for who's stranded,
  even once it has closed for the rest of the shift.
- The part of a closed period that's past the shift's end is ignored, even in a 24-hour shift.
- A robot that starts on a dock is ranked by its level, and is neither working nor stranded there.
  That one charge needn't pay for its drives. It isn't cut short for work or for a turn until the
  robot would get back fit to work, and nor is any other charge but those shortest turns.
- A robot that starts on a dock, and is missed already, stays while it's charging fast and can use
  the energy. It goes back sooner only if that makes a better plan.
- A robot that starts on a dock stays on if those that it was to make way for have gone elsewhere.
  But it may be unplugged for one that will need a charge later, and that then goes elsewhere.
- Of docks that it could leave for equally soon, a newcomer takes a free one. Of robots that started on
  those docks and are still there, the one that would be unplugged fullest gives way, by a bump or for
  a turn, unless another choice makes a better plan. That doesn't cover a robot that the plan sent to
  its dock, which is bumped if that gets the newcomer back nearly full soonest. Nor does a newcomer
  wait for a fuller robot that can't give way yet.
- A robot that's waiting for a dock to reopen doesn't keep others off it before it closes.
- A robot may go early, even if it's missed, when all its docks will be closed as it has to stop, or
  when working on would leave it no good dock.
- A limit doesn't change the level at which charging has slowed, or which of two robots is fuller.
- A robot at its limit keeps the dock for its minimum charge, even if another is stranded meanwhile.
  Its activity is `charging`.
- A limit below `nearly_full` is refused even if no robot is of that model.
- Robots that can be spared keep charging to the end of the shift, but the plan promises no level
  for the next one.
- Clock times are the start plus the minutes elapsed, with no allowance for a change to or from
  summer time.
- The text report rounds levels down to a tenth, and shows them by the hour. It lists bookings by
  dock, so there a robot that starts on a dock comes first among that dock's.
- An unknown field in the input is refused.
