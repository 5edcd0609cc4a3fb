# Notes

README.md explains the words that are used here, and how the planner decides.

## Rules that must always hold
1. A dock holds one robot at a time, and only a robot that it can charge. No robot is booked in two
   places at once.
2. No robot is on a dock in a minute when it's closed. Every dock is empty at the end of a plan, and
   at the start unless a robot is given as on it.
3. No robot is sent to a dock that it lacks the energy to reach, or left without the energy to drive
   back.
4. No robot is bumped, or otherwise unplugged, before it has had its minimum charge, counting any
   minutes before the plan. One that starts on a dock also keeps it until it can drive to its zone
   and to that dock again.
5. Every trip to a dock pays for itself: the robot gains strictly more than its two drives use. The
   whole drive back counts, even if it ends after the shift. A charge that's under way at the start
   is no trip.
6. A robot is bumped only when all of these hold. Until then, the newcomer waits or uses another
   dock.
   - It's nearly full, and its charging has slowed, which never happens if its curve's last step is
     fast.
   - Unplugging it keeps rules 4 and 5, and it would get back fit to work.
   - The newcomer isn't nearly full itself, and won't last the shift without a charge.

   Once they all hold, it can be bumped.
7. No dock raises a robot's level past its model's limit. A robot that's at or above its limit gives
   up the dock as soon as it has had its minimum charge.
8. No robot works into its reserve, even when too few are working.
9. The warnings leave nothing out, and add nothing. They have every robot that's predicted to fall
   below reserve, every minute with too few robots working, and every robot that's stranded at the
   start of a minute of the shift or at its end.
10. A booking ends because the dock closes exactly when it ends as its dock closes, and the robot
    isn't full. It ends at the limit exactly when the robot is at or above that, isn't full, and its
    dock doesn't close just then. When it ends because others need a turn, the next robot on that
    dock is another one.

## Other rules

### Who goes first
- A robot doesn't go ahead of a more urgent one merely to save its reserve.
- Waiting would strand a robot if it can reach a dock now, but with no charge couldn't at the end of
  the shift. When such robots choose first, the earliest is the one that would be back first, if
  each left at its last moment for its shortest charge at its nearest dock.
- When they share the time before a closing, a turn only has to keep the robot within reach until
  the dock reopens or the shift ends. The order is found among the six most urgent at a time.
- A robot that's waiting for a dock to reopen doesn't keep others off it before it closes.

### Whether a robot goes, and where
- A robot that has stopped work may spend its reserve on the drive, unless it stays put or waits for
  a good dock.
- A robot may go early, even if it's missed, when all its docks will be closed as it has to stop, or
  when working on would leave it no good dock.
- To leave a dock to another, a robot only takes a different one that it can leave for at once. It
  spends its reserve on that drive only for a robot with no other choice. That robot's choices are
  the free, open docks that it can reach with its reserve, or if there are none, that it can reach
  at all.
- Of docks that it could leave for equally soon, a newcomer takes a free one. Of robots that started
  on those docks, the fullest is the one that would be unplugged at the highest level, by a bump or
  for a turn, whatever its limit. A newcomer doesn't wait for a fuller one that can't give way yet.
  A robot that the plan sent to its dock is bumped if that gets the newcomer back nearly full
  soonest.
- Once a robot's trip is dropped, so are its later ones. Nobody else's times change, so a charge
  that was cut short for it, even by a bump, may end because others were expected.

### How long it charges
- A minute's gain is the rate at the level where that minute began.
- A charge isn't cut short for work or for a turn until the robot would get back fit to work, except
  in the short turns before a closing. Nor is it cut short for a rush that will be over before the
  robot is back.
- A robot that starts on a dock, and is missed already, stays while it's charging fast and can use
  the energy. It goes back sooner only if that makes a better plan.
- A robot that starts on a dock stays on if those that it was to make way for have gone elsewhere.
  But it may be unplugged for one that will need a charge later, and that then goes elsewhere.
- Robots that can be spared keep charging to the end of the shift, but the plan promises no level
  for the next one.

### The input and the report
- An unknown field is refused. So is a limit below `nearly_full`, even if no robot is of that model.
- The part of a closed period that's past the shift's end is ignored, even in a 24-hour shift.
- Clock times are the start plus the minutes elapsed, with no allowance for a change to or from
  summer time.
- A level exactly at reserve isn't below it. A robot that starts below reserve is named.
- A robot whose docks are all too far to reach waits. One with no usable dock at all is stranded
  from the start, and works down to its reserve.
- A robot that starts on a dock is ranked by its level. On a dock, a robot is never stranded, and
  its activity is `charging` even at its limit.
- The text report rounds levels down to a tenth, and shows them by the hour. It lists bookings by
  dock, so there a robot that starts on a dock comes first among that dock's.
