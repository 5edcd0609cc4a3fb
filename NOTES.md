# Notes

## Open questions
The spec is a brief, so these were decided without the owner.
- **Is the minimum charge a time or a level?** It's a time on the dock, `min_charge_minutes`, and
  every booking gets it. A bump also needs the robot to be nearly full, so there's a floor in level too.
- **May a robot work into its reserve when robots are short?** No. It stops and waits for a dock,
  and the missing work shows as a shortfall.
- **Do robots rest when fewer are needed?** No. Every robot that can work is predicted to work, which
  errs toward low batteries.
- **Can a plan start with robots already on docks?** No. Every robot starts in its zone, and every
  dock is empty at the start and at the end of the shift.

## Rules that must always hold
1. A dock holds one robot at a time, and only a robot that it can charge.
2. No robot is sent to a dock that it lacks the energy to reach, or left without the energy to drive back.
3. No robot is bumped, or otherwise unplugged, before its minimum charge.
4. Only a nearly full robot whose charging has slowed is bumped.
5. No robot is booked in two places at once.
6. Every robot that's predicted to fall below reserve is named, and no other.
7. Every minute with too few robots working is reported, and no other.
