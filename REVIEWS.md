# Reviews

## 2027-01-08, at 37fd80b

**Tried**, all through the built command, which calls the library:
- About 28,000 generated warehouses with limits, closed docks, robots on docks and extreme figures.
  Each plan was played out on a separate model of the floor. None panicked, broke a booking rule, or
  had a wrong level or warning.
- 20,000 more, looking for robots that wait beside an idle dock, and for plans that get better when a
  dock is taken away.
- The ticket's edges; the sixty robots with limits from 80 to 100, and planned again at seven times;
  empty, cut and doubled input, repeated keys, odd names, and the output piped back in.
- Sixty robots for a whole day, with one starting below reserve: 3 s, or 27 s with 100-step curves.

The inputs below start from examples/three-robots.json, with just the robots named, and none needed
unless it says so.

### Bugs

**1. A robot that's needed all shift spends nearly all of it on top-ups that save nothing.**
- Input: a shift of 480 minutes, with 1 robot needed throughout. Tote has a `working` drain of 0.1 and
  a `charge_limit` of 80. D1 is closed from 13:00 for 120 minutes, and a second fast dock, D2, is 10
  minutes away. Bolek is at 25%.
- Right answer: one charge, and about 50 robot-minutes missed. After the program's own first booking
  he's back at 13:50 with 75%, and would end the shift with 32%. README.md says that a needed robot
  goes only if it's about to stop, and that work is given up to save a reserve. No later trip does.
- The program sends him 25 more times, always from above 74%, and misses **448 of 480** robot-minutes.
  With D1 closed all shift, which is strictly harder, it misses 45. It misses 156 with a limit of 90,
  and 134 with none. The shortfalls are reported correctly. I didn't get this to happen in the
  sixty-robot example.

**2. Minor: a robot that starts on a dock makes way for one that has gone elsewhere.**
- Input: 1 robot needed throughout, a `charge_limit` of 90, and a second fast dock, D2, 1 minute away.
  Bolek is at 16% and has been on D1 for 30 minutes. Lolek is in his zone at 16%.
- Right answer: Bolek isn't unplugged for others. NOTES.md says that such a robot "stays on if those
  that it was to make way for have gone elsewhere". Lolek leaves for D2 at 13:00, and only ever uses D2.
- The program unplugs Bolek at 13:24 with 64%, because "others were expected", and D1 stays empty to
  the end. It unplugs him then with no limit, too. I saw no harm come of it.

### For the owner to decide

These follow the written rules, but could hurt.
- **A robot that gains nothing can strand another.** With a limit of 90, Bolek is at 95% and has been
  on D1 for 0 minutes, and Lolek is at 1.05%. Bolek holds D1 until 13:10, and Lolek is stranded from
  13:06. If Bolek has had his minimum, Lolek is saved. This is the open question in NOTES.md.
- **A limit at `nearly_full` means endless top-ups.** With a limit of 80, a spare Bolek at 79% charges
  32 times in eight hours, each from 77.5% to 80%. The ticket names 80 as a limit to spare a battery.
- **A robot whose only dock in reach never reopens isn't listed as stranded.** Bolek is at 4%, D1 is
  closed from 13:01 for 600 minutes, and a fast D2 is 10 minutes away. He's only named as below reserve.
- **A misspelled dock type is accepted.** In examples/warehouse.json, give D1 the type `Fast`. No robot
  can use it, yet the report says "9 docks" and gives no warning.
