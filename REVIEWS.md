# Reviews

## 2027-01-08, at 37fd80b

**Tried**, all through the built command, which calls the library:
- About 28,000 generated warehouses with limits, closed docks, robots on docks and extreme figures.
  Each plan was played out on a separate model of the floor. None panicked, broke a booking rule, or
  had a wrong level or warning.
- 20,000 more, looking for robots that wait beside an idle dock, and for plans that get better when a
  dock is taken away.
- The ticket's edges; the sixty robots with limits from 80 to 100, and planned again at seven times;
  empty, cut and doubled input, repeated keys, odd names, and the output piped back in.
- Sixty robots for a whole day, with one starting below reserve: 3 s, or 27 s with 100-step curves.

The inputs below start from examples/three-robots.json, with just the robots named, and none needed
unless it says so.

### Bugs

**1. A robot that's needed all shift spends nearly all of it on top-ups that save nothing.**
- Input: a shift of 480 minutes, with 1 robot needed throughout. Tote has a `working` drain of 0.1 and
  a `charge_limit` of 80. D1 is closed from 13:00 for 120 minutes, and a second fast dock, D2, is 10
  minutes away. Bolek is at 25%.
- Right answer: one charge, and about 50 robot-minutes missed. After the program's own first booking
  he's back at 13:50 with 75%, and would end the shift with 32%. README.md says that a needed robot
  goes only if it's about to stop, and that work is given up to save a reserve. No later trip does.
- The program sends him 25 more times, always from above 74%, and misses **448 of 480** robot-minutes.
  With D1 closed all shift, which is strictly harder, it misses 45. It misses 156 with a limit of 90,
  and 134 with none. The shortfalls are reported correctly. I didn't get this to happen in the
  sixty-robot example.

**2. Minor: a robot that starts on a dock makes way for one that has gone elsewhere.**
- Input: 1 robot needed throughout, a `charge_limit` of 90, and a second fast dock, D2, 1 minute away.
  Bolek is at 16% and has been on D1 for 30 minutes. Lolek is in his zone at 16%.
- Right answer: Bolek isn't unplugged for others. NOTES.md says that such a robot "stays on if those
  that it was to make way for have gone elsewhere". Lolek leaves for D2 at 13:00, and only ever uses D2.
- The program unplugs Bolek at 13:24 with 64%, because "others were expected", and D1 stays empty to
  the end. It unplugs him then with no limit, too. I saw no harm come of it.

### For the owner to decide

These follow the written rules, but could hurt.
- **A robot that gains nothing can strand another.** With a limit of 90, Bolek is at 95% and has been
  on D1 for 0 minutes, and Lolek is at 1.05%. Bolek holds D1 until 13:10, and Lolek is stranded from
  13:06. If Bolek has had his minimum, Lolek is saved. This is the open question in NOTES.md.
- **A limit at `nearly_full` means endless top-ups.** With a limit of 80, a spare Bolek at 79% charges
  32 times in eight hours, each from 77.5% to 80%. The ticket names 80 as a limit to spare a battery.
- **A robot whose only dock in reach never reopens isn't listed as stranded.** Bolek is at 4%, D1 is
  closed from 13:01 for 600 minutes, and a fast D2 is 10 minutes away. He's only named as below reserve.
- **A misspelled dock type is accepted.** In examples/warehouse.json, give D1 the type `Fast`. No robot
  can use it, yet the report says "9 docks" and gives no warning.

## 2027-01-08, second review, at a28c306

**Tried**, where the first review didn't look:
- About 14,700 warehouses of one to three robots, for which a separate search had found bookings that
  save everyone. The program stranded a robot in 29 of 8,583, all with a closed dock, and left one
  below reserve in 136 of 6,131.
- The sixty robots, changing one thing at a time: demand, rules, levels, curves, the shift's length,
  and every set of up to four docks closed. With 1,000-step curves, eight hours took 14 s.
- 600 warehouses given another way: moved to around midnight, with split curve steps, demands and
  closed periods. Each kept its plan.
- The library, added to a new program as README.md says, with its example and a warehouse built in
  code. Also odd numbers, nulls, and Windows encodings in the input. I found nothing wrong there.

The inputs start from examples/three-robots.json, as in the first review. D2 is a second fast dock.

### Bugs

**1. A dock that's closed or far away sends a robot below reserve, where having no such dock doesn't.**
- Input: Bolek is at 20% and Lolek at 24%. D2 is 2 minutes away, and closed from 13:00 for 60 minutes.
- Right answer: nobody below reserve. README.md promises no best plan, but says that a charge is partial
  if "others need a turn before they run low". With D2 closed all shift the program does just that,
  and hands D1 to Lolek at 13:16. Played out on this input, those bookings give the same levels.
- The program keeps Bolek on D1 until 13:30 and 75%, though Lolek stops work at 13:16. Lolek falls to
  14.88%. If instead D2 is open but 20 minutes away, Lolek is sent there and falls to **6%**.
- It happens in examples/warehouse.json too. With D1, D3 and D7 closed from 10:00 for 480 minutes,
  nobody is below reserve and 215 robot-minutes are missed. With 475 minutes, R30 falls to 14.2% and
  **741** are missed, though the first plan's bookings still give the same levels. The robots are named
  as below reserve in each case.

**2. Minor: of two robots that start on docks, the emptier is bumped.**
- Input: D2 is 2 minutes away. Bolek is on D1 at 81% and Lolek on D2 at 97%, both for 30 minutes. Tola
  is in her zone at 40%.
- Right answer: Tola takes D2. NOTES.md says that of docks that it could leave for equally soon, a
  newcomer takes a free one, "or else the one whose robot is fullest".
- The program bumps Bolek at 13:02 with 82%, and lets Lolek charge to 100%. With D2 listed before D1,
  it bumps Lolek with 98%, as it should. Neither plan has a warning.

### For the owner to decide

These follow the written rules, but could hurt.
- **The order of rescue ignores a dock's closing.** Bolek is at 2%, Lolek is at 4.1% in a zone 8 minutes
  from D1, and D1 is closed from 13:25 for 95 minutes. Lolek has it from 13:08 until it closes, and
  Bolek is stranded from 14:41. Bolek from 13:02 to 13:12, and then Lolek, would save both.
- **A robot that nobody needs is sent below reserve, when waiting would keep it above.** The shift is 40
  minutes, Bolek is at 20%, D1 is closed from 13:05 for 100 minutes, and D2 is 15 minutes away. He's
  sent to D2, and falls to 8.5%. With no booking he'd end at 15.68%, a better plan by README.md's measure.
- **A tiny peak early in a curve counts as the end of fast charging.** The shift is 480 minutes, D1 is 8
  minutes away, and Bolek is at 25% and needed throughout. He charges 3 times and misses 142 minutes.
  Add a first step of 2.001 a minute up to 5%, which he never uses, and he charges 10 times and misses
  255. A measured curve could easily have such a peak.
