# Reviews

## 2027-01-07, at d9f66e7
**No bug found.**

### What I tried
- The built program on a terminal: a day to its report, the logbook, going back and finishing the day again. Also a window that's made too small and then larger, a held key, 4,000 keys at once, Ctrl-Z and `fg`, Ctrl-C, `NO_COLOR`, and piped input, which is refused.
- 24,000 random keys at 80 by 24, with the clock run in between, so that storms were finished, gone back into and started again. No page was cut off, and nothing panicked. Each "Last try" matched a separate list of finishes. After every hundredth key, the building matched one that was played straight through with the same controls.
- 3,000 storms with random controls, half of them changed along the way, and 650 with every valve alike, for each pump speed and place of the thermostat. No check failed. In the random ones, rooms stayed between -14.1° and 28.4°, the water stayed above 25°, and no radiator gave negative heat.
- The gaps that README.md and NOTES.md name. A cold room does show its window open for a step, as the owner has settled.

### For the owner to decide
None of these breaks a written rule. Controls that aren't named are as the game starts.

1. **Following the closing advice can make the next storm worse.** Set every valve to 3. The storm has 220.8 uncomfortable hours, and the summary says "Worst was 109, too hot for 29.0 hours. Try turning its valve down." With 109 at 2, it has 230.9. README.md calls the advice a rule of thumb, but the screen doesn't.
2. **Turning a valve down may give the other rooms nothing that shows.** Set the valves of 101 to 112 to 3 3 4 3 4 4 5 4 5 5 7 6, and turn 101 down to 2. It drops from 34 to 26 L/h, and no other room's number changes. Together they gain 1.0 L/h, and the pump's total falls from 419 to 413. That's fair for a pump, but the briefing says "Water that one radiator doesn't take goes to the others", so a learner may expect all of it.
3. **`q` quits at once, from any page.** The storm, its logbook and the last tries are all lost, while `n` and `b`, which lose less, ask first.
4. **Oil that's exactly halfway between two tenths is printed up or down.** With every valve at 1 and the thermostat in 108, day 5 burns 39,050 mL and says 39.0 L. With every valve at 2, pump 3 and the thermostat in 103, day 2 burns 51,350 mL and says 51.4 L. It's harmless unless you want halves always to go up.
