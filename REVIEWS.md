# Reviews
The owner has decided all eight questions in the two reviews of 2027-01-07, and NOTES.md has the rules as they stand.

## 2027-01-07, at d9f66e7
**No bug found.**

### What I tried
- The built program on a terminal: a day to its report, the logbook, going back and finishing the day again. Also a window that's made too small and then larger, a held key, 4,000 keys at once, Ctrl-Z and `fg`, Ctrl-C, `NO_COLOR`, and piped input, which is refused.
- 24,000 random keys at 80 by 24, with the clock run in between, so that storms were finished, gone back into and started again. No page was cut off, and nothing panicked. Each "Last try" matched a separate list of finishes. After every hundredth key, the building matched one that was played straight through with the same controls.
- 3,000 storms with random controls, half of them changed along the way, and 650 with every valve alike, for each pump speed and place of the thermostat. No check failed. In the random ones, rooms stayed between -14.1° and 28.4°, the water stayed above 25°, and no radiator gave negative heat.
- The gaps that README.md and NOTES.md name. A cold room does show its window open for a step, as the owner has settled.

### For the owner to decide
None of these breaks a written rule. Controls that aren't named are as the game starts.

1. **Following the closing advice can make the next storm worse.** Set every valve to 3. The storm has 220.8 uncomfortable hours, and the summary says "Worst was 109, too hot for 29.0 hours. Try turning its valve down." With 109 at 2, it has 230.9. README.md calls the advice a rule of thumb, but the screen doesn't.
2. **Turning a valve down may give the other rooms nothing that shows.** Set the valves of 101 to 112 to 3 3 4 3 4 4 5 4 5 5 7 6, and turn 101 down to 2. It drops from 34 to 26 L/h, and no other room's number changes. Together they gain 1.0 L/h, and the pump's total falls from 419 to 413. That's fair for a pump, but the briefing says "Water that one radiator doesn't take goes to the others", so a learner may expect all of it.
3. **`q` quits at once, from any page.** The storm, its logbook and the last tries are all lost, while `n` and `b`, which lose less, ask first.
4. **Oil that's exactly halfway between two tenths is printed up or down.** With every valve at 1 and the thermostat in 108, day 5 burns 39,050 mL and says 39.0 L. With every valve at 2, pump 3 and the thermostat in 103, day 2 burns 51,350 mL and says 51.4 L. It's harmless unless you want halves always to go up.

## 2027-01-07, second review, at 1ef3ac5
**No bug found.**

### What I tried
The first review ran its random games inside tests. This one used the built program on a terminal throughout.

- Six random games of over five minutes each, with the controls changed along the way, 125 goings back and 21 fresh starts. I read 391 floor plans' temperatures, 124 reports and summaries, and 42,000 logbook cells off the screen. All matched a separate simulation, as did each `*`, "Last try" and relief valve's line. That simulation has the program's own formulas, so it checks the records and the screen, and not the physics.
- Input that isn't meant for the game: pasted text that's full of its keys, clicks, the wheel, function keys, capitals, other scripts' digits and a terminal's own replies. None changed anything. Two quick Escapes close two pages.
- The clock while keys are pressed, the window is resized, or the program is stopped for four seconds. It keeps its pace, and doesn't rush to catch up. A fast day takes 14.4 seconds, even in a window of 500 by 150, and a paused game uses no processor time.
- A window made too small while going back is on offer. `k` and Enter do nothing until it's larger, and the offer is still there. Closing the terminal ends the program.
- Starting with no `TERM`, with `dumb`, `vt100`, `linux`, `screen` or `xterm`, with a terminal that gives no size, and with wrong arguments.

### For the owner to decide
None of these breaks a written rule, and the first review's four are still open. Controls that aren't named are as the game starts.

1. **"Well balanced" can be earned without balancing.** Set every valve to 1, the pump to 4 and the thermostat in the hall. The summary has 268.2 L, 40.0 hours and 7 complaints, and says "Well balanced." A learner may conclude that it's enough to turn every valve nearly off.
2. **The verdict ignores oil.** Set every valve to 7, the pump to 5 and the thermostat in the hall. The summary says "Much better." for 197.2 hours, though it burned 308.5 L, against 299.7 L left alone.
3. **`!!` can show on a comfortable room, with nothing to explain it.** Leave the storm alone until Saturday 02:18. Room 106 is 22.0° and has `!!`, while the news is about 109. Femi complained when the room was hot, and the mark stays for an hour. No page says that it stays, so it looks like a complaint in a comfortable room.
4. **`n` loses your place, where the logbook keeps it.** Press `n` and Esc on a report or the summary, and you're on the floor plan instead of that page, though `r` leads back to it. Starting again also moves the selection to 101, while going back leaves it.
