# Notes

## Open questions about the spec
- Does it matter that rounding can hide "the pump moves less in all"? With the near valves wide open, a notch in a far room changes the total by less than the rounding at each pipe, so it can rise by about a tenth of a liter an hour. Rarely, that shows: with 102 at 4 and the rest as the game starts, turning 110 from 3 to 2 takes the plan's total from 639 to 640 L/h. The flows are left as they are, since mending that would change the storms' figures.

## Rules that must always hold
1. A resident reacts only to the temperature of their own room. Nobody complains in a comfortable room, or leaves a window open in a cold one.
2. The boiler reacts only to the temperature where its thermostat hangs.
3. Closing one valve sends water to the other radiators, and never takes any from them. Every open radiator beyond that valve gains, or if there's none, the last open one before it. A shut radiator gets none.
4. The complaint total is exactly the sum of the room-by-room records, for each day and for the whole storm.
5. Heat doesn't come from nowhere: what the building gains is what the boiler and the residents put in, less what goes outdoors.
6. Left alone, the near rooms overheat, and their open windows make the far rooms colder still. A caretaker who balances the loop can keep everyone comfortable, on less fuel.
7. The closing advice never says to open its room's valve if that's wide open, or to turn it down if it's shut or the room was too cold. The room and hours that it names agree with the table above it, and that room's row has the color of the trouble that it names.
8. Every page fits 80 by 24.
9. A day's columns in the logbook add up to its report's hours, complaints and oil, before rounding. A cell has an uncomfortable color just when that room had uncomfortable time in it.
10. After going back, the storm runs exactly as if the discarded hours had never been played. Nothing earlier is rewritten, lost or counted twice.
11. Reading the logbook changes nothing in the storm.
12. The days' losses to the relief valve add up to the storm's, before rounding to tenths, and no day loses more than its burner burned. Counting them changes nothing in the storm, and no other figure.
13. Being asked whether to quit, and declining, changes nothing.
14. No verdict says "Well balanced" or "Much better" beside more fuel than "Left alone".

## Other rules that a player would notice
- The storm is the same every time, so attempts can be compared. The wind goes from north to east to south, and the rooms that face it lose more heat. The two end rooms have an extra outside wall.
- The game starts with every valve open, the pump at 2 and the thermostat in room 112.
- Time passes in steps of six minutes, and a day runs from 07:00 to 07:00.
- 18.0° and 24.0° are both comfortable. People and the thermostat go by the tenths that the screen shows. Nobody lives in the hall, so it has no uncomfortable hours.
- A room from 18.0° to 19.9° is a darker green than one at 21°. The legend has "18-24°" written across just the comfortable colors.
- A flow bar is purple, or pink in a room whose color is dark: below 16° or above 28°.
- Each resident opens the window at a temperature of their own, from 24.5° to 26°, and shuts it at 20°.
- A resident props the door at 23.5° or more, or below 16°, and closes it between 19° and 22°.
- A resident complains after two to six hours of discomfort, depending on who they are, and then starts counting again. Comfortable time winds the count back.
- A room has `!!` for an hour after a complaint, even if it's comfortable again.
- The burner turns down steadily between 20° and 22° at the thermostat. Hotter water wastes more of its oil, and at 95° the relief valve opens.
- The fuel in a report includes what the pump's generator burns.
- The relief valve's loss is the heat that it threw away, as oil at 10 kWh to the liter, without what went up the chimney. Each step's loss is rounded to the nearest milliliter, and those are added up.
- The relief valve's line is just under the pump's in a report, and just above the verdict in the summary. It's left out where it would say 0.0 L, but that oil still counts toward the storm's.
- A page with both that line and "Last try" has no blank row above its keys, so that the fullest ones fit.
- In a report or the summary, a room's row is plain if it had no uncomfortable time, cyan if its cold hours are at least its hot hours, and otherwise yellow.
- The summary's verdict is "Nobody noticed" for no uncomfortable hours, "Well balanced" for up to a tenth of those left alone, "Much better" for up to half, and otherwise "A hard week". If the printed fuel is above the printed "Left alone" fuel, the middle two give way to "More comfortable, but it took more oil than leaving it alone."
- The summary's worst room has the most hours cold and hot together, and a tie goes to the lower number. It was "too cold" if its cold hours are at least its hot hours, and the line gives the hours of that one kind.
- That line ends by the room's valve as it stands now, even if it was turned after the storm. A cold room gets "Try opening its valve.", or at 9 "Try turning down the warmer rooms." A hot one gets "Try turning its valve down.", or at 0 "Its valve is now shut."
- A column of the logbook exists once its first step is played, and covers its steps so far. Its cells go by the temperatures as each step begins, and the colder wins a tie for farthest from 21.0°.
- A heading has `*` if one of its steps ran with other controls than the step before, so a change that's undone before the next step leaves none. The storm's first step never gives one.
- The logbook opens at its newest column, or from a morning report at that day's last, and closes to where it was opened. Up and down go as far as they can when there are fewer than twelve columns that way.
- Going back discards the selected column too, and leaves the game paused on the floor plan, with the same pace and selected place. At 07:00, the report on the day just ended stays, and doesn't open again.
- "Last try" is from the most recent earlier finish of that day, or of the storm. It survives going back and `n`. An unfinished day or storm replaces nothing, and a report that stays keeps its line.
- The clock stops behind any report, dialog or the logbook, and while the window is too small. It stays paused after each morning's report.
- On the floor plan, the title bar gives the pace whether the clock runs or not, as in "PAUSED, fast: press space". Behind a page it says just "PAUSED", and after the storm "The storm is over".
- `q` asks "Quit?" on the floor plan and on every other page. There `y` quits, Esc or Enter returns to just where you were, and other keys do nothing, `q` included. While the window is too small, `q` quits at once.

### Settled by the owner
- Open windows make the far rooms colder in the building as the caretaker finds it. When they cool the thermostat too, as in the hall, the boiler fires harder and the far rooms may be warmer.
- When a valve is turned down, the gain of a radiator between it and the boiler may round to nothing, even if that one is wide open. What it misses is a few hundredths of a liter an hour.
- Residents react to a temperature in the step after the screen shows it. So a room that cools fast can show as cold with its window open, for one step.
- The boiler has no cut-out for hot water. If the water nears boiling, a relief valve throws the extra heat away, and the oil is still burned.
- The thermostat's setting is fixed. Uncomfortable hours are counted for each room and added up, so one hour with three cold rooms is three hours.
- "Try turning down the warmer rooms." stays, even if their valves are shut.
- The logbook's `o` goes by the reports. A window that's shut in a column's first step gives none, though the plan still shows it open at that column's starting time.
- The closing advice is a rule of thumb, and may not help.
- Every valve at 1 with a fast pump may earn "Well balanced", since the flows are nearly even.
- Oil that's exactly halfway between two tenths may print either way.
- Declining `n` leads to the floor plan, and starting again selects 101.
