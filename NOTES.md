# Notes

## Rules that must always hold
1. A resident reacts only to the temperature of their own room. Nobody complains in a comfortable room, or leaves a window open in a cold one.
2. The boiler reacts only to the temperature where its thermostat hangs.
3. Closing one valve sends water to the other radiators, and never takes any from them. Every open radiator beyond that valve gains, or if there's none, the last open one before it. Any other's gain may round to nothing, even if it's wide open. A shut radiator gets none.
4. The complaint total is exactly the sum of the room-by-room records, for each day and for the whole storm.
5. Heat doesn't come from nowhere: what the building gains is what the boiler and the residents put in, less what goes outdoors.
6. Left alone, the near rooms overheat, and their open windows make the far rooms colder still. (With other controls, windows that cool the thermostat can warm the far rooms.) A caretaker who balances the loop can keep everyone comfortable, on less fuel.
7. The closing advice never says to open its room's valve if that's wide open, or to turn it down if it's shut or the room was too cold. The room and hours that it names agree with the table above it, and that room's row has the color of the trouble that it names.
8. Every page fits 80 by 24.
9. A day's columns in the logbook add up to its report's hours, complaints and oil, before rounding. A cell has an uncomfortable color just when that room had uncomfortable time in it.
10. After going back, the storm runs exactly as if the discarded hours had never been played. Nothing earlier is rewritten, lost or counted twice.
11. Reading the logbook changes nothing in the storm.
12. The days' losses to the relief valve add up to the storm's, before rounding to tenths. No day loses more than its burner burned, and counting a loss changes no other figure.
    Today, the boiler has no cut-out, and a loss is the heat that the valve threw away, without the chimney's, as oil at 10 kWh to the liter. Each tick's is rounded to the nearest milliliter. Its line is just under the pump's in a report, and just above the verdict in the summary.
13. Being asked whether to quit, and declining, changes nothing.
    Today, `q` asks on the floor plan and on every page, Esc or Enter declines, and other keys but `y` do nothing, `q` included. While the window is too small, `q` quits at once.
14. No verdict says "Well balanced" or "Much better" beside more fuel than "Left alone".
    Today, it's "Nobody noticed" for no uncomfortable hours, "Well balanced" for up to a tenth of those left alone, "Much better" for up to half, and otherwise "A hard week", however the valves are set. If the printed fuel is above the printed "Left alone" fuel, the middle two give way to "More comfortable, but it took more oil than leaving it alone."

## Other rules that a player would notice
### The building
- The storm is the same every time, so attempts can be compared. The wind goes from north to east to south, and the rooms that face it lose more heat. The two end rooms have an extra outside wall.
- The game starts with every valve open, the pump at 2 and the thermostat in room 112. The thermostat's setting is fixed.
- 18.0° and 24.0° are both comfortable. People and the thermostat go by the tenths that the screen shows, in the tick after it shows them.
- A resident shuts the window at 20°. They prop the door at 23.5° or more, or below 16°, and close it between 19° and 22°.
- A resident complains after two to six hours of discomfort, depending on who they are, and then starts counting again. Comfortable time winds the count back.
- Hotter water wastes more of the burner's oil, and a faster pump burns more.

### The floor plan
- The legend has "18-24°" written across just the comfortable colors, and a room from 18.0° to 19.9° is a darker green than one at 21°.
- A flow bar is purple, or pink in a room whose color is dark: below 16° or above 28°.
- A room has `!!` for an hour after a complaint, even if it's comfortable again.
- The title bar gives the pace whether the clock runs or not, as in "PAUSED, fast: press space". Behind a page it says just "PAUSED", and after the storm "The storm is over".

### The reports and the summary
- A day runs from 07:00 to 07:00, and its fuel includes what the pump's generator burns. Oil that's exactly halfway between two tenths may print either way.
- Uncomfortable hours are counted for each room and added up, so one hour with three cold rooms is three hours. Nobody lives in the hall, so it has none.
- A room was "too cold" if its cold hours are at least its hot hours, and otherwise "too hot". Its row is cyan for cold and yellow for hot, or plain if it had no uncomfortable time.
- The advice ends by the worst room's valve as it stands now, even if it was turned after the storm. A cold room gets "Try opening its valve.", or at 9 "Try turning down the warmer rooms.", even if those are shut. A hot one gets "Try turning its valve down.", or at 0 "Its valve is now shut."
- "Last try" is from the most recent earlier finish of that day, or of the storm. It lasts until you quit. An unfinished day or storm replaces nothing, and a report that stays after going back keeps its line.
- A page with both "Last try" and the relief valve's line has no blank row above its keys, so that the fullest ones fit.

### The logbook, and trying again
- A column exists once its first tick is played, and covers its ticks so far. In a cell, the colder reading wins a tie for farthest from 21.0°.
- A cell's `o` goes by the reports. A window that's shut in a column's first tick gives none, though the plan still shows it open at that column's starting time.
- A heading has `*` if one of its ticks ran with other controls than the tick before, so a change that's undone before the next tick leaves none. The storm's first tick never gives one.
- The logbook opens at its newest column, or from a morning report at that day's last, and closes to where it was opened. Up and down go as far as they can when there are fewer than twelve columns that way.
- After going back to 07:00, the report on the day just ended stays, and doesn't open again.
- Declining `n` leads to the floor plan, and starting again selects 101.
