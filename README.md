# Dormitory in a Blizzard

This is a terminal game in which a new caretaker can practice balancing a building's heat. One boiler feeds a long loop of twelve radiators, and five days of storm are coming. The rooms near the boiler take most of the hot water, overheat and open their windows, which makes the far rooms colder still.

Your job is to keep every room between 18° and 24°C, on as little oil as you can. Left alone, the building burns 299.7 liters and has 422.5 uncomfortable hours. A good caretaker can get through with none.

## How to play
Build the game, and run it in a terminal of at least 80 by 24. It looks best with 256 colors.

    stet build
    tmp/main

Press Enter to close the briefing, and Space to start the clock. A storm takes six minutes, or just over one when it's fast. On the floor plan, blue rooms are too cold, green and yellow ones are comfortable, and orange and red ones are too hot. Each room shows its valve, and its flow in liters an hour. Turn down the hot rooms' valves to send more water to the cold ones.

| Key | What it does |
|-|-|
| Arrows | Select a room or the hall |
| `+` `-`, or `0` to `9` | Turn the selected room's valve |
| `[` `]` | Slow the pump, or speed it up |
| `t` | Hang the thermostat in the selected place |
| Space, `f` | Run or pause the clock, and make it fast or normal |
| Enter or Esc | Close a page |
| `r`, `l`, `?` | Open the reports, the logbook or the briefing |
| `n` | Start the storm again |
| `q`, then `y` | Quit. Nothing is saved, so it asks first, but Ctrl-C doesn't |

Each morning, the clock stops for a report of fuel, uncomfortable hours and complaints. After the fifth, a summary gives a verdict, and advice about the worst room. That advice is a rule of thumb, which doesn't weigh the pump or the thermostat, and following it can make the next storm worse.

With too little flow, the water reaches 95°, the plan shows "VENTING!" and a relief valve throws heat away. The report and the summary say how much of the fuel went that way, unless it would print as 0.0 L.

The logbook has a row for each room and a column for each two hours. A cell gives the temperature that was farthest from 21°, on the plan's color for it, with `!` for a complaint, or else `o` for an open window. Select a column with the arrows to see its figures, and the controls that it began with. Press `b` to go back to its start, even after the storm, and everything later is discarded. Then `k` keeps your present controls, and `o` takes that column's. When you finish a day or the storm again, by going back or by starting again, its report also gives your last try.

## An example
Start the game, and press Enter, `f` and Space. After about fifteen seconds, the first morning's report shows what happens if you do nothing:

    Fuel burned 52.6 L   Uncomfortable hours 56.4   Complaints 5

Press `n` and `k` to start again, with room 101 selected. Then type these three rows of keys. The first sets the valves along the top, the second hangs the thermostat in the hall and speeds up the pump, and the third sets the valves on the way back.

    3 → 4 → 4 → 5 → 5 → 7
    ↓ t ] ↓
    6 ← 5 ← 4 ← 4 ← 3 ← 3

Press Space, and the same day goes much better:

    Fuel burned 38.8 L   Uncomfortable hours 0.0   Complaints 0
    Last try: 52.6 L, 56.4 hours, 5 complaints.

Press Enter and Space to play each of the other four days, and then Enter for the summary:

    Fuel burned 246.1 L   Uncomfortable hours 9.6   Complaints 0
    Left alone: 299.7 L, 422.5 hours, 74 complaints.
    Well balanced. For the last few hours, follow the wind as it turns.
    Worst was 103, too hot for 5.8 hours. Try turning its valve down.

## What's proved
`stet prove` proves these rules. The storm passes in ticks of six minutes, and residents, the thermostat and the records go by the temperatures as each tick begins.

- **Residents** react only to their own room's temperature. Nobody complains in a comfortable room, or keeps a window open in a cold one, though the plan can show it open for one tick more. Each opens the window just at their own limit, from 24.5° to 26°. A complaint takes at least two hours of discomfort, and nobody bears six in a row in silence.
- **The boiler** reacts only to its thermostat. It's flat out at 20° or less, off at 22° or more, and turns down steadily in between.
- **A valve** that's shut passes no water, and turning one down never lessens another radiator's flow. Every open radiator beyond it gains, or if there's none, the last open one before it. How much isn't proved, and it can be too little to show on the plan.
- **The heat model** sets each tick's temperatures from that tick's fire, flows, windows, doors and weather. By two of its formulas, a radiator with no flow gives no heat, and the burner passes 75% to 100% of its oil's heat to water that's between 0° and 100°.
- **The records** count each complaint, and each tick that's cold, hot or has the window open, once and against its own room. The complaint total is exactly the sum of the rooms'. The pump's oil goes by its speed, and the model's loss to the relief valve is recorded once.
- **A report** holds just what happened in its 24 hours, and no later tick rewrites it. The days add up to the storm exactly.
- **The logbook's** columns add up to their day's oil, hours and complaints, however often you've gone back, and no tick rewrites a complete one. A cell is outside 18° to 24° just when its room had uncomfortable time. Reading the logbook changes nothing in the storm.
- **Going back** restores the building exactly, apart from the controls, and keeps just the earlier columns and news. It leaves the game paused on the floor plan, with the same pace, selected place and last tries.
- **Declining to quit** leaves the whole game as it was.
- **The advice** picks the room with the most uncomfortable hours, if there is one, or the lower number in a tie. It gives that room's cold or hot hours, whichever are more, and never says to turn its valve past a stop or the wrong way. Nothing proves that it helps.
- **The clock** stands still while the game is paused or a page is open, and never moves a control. Each morning pauses the game and opens the report on the day just ended.
- **A temperature's color** is blue below 18°, green up to 22°, green or yellow up to 24°, and orange or red above that.

The proofs cover ticks that pass the game's own checks as it runs. Those catch overflow, a bad index, a temperature or loss of heat that isn't finite, a loss below nothing or above the burner's oil, and a tick past the storm's end.

## What's only tested
`stet test --scripts` tests the rest.

- The proofs trust the rounding of temperatures to tenths, the weather, and the amount of oil for each fire, pump speed and loss of heat.
- Turning a valve down gives its own radiator less, and the pump moves less in all, though rounding can hide the fall in the pump's total from room 107 on. The pressures round the loop add up, near rooms get more when every valve is open, and a faster pump gives every open radiator more.
- Tests cover the rest of the heat model, and how it uses the two proved formulas. All heat is accounted for, to within rounding, and the fire, a flow, a window or a door acts only where it is. The water stays between 0° and 95°, and the relief valve loses just the excess.
- Tests cover when residents shut windows and use their doors, and how comfort puts a complaint off.
- With the controls as they start, open windows make the far rooms colder. No fixed choice of pump and thermostat can do the valves' job, and an attentive caretaker can keep everyone comfortable.
- A logbook cell has the farthest temperature of all its ticks, and the right marks. After going back, the storm goes on as if it had been played straight through, and "Last try" is the right one.
- Tests cover what each key does. None but Ctrl-C discards anything without a question, unless the window is too small, and stray keys do nothing behind "Quit?". The clock keeps its pace, and stops while the window is too small.
- Tests cover all that reaches the screen, including the plan, the news, the logbook, the reports, the verdict and the advice. The colors can be told apart, even on a terminal with only 16.

## The code
All of these are in src/.

| To change | Look in |
|-|-|
| The building | dorm.stet runs it a tick at a time, by the rules in pipes, boiler, heat, resident and weather |
| The records | ledger.stet keeps the totals, logbook.stet the columns, and tries.stet the last tries |
| The summary's verdict and advice | advice.stet |
| The state of the interface | app.stet |
| The main screen and its keys | main_view.stet, which draws the plan with floor_view and storm_view |
| A page, with its title and keys | briefing_view, report_view, summary_view, logbook_view, retry_view or quit_view. They share dialog.stet, and view.stet chooses among them |

A module's tests are at its foot or in the .tests file beside it, and the helpers that they share are in src/helpers/. The scripts in test/ run the built program. The valves' and the logbook's proofs are in src/proofs/, and some of the valves' numbers have to follow if the constants in src/pipes.stet change.
