# Dormitory in a Blizzard

A terminal game for a new caretaker. One boiler feeds a long loop of twelve radiators, and five days of storm are coming. The rooms near the boiler take most of the hot water, overheat and open their windows, which makes the far rooms colder still. Keep every room between 18° and 24°C, on as little oil as you can.

    stet build
    tmp/main

It needs a terminal of at least 80 by 24, and looks best with 256 colors. A storm takes six minutes, or just over one when it's fast.

| Key | What it does |
|-|-|
| Arrows | Select a room or the hall |
| `+` `-`, or `0` to `9` | Turn the selected room's valve |
| `[` `]` | Slow the pump, or speed it up |
| `t` | Hang the thermostat in the selected place |
| Space, `f` | Run or pause the clock, and make it fast or normal |
| `r` | Read the morning reports again |
| `l` | Open the logbook, where the arrows select a column |
| `b` | In the logbook, go back to the start of the selected column |
| `n` | Start the storm again |
| `?` | Show the briefing |
| `q`, then `y` | Quit. Nothing is saved, so it asks first, but Ctrl-C doesn't |

Blue rooms are too cold, green and yellow ones are comfortable, and orange and red ones are too hot. Each room also shows its valve, and its flow in liters an hour, with a purple or pink bar. Each morning brings a report of fuel burned, uncomfortable hours and complaints. Left alone, the building burns 300 liters and has 422.5 uncomfortable hours. It can be done with none.

With too little flow, the water reaches 95°, the plan shows "VENTING!" and a relief valve throws heat away. That day's report then has a line such as "The relief valve threw away 4.0 L of oil. Try more flow or less fire.", and the summary has one for the whole storm. That oil is already part of the fuel burned. The line is left out where it would say 0.0 L.

The summary at the end gives a verdict, which is never "Well balanced" or "Much better" if it shows more fuel than a storm left alone. If anyone was uncomfortable, it also names the worst room and suggests what to try. That's a rule of thumb about one room, and doesn't weigh the pump or the thermostat.

The logbook shows a day at a time, with a row for each room and a column for each two hours. A cell has the room's temperature that was farthest from 21°, on the plan's color for it, with `!` if the resident complained, or else `o` if the window was open. A heading has `*` if the controls changed. Under the grid are the selected column's oil, hours and complaints, and the controls that it began with.

You can go back to the start of any column, even after the storm, and everything later is discarded. `k` keeps your present controls, and `o` takes that column's. When you finish a day or the storm again, whether by going back or by starting again, its report gives the figures of your last try. Those last until you quit.

## What's proved
The storm passes in ticks of six minutes. Residents, the thermostat and the records go by the temperatures as each tick begins.

- **Residents.** What a resident does depends only on their habits, how they were before and the temperature of their own room. Nobody complains in a comfortable room, or keeps a window open in a cold one, though the plan can show it open for one tick more. Each opens the window just when the room reaches their own limit, which is from 24.5° to 26°. Nobody complains twice without two hours of discomfort in between, or bears six hours in a row in silence.
- **The boiler.** Its fire and the oil that it burns depend only on the temperature at the thermostat. It's flat out at 20° or less, off at 22° or more, and turns down steadily in between.
- **Valves.** A shut radiator gets no water, and turning one valve down never lessens the flow through another radiator. Even one notch gives more to every open radiator beyond that valve, or if there's none, to the last open one before it. That holds for every setting of the other valves and the pump. How much they gain isn't proved, and it can be too little to change their numbers on the plan.
- **Heat.** Each tick's new temperatures come from the heat model, which is given that tick's fire, flows, windows, doors and weather. Two of the model's formulas are proved. A radiator with no flow gives no heat. The burner passes 75% to 100% of its oil's heat to the water, so long as that's between 0° and 100°. The rest of the model is only tested, including how it uses those two.
- **Complaints.** The total is exactly the sum of the room-by-room records, for each day and for the whole storm. Each complaint is recorded once, against its own room.
- **Hours and fuel.** Each tick below 18°, above 24° or with the window open is recorded once, against its own room. The pump's oil is charged for the speed that it's running at, and a faster pump costs more.
- **The relief valve.** The heat that the model says it threw away in a tick is recorded once, as oil. The days' losses add up to the storm's, to the milliliter. That the model gives the right loss is only tested. That no day loses more than its burner burned is checked in every tick, as the game runs.
- **Reports.** There's one for each 24 hours, which holds just what happened in them. No later tick rewrites it. The days add up to the whole storm, in oil and in each room's hours and complaints.
- **The logbook.** There's a column for each two hours, from their first tick on. A day's columns add up to its report, or to the day so far, in oil and in each room's hours and complaints, however often you've gone back. A cell's temperature is outside 18° to 24° just when that room had uncomfortable time in that column. No later tick rewrites a complete column. Opening the logbook, moving in it, being offered to go back and closing it change nothing in the storm.
- **Going back.** The building, its residents and its records are exactly as they were when that column began, apart from the controls. The columns and news from before then are kept as they are, and the rest go. The game is paused on the floor plan, with the same pace, selected place and last tries.
- **Declining to quit.** Opening the question and closing it leaves the whole game as it was, on the same page, and no tick changes anything in between. That other keys do nothing there is only tested.
- **Advice.** It picks the room with the most uncomfortable hours, or the lower number in a tie, and picks none if nobody was uncomfortable. It gives that room's cold hours or its hot hours, whichever are more. It never says to open that room's valve if it's wide open, or to turn it down if it's shut or the room was too cold. Nothing proves that the advice helps, and following it can make the next storm worse.
- **The clock.** A tick does nothing while the game is paused or a page is open. Otherwise the storm moves on until it's over. Each morning pauses the game and brings up the report on the day that has just ended. No tick moves a valve, the pump or the thermostat.
- **Colors.** The color for a temperature is blue below 18°, green from 18° to 22°, green or yellow from there to 24°, and orange or red above that.

The proofs cover what the game works out and records. What each key does and what reaches the screen, including the summary's verdict and advice, are only tested. The proofs also take three things on trust: the rounding of a temperature to tenths, the weather, and the amounts of oil for each fire, pump speed and loss of heat.

## What's only tested
- The three things that the proofs take on trust.
- Turning a valve down gives its own radiator less, and the pump moves less in all, though rounding can hide that from room 107 on. The pressures round the loop add up, near rooms get more than far ones when every valve is open, and a faster pump gives every open radiator more.
- The building's heat is accounted for, to within rounding. The fire heats only the water, a flow carries heat only to its own room, and a window or a door acts only where it is. The water stays between 0° and 95°.
- The relief valve's loss is just the heat that would take the water past 95°, without the chimney's, and is never more than the burner's oil.
- When a resident shuts the window, props or closes the door, and how a comfortable spell puts a complaint off.
- With the controls as they start, open windows make the far rooms colder. No fixed choice of pump speed and thermostat can do the valves' job, and an attentive caretaker can keep everyone comfortable.
- That a room from 18.0° to 19.9° is a different green from one at 21°. That it still is on a terminal with only 16 colors, where cold rooms are still blue and hot ones red.
- That a cell has the farthest temperature of all its column's ticks, and when there's an `o` or a `*`. Only the choice between two temperatures is proved.
- That after going back, the storm, its logbook and its news go on just as in a game that went straight through.
- Which finish of a day or of the storm is the last try.
- How fast the clock runs, and that it stops while the window is too small.
- That no key but Ctrl-C ends the game or discards any of it without a question first, unless the window is too small.
- Which verdict the summary gives, for its hours and its fuel. That each row in a report has the color of its room's trouble, so the worst room's agrees with the advice.
- That a room has `!!` just when it has complained in the last hour.
- The keys, the news and all that's on the screen. That includes that each room is drawn with its own color, valve, flow, window and door, that its flow bar stands out in every color, that each report prints its own day and the one before, and that its printed totals are the sums of its printed rows. It also includes the relief valve's line and when it's left out, each cell of the logbook and its color, which column the arrows select, and which controls `k` and `o` take.

## What's checked as it runs
Overflow, indexes, that each temperature and loss of heat is a finite number, that a tick's loss is between nothing and its burner's oil, and that the building isn't ticked past the storm's end. The proofs are about ticks that pass those checks.

## The code
src/dorm.stet runs the building a tick at a time, from the rules in pipes, boiler, heat, resident, weather and ledger. src/advice.stet judges each room's trouble and chooses the closing advice. src/logbook.stet keeps the columns, each with the building as it began, and src/tries.stet keeps the last tries. src/app.stet holds the state of the interface, and src/view.stet and the other views draw it. The valves' and the logbook's proofs are in src/proofs/, and some of the valves' numbers have to follow if the constants in src/pipes.stet change.
