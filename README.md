# Dormitory in a Blizzard

A terminal game for a new caretaker. One boiler feeds a long loop of twelve radiators, and five days of storm are coming. The rooms near the boiler take most of the hot water, overheat and open their windows, which makes the far rooms colder still. Keep every room between 18° and 24°C, on as little oil as you can.

    stet build
    tmp/main

It needs a terminal of at least 80 by 24, and looks best with 256 colors. A storm takes six minutes, or just over one when it's fast.

| Key | What it does |
|-|-|
| Arrows | Select a room or the hall |
| `+` `-`, or `0` to `9` | Turn the selected room's valve |
| `[` `]` | Slow the pump, or speed it up |
| `t` | Hang the thermostat in the selected place |
| Space, `f` | Run or pause the clock, and make it fast or normal |
| `r` | Read the morning reports again |
| `n` | Start the storm again |
| `?`, `q` | Show the briefing, and quit |

Blue rooms are too cold, and orange and red ones too hot. Each room also shows its valve, and its flow in liters an hour. Each morning brings a report of fuel burned, uncomfortable hours and complaints. Left alone, the building burns 300 liters and has 422.5 uncomfortable hours. It can be done with none.

## What's proved
- In each tick, what a resident does follows from their own habits, how they were before and the temperature of their own room. Nobody complains in a comfortable room, opens a window in one that isn't too hot, or keeps it open in a cold one. Anyone who stays uncomfortable complains in the end.
- The burner's fire and the oil that it burns follow from the temperature at the thermostat alone. It's flat out at 20° or less, and off at 22° or more.
- Turning one valve down never lessens the flow through another radiator, and a shut radiator gets none.
- The complaint total is exactly the sum of the room-by-room records, for each day and for the whole storm. Each complaint is recorded once, against its own room, and a room's days add up to its count for the storm.

## What's only tested
- Shutting a valve on an open loop gives every other room strictly more water, and the pressures round the loop add up.
- The building's heat is accounted for, to within rounding.
- Open windows make the far rooms colder, neither the pump nor the thermostat can do the valves' job, and an attentive caretaker can keep everyone comfortable.
- The counts of uncomfortable hours, the keys and all that's on the screen, including that each report's printed totals are the sums of its printed rows.

Overflow, indexes and that each temperature is a finite number are checked as it runs.

## The code
src/dorm.stet runs the building a tick at a time, from the rules in pipes, boiler, heat, resident, weather and ledger. src/app.stet holds the state of the interface, and src/view.stet and the other views draw it.
