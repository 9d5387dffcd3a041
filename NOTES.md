# Notes

## Open questions about the spec
- "The boiler reacts only to its thermostat" is taken strictly, so it has no cut-out for hot water. If the water nears boiling, a relief valve throws the extra heat away, and the oil is still burned.
- The spec lists valves, pump speed and the thermostat's location as the controls, so the thermostat's setting is fixed.
- "Uncomfortable hours" are counted for each room and added up, so one hour with three cold rooms is three hours.

## Rules that must always hold
1. A resident reacts only to the temperature of their own room. Nobody complains in a comfortable room, or leaves a window open in a cold one.
2. The boiler reacts only to the temperature where its thermostat hangs.
3. Closing one valve sends water to the other radiators, and never takes any from them. A shut radiator gets none.
4. The complaint total is exactly the sum of the room-by-room records, for each day and for the whole storm.
5. Heat doesn't come from nowhere: what the building gains is what the boiler and the residents put in, less what goes outdoors.
6. Left alone, the near rooms overheat, and their open windows make the far rooms colder still. A caretaker who balances the loop can keep everyone comfortable, on less fuel.
