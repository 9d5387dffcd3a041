import ./plan { room_count }
import ./resident { Resident }

// So few that ties are common, both within a room and between rooms.
type FewTicks = Int where 0 <= it <= 3
data Hardship { cold: FewTicks, hot: FewTicks }

// The color of each room's row, in the table that the reports and the summary share.
fn row_colors(records: Ledger) -> List<tui.Color> {
  var session = ui.Session.new((80, 24))
  frame = session.render((edit provider) => with ui.View = edit provider { room_table(records) })
  frame.runs()[1..1 + room_count].map(runs => runs[0].style.color)
}

test "each row has the color of its room's trouble, and the worst has the one that the advice names" (
  hardships: [Hardship; room_count],
) {
  var records = Ledger.new()
  for room, hardship in hardships {
    for _ in 0..hardship.cold { records.note_room(room, :too_cold, Resident {}) }
    for _ in 0..hardship.hot { records.note_room(room, :too_hot, Resident {}) }
  }

  colors = row_colors(records)
  if advice.after_storm(records, Controls {}.valves) is some(worst) {
    expect colors[worst.room] == if worst.sentence().contains("too cold") { :cyan } else { :yellow }
  }

  for room, hardship in hardships {
    expect (colors[room] == :usual) == (hardship.cold + hardship.hot == 0)
    expect (colors[room] == :cyan) == (hardship.cold > 0 and hardship.cold >= hardship.hot)
    expect (colors[room] == :yellow) == (hardship.hot > hardship.cold)
  }
}
