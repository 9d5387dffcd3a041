// Helpers that open the logbook and read it.
import extra/tui { Frame, Run }
import ../dorm { Controls }
import ./game { Game, down, left, summary_after, up }

// A game whose logbook is open on Monday at 13:00. 101's valve was set to 2 at 09:30.
pub fn after_turning_101_down() -> Game {
  var game = Game.new()
  game.run_to(25)
  game.press("2")
  game.run_to(60)
  game.press("l")
  game
}

// A game whose logbook is open at Wednesday 21:00, from the summary of a storm that was left alone.
pub fn at_wednesday_evening() -> Game {
  var game = summary_after(Controls {})
  game.press("l" + up.repeat(2) + left.repeat(4))
  game
}

// The logbook's grid as a player reads it: the headings, and then each room's cells.
pub fn grid_of(frame: Frame) -> List<List<Run>> {
  text = frame.text()
  top = text.lines().find_where(line => line.contains(" Logbook: ")) else panic("no logbook")
  frame.runs()[top + 1..top + 14].map(runs => {
    glyphs = runs.flat_map(run => run.text.char_list().map(glyph => Run { ..run, text: "{glyph}" }))
    cells = glyphs[6..78].chunks(6).map(cell => Run {
      text: cell.map(glyph => glyph.text).join("").trim(),
      style: cell[0].style,
    })

    cells.filter(cell => not cell.text.is_empty())
  })
}

pub fn headings_of(frame: Frame) -> Text {
  grid_of(frame)[0].map(heading => heading.text).join(" ")
}

// Leafs through a finished storm's logbook, and returns each heading with a star, and its day.
pub fn starred_columns(edit game: Game) -> List<(Int, Text)> {
  var starred = List<(Int, Text)>()
  game.press(up.repeat(5))
  for day in 1..=5 {
    for heading in grid_of(game.frame())[0] {
      if heading.text.ends_with("*") { starred.push((day, heading.text)) }
    }

    game.press(down)
  }

  starred
}
