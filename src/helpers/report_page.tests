// Helpers that read a morning report or the summary.
import ../ledger { Ledger, liters_text }
import ./screen { bare_lines, has_line }

// The numbers in the table's row that has this title, in tenths for the hours.
pub fn row_numbers(screen: Str, title: Str) -> List<Int> {
  line =
    screen.lines().first_where(each => each.contains("│ {title} ")) else panic("no row {title}")
  line.replace(".", "")
    .words()
    .filter_map(word => word.to_int())
    .last_items(4)
    .map(number => number)
}

// A day's figures as a report gives them, worked out from its rooms.
pub fn figures_of(day: Ledger) -> Text {
  ticks = day.rooms.sum(record => record.cold_ticks + record.hot_ticks)
  complaints = day.rooms.sum(record => record.complaints)
  "{liters_text(day.burner_oil + day.pump_oil)}, {ticks / 10}.{ticks % 10} hours, {complaints} "
    + if complaints == 1 { "complaint." } else { "complaints." }
}

pub fn relief_sentence(liters: Str) -> Text {
  "The relief valve threw away {liters} L of oil. Try more flow or less fire."
}

// What the summary says between its figures and its keys.
pub fn closing_lines(screen: Str) -> List<Text> {
  lines = bare_lines(screen)
  figures = lines.find_where(line => line.starts_with("Left alone: ")) else panic("no summary")
  keys = lines.find_where(line => line.starts_with("enter go on")) else panic("no keys")
  lines[figures + 1..keys].filter(line => not line.is_empty())
}

pub fn expect_whole_report(screen: Str, title: Str) {
  expect screen.contains("╭ {title} ") and screen.contains("╯") and not screen.contains("…")
  expect has_line(screen, "enter go on   ← → other reports   l logbook   n start again   q quit")
}
