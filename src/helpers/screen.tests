// Helpers that read any page's screen.
import extra/tui { Frame }

// Each line's own text, without a dialog's frame or the space around it.
pub fn bare_lines(screen: Str) -> List<Text> {
  screen.lines().map(line => copy line.replace("│", "").trim())
}

// Whether the screen has this line, with nothing else on it.
pub fn has_line(screen: Str, text: Str) -> Bool { bare_lines(screen).any(line => line == text) }

// The color of the writing that holds this text.
pub fn color_of(frame: Frame, text: Str) -> tui.Color {
  runs = frame.runs().flat_map(row => row)
  run = runs.first_where(each => each.text.contains(text)) else panic("it doesn't show {text}")
  run.style.color
}
