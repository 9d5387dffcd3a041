// The page that the game opens with, which says how to play.
import extra/term_ui as ui
import ./app { App }
import ./dialog

pub fn show(edit app: App) {
  dialog.show("A note from the last caretaker", () => {
    ui.text(briefing)
    dialog.keys_line("\nenter go to the floor plan   q quit")
    dialog.handle_close_and_quit(edit app)
  })
}

const briefing = """
  Five days of storm are coming. Keep every room between 18° and 24°, on as
  little oil as you can. There's a report at seven each morning.
  The rooms near the boiler take most of the hot water. They overheat and
  open their windows, and then the far rooms get colder still.

  VALVES     Select a room with the arrows, and press + - or a digit. Turning
             one down gives the others some of its water, and the pump moves
             less in all. The bar in each room is its flow, in liters an hour.
  PUMP       [ and ] change its speed. A fast pump reaches the far rooms,
             but its generator drinks oil.
  THERMOSTAT t hangs it in the selected room, or the hall. The boiler aims
             for 21° there, and knows nothing about anywhere else.
  LOGBOOK    l shows how every room fared, two hours at a time. From
             there, b goes back to an earlier time, so you can try again.

  A gap in the hall's wall is a propped door,
  and !! is a complaint in the last hour.
  Space starts and stops the clock. You can change things while it's stopped.
  """
