// What the residents have been doing, for the line of news under the plan.
import ./clock { Tick }
import ./degrees { Reading, degrees_text }
import ./plan { Room }
import ./resident { Resident }

pub type Deed = opens_window | props_door | complains

pub data Item { at: Tick, room: Room, reading: Reading, deed: Deed }

// What's worth telling about one tick of a resident's life. Shutting things again isn't.
pub fn deeds(before: Resident, after: Resident) -> List<Deed> {
  var done = List<Deed>()
  if after.has_door_propped and not before.has_door_propped { done.push(:props_door) }
  if after.has_window_open and not before.has_window_open { done.push(:opens_window) }
  if after.is_complaining { done.push(:complains) }
  done
}

const cold_remarks = [
  "I can see my breath.",
  "I'm in bed with my boots on.",
  "Is the boiler even lit?",
  "I'm writing my essay in mittens.",
]

const hot_remarks = [
  "It's a sauna in here.",
  "My chocolate has melted.",
  "I can't think in this heat.",
  "Who needs a fan in January? Me.",
]

pub fn Item.sentence(self) -> Text {
  who = "{resident.habits(@room).name} in {plan.number(@room)}, at {degrees_text(@reading)},"
  is_cold = resident.comfort(@reading) is :too_cold
  remarks = if is_cold { cold_remarks } else { hot_remarks }
  what = match @deed {
    :opens_window => "throws the window open."
    :props_door if is_cold => "props the door, hoping for the hall's heat."
    :props_door => "props the door for some air."
    :complains => "complains: \"{remarks[(@at + @room) % remarks.size]}\""
  }

  "{clock.time_of_day(@at)} {who} {what}"
}

expect deeds(Resident {}, Resident { has_window_open: true, is_complaining: true })
  == [:opens_window, :complains]

expect deeds(Resident { has_door_propped: true }, Resident { has_door_propped: true }).is_empty()

expect Item { at: 5, room: 11, reading: 152, deed: :complains }.sentence()
  == "07:30 Lena in 112, at 15.2°, complains: \"I can see my breath.\""

expect Item { at: 0, room: 0, reading: 236, deed: :props_door }.sentence()
  == "07:00 Ada in 101, at 23.6°, props the door for some air."

expect Item { at: 5, room: 3, reading: 252, deed: :complains }.sentence()
  == "07:30 Dara in 104, at 25.2°, complains: \"It's a sauna in here.\""

expect Item { at: 0, room: 1, reading: 255, deed: :opens_window }.sentence()
  == "07:00 Bruno in 102, at 25.5°, throws the window open."

expect Item { at: 0, room: 10, reading: 159, deed: :props_door }.sentence()
  == "07:00 Kiran in 111, at 15.9°, props the door, hoping for the hall's heat."
