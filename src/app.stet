// The state of the interface, and what the caretaker can do to it. It knows nothing of the screen.
//
// In the claims, 20 is the ticks in a column of the logbook, and 240 is the ticks in a day. They're
// bare so that a slip in the constants of clock.stet or logbook.stet can't hide there.
import ./clock
import ./dorm { Controls, Dorm }
import ./logbook { Logbook, columns_per_day }
import ./news
import ./pipes { PumpSpeed, Valve }
import ./plan { Place, Room }
import ./tries { Tries }

// The selection moves across three rows: the north rooms, the hall and the south rooms. It moves
// along them by pairs of rooms that face each other, counting from the boiler.
type Row = Int where 0 <= it <= 2
type RoomPair = Int where 0 <= it < plan.room_count / 2

pub table Pace | tick_length: Duration | next: Pace {
  normal       | 300ms                 | :fast
  fast         | 60ms                  | :normal
}

// What's in front of the floor plan. Time stands still while anything is.
pub type Page =
  | briefing
  | report(day: Size)
  | summary
  | restart
  | empty_logbook
  | logbook(selected: Size, opened_from: Page?)
  | going_back(selected: Size, opened_from: Page?)
  | quitting(opened_from: Page?)

pub type App {
  pub readonly dorm: Dorm,
  row: Row = 0,
  pair: RoomPair = 0,
  pub readonly pace: Pace = :normal,
  pub readonly page: Page? = :briefing,
  pub readonly is_paused: Bool = true,
  // Everything that has happened in this storm, oldest first.
  pub readonly news: List<news.Item> = [],
  pub readonly logbook: Logbook = Logbook.new(),
  pub readonly tries: Tries = Tries.new(),
}
  // A day's columns add up to its report, however often the caretaker has gone back.
  claim logbook.are_log_of(@logbook.columns, @dorm)

pub fn App.new() -> App { App { dorm: Dorm.new() } }

// Begins the storm again, with these controls.
pub fn App.restart(edit self, controls: Controls) {
  self = App { dorm: Dorm.new(controls), page: none, pace: @pace, tries: @tries }
}

// Takes up the storm again from the start of this column of the logbook, with these controls.
pub fn App.go_back(edit self, column: Size, controls: Controls) {
  // The building is as that column began, and nothing from before then is lost or changed.
  claim @dorm.now == 20 * column and @dorm.controls == controls
  claim @dorm.is_same_but_for_controls((old @logbook).columns[column].start.value)
  claim identical(@logbook.columns[..], (old @logbook).columns[..column])
  claim @news == (old @news).filter(item => item.at < 20 * column)

  claim @page is none and @is_paused
  claim @pace == old @pace and @selected() == (old self).selected() and @tries == old @tries

  @dorm = @logbook.go_back(column)
  @dorm.controls = controls
  now = @dorm.now
  @news.retain(item => item.at < now)
  @page = none
  @is_paused = true
}

pub fn App.selected(self) -> Place {
  if @row == 1 { :hall } else { :room(2 * @pair + @row / 2) }
}

pub fn App.move_selection(edit self, east: Int, south: Int) {
  if Row.of(@row + south) is some(row) { @row = row }
  if @selected() is not :hall and RoomPair.of(@pair + east) is some(pair) { @pair = pair }
}

pub fn App.set_valve(edit self, valve: Valve) {
  if @selected() is :room(room) { @dorm.controls.valves[room] = valve }
}

pub fn App.turn_valve(edit self, notches: Int) {
  :room(room) = @selected() else return
  if Valve.of(@dorm.controls.valves[room] + notches) is some(valve) { @set_valve(valve) }
}

pub fn App.change_pump(edit self, steps: Int) {
  if PumpSpeed.of(@dorm.controls.pump + steps) is some(speed) { @dorm.controls.pump = speed }
}

pub fn App.move_thermostat(edit self) { @dorm.controls.thermostat = @selected() }

pub fn App.toggle_pause(edit self) { @is_paused = not @is_paused }

pub fn App.change_pace(edit self) { @pace = @pace.next }

pub fn App.is_running(self) -> Bool { @page is none and not @is_paused and not @dorm.is_over() }

pub fn App.tick(edit self) {
  // The whole game waits behind any page, and while it's paused.
  claim if old @page is not none or old @is_paused { identical(self, old self) }

  // Otherwise it moves on by one tick, until it's over.
  claim if old @page is none and not old @is_paused and old @dorm.now < clock.storm_ticks {
    @dorm.now == old @dorm.now + 1
  }

  // Each morning brings the report on the day that has just ended.
  claim if @dorm.now > old @dorm.now and @dorm.now % 240 == 0 {
    @is_paused and @page is some(:report(day)) and day + 1 == @dorm.now / 240
  }

  // The controls stay as the caretaker left them, even in the morning.
  claim @dorm.controls == old @dorm.controls

  // A column that's complete is never rewritten, and each one keeps the building as it began.
  spec newest = (old @dorm).now / 20
  claim identical(@logbook.columns[..newest], (old @logbook).columns[..newest])
  claim if newest < @logbook.columns.size {
    identical(
      @logbook.columns[newest].start.value,
      if old @dorm.now % 20 == 0 { old @dorm } else { (old @logbook).columns[newest].start.value },
    )
  }

  if not @is_running() { return }
  before = @dorm
  @dorm.tick()
  @logbook.note_tick(before, @dorm)
  for room, resident in @dorm.residents {
    for deed in news.deeds(before.residents[room], resident) {
      @news.push(news.Item { at: before.now, room, reading: before.reading(:room(room)), deed })
    }
  }

  // The game stays paused after the report, so that there's time to act on it.
  if @dorm.reports.size > before.reports.size {
    @tries.note_morning(@dorm)
    @is_paused = true
    @show_latest_report()
  }
}

pub fn App.show_briefing(edit self) { @page = :briefing }

pub fn App.offer_restart(edit self) { @page = :restart }

pub fn App.show_latest_report(edit self) {
  if Size.of(@dorm.reports.size - 1) is some(day) { @page = :report(day) }
}

// Goes to an earlier or a later report. Once the storm is over, the summary follows the last one.
pub fn App.turn_page(edit self, by: Int) {
  position = match @page {
    some(:report(day)) => day + by
    some(:summary) => @dorm.reports.size + by
    else => return
  }

  if 0 <= position < @dorm.reports.size {
    @page = :report(position)
  } else if position == @dorm.reports.size and @dorm.is_over() {
    @page = :summary
  }
}

// Looking something up changes nothing but the page that's open: not the storm, its records, the
// controls, the clock or the selected place.
spec fn App.is_same_but_for_page(self, other: App) -> Bool {
  identical(self, App { ..other, page: @page })
}

pub fn App.show_logbook(edit self) {
  claim @is_same_but_for_page(old self)

  @page = if @page is some(:report(day)) {
    :logbook((day + 1) * columns_per_day - 1, @page)
  } else if Size.of(@logbook.columns.size - 1) is some(newest) {
    :logbook(newest, @page)
  } else {
    :empty_logbook
  }
}

// Selects an earlier or a later column, and stops at the first and the newest.
pub fn App.move_in_logbook(edit self, by: Int) {
  claim @is_same_but_for_page(old self)

  some(:logbook(selected, opened_from)) = @page else return
  @page = :logbook((selected + by).clamp(0, @logbook.columns.size - 1), opened_from)
}

pub fn App.offer_going_back(edit self) {
  claim @is_same_but_for_page(old self)

  some(:logbook(selected, opened_from)) = @page else return
  @page = :going_back(selected, opened_from)
}

pub fn App.offer_quitting(edit self) {
  claim identical(self, App { ..old self, page: :quitting(old @page) })

  @page = :quitting(@page)
}

pub fn App.close_page(edit self) {
  claim @is_same_but_for_page(old self)

  // Declining to quit leads back to just where the caretaker was.
  claim if old @page is some(:quitting(opened_from)) { @page == opened_from }

  @page = match @page {
    some(:report(day)) if day == clock.storm_days - 1 => :summary
    some(:logbook(_, opened_from)) | some(:quitting(opened_from)) => opened_from
    some(:going_back(selected, opened_from)) => :logbook(selected, opened_from)
    else => none
  }
}

// A complaint is over in a tick, so the screen goes on showing it for an hour.
fn App.is_fresh_complaint(self, item: news.Item) -> Bool {
  item.deed is :complains and @dorm.now - item.at <= clock.ticks_per_hour
}

pub fn App.has_just_complained(self, room: Room) -> Bool {
  @news.any(item => item.room == room and @is_fresh_complaint(item))
}

// The latest news of the last six hours, except that a door or a window doesn't push a fresh
// complaint aside.
pub fn App.headline(self) -> news.Item? {
  latest = try (@news.last_where(item => @is_fresh_complaint(item)) else @news.last())
  if @dorm.now - latest.at <= 6 * clock.ticks_per_hour { latest } else { none }
}
