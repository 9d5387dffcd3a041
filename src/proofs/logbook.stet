// Why a day's columns still add up to it after a tick.
part of logbook

// Whether `next` is `records` with the tick from `before` to `after` added.
spec fn has_tick_added(records: Ledger, next: Ledger, before: Dorm, after: Dorm) -> Bool {
  next.burner_oil - records.burner_oil
      == after.whole_storm.burner_oil - before.whole_storm.burner_oil
    and next.pump_oil - records.pump_oil == after.whole_storm.pump_oil - before.whole_storm.pump_oil
    and every room in 0..room_count {
      reading = degrees.reading(before.temperatures.rooms[room])
      (was, now) = (records.rooms[room], next.rooms[room])
      now.cold_ticks - was.cold_ticks == dorm.one_if(reading < 180)
        and now.hot_ticks - was.hot_ticks == dorm.one_if(reading > 240)
        and now.complaints - was.complaints == dorm.one_if(after.residents[room].is_complaining)
    }
}

// What the logbook needs to know of one tick: it goes in today's records, which each morning become
// a report.
pub spec fn is_tick(before: Dorm, after: Dorm) -> Bool {
  after.now == before.now + 1
    and if after.now % 240 == 0 {
      after.reports[..before.reports.size] == before.reports
        and after.today == Ledger.new()
        and has_tick_added(before.today, after.reports[before.reports.size], before, after)
    } else {
      after.reports == before.reports and has_tick_added(before.today, after.today, before, after)
    }
}

// The newest column is the one that the tick went into. Any that it replaces had the ticks before.
proof fn tick_keeps_the_log(was: [Column], now: [Column], before: Dorm, after: Dorm) {
  spec newest = before.now / 20

  require are_log_of(was, before), is_tick(before, after)
  require now.size == newest + 1, identical(now[..newest], was[..newest])
  require has_tick_added(
    if newest < was.size { was[newest].records } else { Ledger.new() },
    now[newest].records,
    before,
    after,
  )

  claim are_log_of(now, after)

  day = before.reports.size
  earlier = was[12 * day..newest]
  records = if after.now % 240 == 0 { after.reports[day] } else { after.today }
  prove identical(now[12 * day..], earlier + [now[newest]])
  prove add_up_to(earlier + [now[newest]], records) by {
    if newest < was.size {
      prove identical(was[12 * day..], earlier + [was[newest]])
    } else {
      prove identical(was[12 * day..], earlier)
    }
  }

  prove every past in 0..day {
    add_up_to(now[12 * past..12 * past + 12], after.reports[past])
  } by {
    prove identical(now[12 * past..12 * past + 12], was[12 * past..12 * past + 12])
  }
}
