// Why a day's columns still add up to it after a tick.
part of logbook

// The newest column is the one that the tick went into. Any that it replaces had the ticks before.
proof fn tick_keeps_the_log(was: [Column], now: [Column], before: Dorm, after: Dorm) {
  spec newest = before.now / 20

  require are_log_of(was, before), is_tick(before, after)
  require now.size == newest + 1, identical(now[..newest], was[..newest])
  require has_tick_added(
    if newest < was.size { was[newest].records } else { Ledger.new() },
    now[newest].records,
    before,
    after,
  )

  claim are_log_of(now, after)

  day = before.reports.size
  earlier = was[12 * day..newest]
  records = if after.now % 240 == 0 { after.reports[day] } else { after.today }
  prove identical(now[12 * day..], earlier + [now[newest]])
  prove add_up_to(earlier + [now[newest]], records) by {
    if newest < was.size {
      prove identical(was[12 * day..], earlier + [was[newest]])
    } else {
      prove identical(was[12 * day..], earlier)
    }
  }

  prove every past in 0..day {
    add_up_to(now[12 * past..12 * past + 12], after.reports[past])
  } by {
    prove identical(now[12 * past..12 * past + 12], was[12 * past..12 * past + 12])
  }
}
