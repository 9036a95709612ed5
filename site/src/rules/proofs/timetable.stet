// Lemmas about any timetable, whatever trip it came from.
part of timetable

// This is why the latest times can be worked back from the bus, a stop at a time.
proof fn the_first_stop_decides(rows: [Row], set_off: Int, bus: Int) {
  require rows.size > 0 and has_exact_latest(rows[0], rows[1..], bus)
  require set_off >= Int.min_value() and bus <= Int.max_value()

  spec row = rows[0]
  spec works = is_by(set_off + row.cost.walk, row.stop.booking.starts_at)
    and row.latest is some(latest)
    and row.leave_after(set_off) <= latest
  claim gets_through(rows, set_off, bus) == works
}

spec fn differ_by_longer_walks(short: Timetable, long: Timetable) -> Bool {
  short.start == long.start
    and short.rows.size == long.rows.size
    and every i in 0..short.rows.size {
      (a, b) = (short.rows[i], long.rows[i])
      a.cost.walk <= b.cost.walk
        and a.stop.booking == b.stop.booking
        and a.cost == Cost { ..b.cost, walk: a.cost.walk, wait: a.cost.wait }
    }
}

pub proof fn longer_walks_never_help(short: Timetable, long: Timetable) {
  require differ_by_longer_walks(short, long)
  claim short.finish <= long.finish
  claim if long.keeps_bookings() { short.keeps_bookings() }

  // A wait can take up a longer walk, but never more than all of it.
  prove every i in 0..short.rows.size {
    short.rows[i].arrive() <= long.rows[i].arrive()
      and short.rows[i].leave() <= long.rows[i].leave()
  }
}
