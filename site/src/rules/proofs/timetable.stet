// Why the latest times can be worked back from the bus, a stop at a time.
part of timetable

proof fn the_first_stop_decides(rows: [Row], set_off: Int, bus: Int) {
  require rows.size > 0 and has_exact_latest(rows[0], rows[1..], bus)
  require set_off >= Int.min_value() and bus <= Int.max_value()

  spec row = rows[0]
  spec works = is_by(set_off + row.cost.walk, row.stop.booking.starts_at)
    and row.latest is some(latest)
    and row.leave_after(set_off) <= latest
  claim gets_through(rows, set_off, bus) == works
}
