// What the two clocks say. Both begin at the drop-off time. Hers counts only her walking, and the
// children's counts all that they'd have done to get as far.
import ./timetable { Timetable }
import ./trip { Trip }

pub type Phase = waiting | walking | arrived

// `hers` and `theirs` are in seconds after midnight.
pub data Readings { hers: Int, theirs: Int, phase: Phase }

// The clocks follow the stopwatch if there is one, and otherwise the stop that she has open.
pub fn readings(trip: Trip, now: Moment) -> Readings {
  spec day = trip.timetable(now)
  spec followed = trip.stopwatch?.to else trip.open_stop().id

  claim (result.phase == :walking) == (trip.stopwatch is not none)

  // The children's clock agrees with the timetable.
  claim every planned in day.rows {
    planned.stop.id != followed or match result.phase {
      :waiting => result.theirs == planned.set_off * 60
      :walking => planned.set_off * 60 <= result.theirs <= planned.arrive() * 60
      :arrived => result.theirs == planned.leave() * 60
    }
  }

  // It never says that they'd have got as far sooner than she did.
  claim trip.start * 60 <= result.hers <= result.theirs

  rows = trip.timetable(now).rows
  id = trip.stopwatch?.to else trip.open_stop().id
  position = rows.find_where(row => row.stop.id == id) else panic("the stop has no row")
  row = rows[position]
  proof they_set_off_after_her(day, position)

  (phase, her_part, their_part) = if trip.stopwatch is some(watch) {
    so_far = trip.so_far(watch, now)
    (Phase.walking, so_far, trip.pace.walk_seconds(so_far))
  } else if row.stop.timing is not none {
    (Phase.arrived, row.her_seconds, row.cost.total() * 60)
  } else {
    (Phase.waiting, 0, 0)
  }

  Readings {
    hers: trip.start * 60 + rows[..position].sum(it => Int(it.her_seconds)) + her_part,
    theirs: row.set_off * 60 + their_part,
    phase,
  }
}

proof fn they_set_off_after_her(day: Timetable, position: Int) {
  require 0 <= position < day.rows.size
  require every row in day.rows { row.cost.walk * 60 >= row.her_seconds }

  spec walked = day.rows[..position].sum(it => Int(it.her_seconds))
  claim day.start * 60 + walked <= day.rows[position].set_off * 60

  if position > 0 { they_set_off_after_her(day, position - 1) }
}
