// What the two clocks say. Both begin at the drop-off time. Hers counts only her walking, and the
// children's counts all that they'd have done to get as far.
import ./trip { Trip }

pub type Phase = waiting | walking | arrived

// `hers` and `theirs` are in seconds after midnight.
pub data Readings { hers: Int, theirs: Int, phase: Phase }

// The clocks follow the stopwatch if there is one, and otherwise the stop that she has open.
pub fn readings(trip: Trip, now: Moment) -> Readings {
  rows = trip.timetable(now).rows
  id = trip.stopwatch?.to else trip.open_stop().id
  position = rows.find_where(row => row.stop.id == id) else 0
  row = rows[position]

  (phase, her_part, their_part) = if trip.stopwatch is some(watch) {
    (Phase.walking, watch.seconds(now), trip.pace.walk_seconds(watch.seconds(now)))
  } else if row.stop.timing is some(timing) {
    (Phase.arrived, timing.seconds, row.cost.total() * 60)
  } else {
    (Phase.waiting, 0, 0)
  }

  Readings {
    hers: trip.start * 60 + rows[..position].sum(it => Int(it.stop.her_seconds())) + her_part,
    theirs: row.set_off * 60 + their_part,
    phase,
  }
}
