// What the timetable loses if a dropped stop is deleted.
import ./stops { Stop, StopId }
import ./timetable { Timetable }
import ./trip { Trip }

// `other_walks` has the stops whose walks it was passing on, and that would go with it.
// `minutes_saved` can be 0 or less, as when waiting or rounding takes up the difference.
pub data Loss { other_walks: List<Stop>, minutes_saved: Int }

// This is none unless deleting the stop would remove walking that the timetable counts.
pub fn loss_from_deleting(trip: Trip, id: StopId, now: Moment) -> Loss? {
  var tried = copy trip
  tried.delete_stop(id)
  (before, after) = (trip.timetable(now), tried.timetable(now))
  left = after.rows.flat_map(row => row.taken_on.map(stop => stop.id))
  lost = before.rows.flat_map(row => row.taken_on.filter(it => not left.has(it.id)))
  if lost.is_empty() and her_seconds(after) >= her_seconds(before) { return none }

  Loss { other_walks: lost.filter(it => it.id != id), minutes_saved: before.finish - after.finish }
}

fn her_seconds(day: Timetable) -> Int { day.rows.sum(row => Int(row.her_seconds)) }
