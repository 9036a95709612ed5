// What's said of a leg that took on the walks of dropped stops.
import ../dry_run
import ../rules/legs { seconds_of }
import ../rules/stops { Stop, StopId }
import ../rules/timetable { Row, Timetable }
import ../rules/trip { Trip }
import ../words

fn walks_to(stops: [Stop]) -> Text {
  "the {if stops.size == 1 { "walk" } else { "walks" }} to {words.list(stops.map(stop => stop.name))}"
}

pub fn inclusion(row: Row) -> Text? {
  if row.taken_on.is_empty() { none } else { "Includes {walks_to(row.taken_on)}" }
}

fn her_seconds(day: Timetable) -> Int { day.rows.sum(row => Int(row.her_seconds)) }

// This is none unless deleting the stop would remove walking that the timetable counts.
pub fn deletion_warning(trip: Trip, id: StopId, now: Moment) -> Text? {
  var tried = copy trip
  tried.delete_stop(id)
  (before, after) = (trip.timetable(now), tried.timetable(now))
  left = after.rows.flat_map(row => row.taken_on.map(stop => stop.id))
  lost = before.rows.flat_map(row => row.taken_on.filter(it => not left.has(it.id)))
  if lost.is_empty() and her_seconds(after) >= her_seconds(before) { return none }

  // The walks that it was passing on may go with it.
  passed_on = lost.filter(it => it.id != id)
  others: Text = if passed_on.is_empty() { "" } else { ", and nor will {walks_to(passed_on)}" }
  saved = before.finish - after.finish
  shortens: Text = if saved > 0 { ". That shortens the day by {words.minutes(saved)}" } else { "" }
  "Its walk will no longer count{others}{shortens}, though the class may still have to go that way."
}

// This draws nothing unless the walk to this stop took some on.
pub view TakenOn(stop: Stop) {
  row = dry_run.day.row_for(stop.id) else return
  included = inclusion(row) else return

  <p class="taken-on">
    "{included}, which you dropped. That's your "
    <b>{words.stopwatch(seconds_of(row.taken_on))}</b>
    if row.counts_the_guess() { ", plus a guess of " } else { ", plus " }
    <b>{words.stopwatch(row.own_seconds)}</b>
    " for this leg, or {words.stopwatch(row.her_seconds)} in all."
  </p>
}
