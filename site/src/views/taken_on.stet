// What's said of a leg that took on the walks of dropped stops.
import ../dry_run
import ../rules/legs { seconds_of }
import ../rules/stops { Stop }
import ../rules/timetable { Row }
import ../words

fn walks_to(stops: [Stop]) -> Text {
  "the {if stops.size == 1 { "walk" } else { "walks" }} to {words.list(stops.map(stop => stop.name))}"
}

pub fn inclusion(row: Row) -> Text? {
  if row.taken_on.is_empty() { none } else { "Includes {walks_to(row.taken_on)}" }
}

// This draws nothing unless the walk to this stop took some on.
pub view TakenOn(stop: Stop) {
  row = dry_run.day.row_for(stop.id) else return
  included = inclusion(row) else return

  // A stopwatch that has run over takes the place of the guess.
  own = row.stop.her_seconds()
  is_guess = stop.timing is none and own == stop.guess

  <p class="taken-on">
    "{included}, which you dropped. That's your "
    <b>{words.stopwatch(seconds_of(row.taken_on))}</b>
    if is_guess { ", plus a guess of " } else { ", plus " }
    <b>{words.stopwatch(own)}</b>
    " for this leg, or {words.stopwatch(row.her_seconds)} in all."
  </p>
}
