// The sum on the card of a leg that took on the walks of dropped stops.
import ../dry_run
import ../rules/legs { seconds_of }
import ../rules/stops { Stop }
import ../wording/about_stop { inclusion }
import ../words

// This draws nothing unless the walk to this stop took some on.
pub view TakenOn(stop: Stop) {
  row = dry_run.day.row_for(stop.id) else return
  included = inclusion(row) else return

  <p class="taken-on">
    "{included}, which you dropped. That's your "
    <b>{words.stopwatch(seconds_of(row.taken_on))}</b>
    if row.counts_the_guess() { ", plus a guess of " } else { ", plus " }
    <b>{words.stopwatch(row.own_seconds)}</b>
    " for this leg, or {words.stopwatch(row.her_seconds)} in all."
  </p>
}
