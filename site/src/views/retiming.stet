// Mends a slip on "Retime".
import icons { Icon }
import ../dry_run
import ../rules/stops { Stop }
import ../rules/trip { Retiming }
import ../words
import ./refusing { refuse }

// This draws nothing unless she has just retimed this stop.
pub view BackToEarlierTime(stop: Stop) {
  if dry_run.last_retiming is some(retiming) and retiming.id == stop.id {
    <button on.click={take_back(retiming)}>
      <Icon name={icons.undo_2}/>"Back to {words.stopwatch(retiming.earlier.seconds)}"
    </button>
  }
}

fn take_back(retiming: Retiming) {
  if dry_run.take_back(retiming) { return }
  refuse("The trip was changed in another tab, so your earlier time hasn't been put back.")
}
