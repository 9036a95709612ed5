// For a route that goes out and back along one path, so that she needn't walk back to time it.
import widgets/dialog
import ../dry_run
import ../rules/stops { Stop }
import ../words
import ./refusing { refuse }

// This draws nothing but at the bus home.
pub view SameWayBack(stop: Stop, ...button) {
  if stop.kind == :bus_home {
    <button on.click={go_same_way_back()} ...>"Same way back"</button>
  }
}

action go_same_way_back() {
  skip if running

  dry_run.catch_up()
  way = dry_run.trip.way_back() else {
    untimed = dry_run.trip.route.untimed_out().map(stop => stop.name)
    if untimed.is_empty() {
      refuse("Your walks out add up to over 24 hours, so the walk back hasn't been set.")
    } else {
      refuse("Time {words.list(untimed)} first, so that the walk back has no guess in it.")
    }

    return
  }

  if way.replaces is some(earlier) {
    is_sure = await dialog.confirm(
      "Go back the same way?",
      detail: "Your walks out add up to {words.stopwatch(way.seconds)}. That would replace your {words.stopwatch(earlier)} for the walk back.",
      accept: "Use {words.stopwatch(way.seconds)}",
      decline: "Keep my time",
    )
    if not is_sure { return }
  }

  if not dry_run.go_same_way_back(way) {
    refuse("The trip was changed in another tab, so the walk back hasn't been set.")
  }
}
