// The ways to begin, and to begin again.
import widgets/dialog
import ../dry_run
import ../rules/sample
import ../rules/trip { Trip }
import ../screens
import ../wording/about_day { example_notice }

// This draws nothing once she's at work on a trip of her own.
pub view Welcome() {
  if is_unchanged(dry_run.trip, sample.unwalked()) {
    <aside class="welcome">
      <p>
        <b>"This is a sample trip. "</b>
        "Put your own stops under Route, and your own numbers under Class."
      </p>
      <button on.click={begin(sample.walked())}>"Show a finished example"</button>
    </aside>
  }
}

pub view ExampleNotice() {
  if dry_run.trip.is_example {
    <aside class="welcome example">
      <p>{example_notice}</p>
      <button on.click={begin(sample.unwalked())}>"Start my own"</button>
    </aside>
  }
}

// Looking at another stop isn't a change.
pub fn is_unchanged(trip: Trip, original: Trip) -> Bool {
  claim if result {
    (trip.route, trip.stopwatch, trip.pace) == (original.route, original.stopwatch, original.pace)
      and (trip.place, trip.start, trip.bus) == (original.place, original.start, original.bus)
  }

  var reopened = copy trip
  reopened.open(original.opened)
  reopened == original
}

pub view StartOver() {
  <section class="panel">
    <h2>"Another trip?"</h2>
    <p class="muted">
      "This browser keeps one trip at a time, and sends it nowhere. Print or copy your timetable before you start over."
    </p>
    <div class="row"><button on.click={begin(sample.unwalked())}>"Start over"</button></div>
  </section>
}

action begin(trip: Trip) {
  skip if running

  dry_run.catch_up()
  original = if dry_run.trip.is_example { sample.walked() } else { sample.unwalked() }
  if not is_unchanged(dry_run.trip, original) {
    is_sure = await dialog.confirm(
      "Erase this trip?",
      detail: "Its route, times, answers and class settings will be lost.",
      accept: "Erase it",
      is_destructive: true,
    )
    if not is_sure { return }
  }

  dry_run.replace_trip(trip)
  screens.show(:walk)
}
