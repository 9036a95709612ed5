// The ways to begin, and to begin again.
import widgets/dialog
import ../dry_run
import ../rules/sample
import ../rules/trip { Trip }
import ../screens

// This draws nothing once she's at work on a trip of her own.
pub view Welcome() {
  if dry_run.trip == sample.unwalked() {
    <aside class="welcome">
      <p>
        <b>"Walk it alone, and see how long a whole class would take. "</b>
        "This route is a sample, which you can make your own under Route and Class."
      </p>
      <button on.click={begin(sample.walked())}>"Show a finished example"</button>
    </aside>
  } else if dry_run.trip.place == sample.walked().place {
    <aside class="welcome">
      <p>"These times and answers are only an example."</p>
      <button on.click={begin(sample.unwalked())}>"Start my own"</button>
    </aside>
  }
}

pub view StartOver() {
  <section class="panel">
    <h2>"Another trip?"</h2>
    <p class="muted">
      "This browser keeps one trip at a time, and sends it nowhere. Print or copy your timetable before you start over."
    </p>
    <div class="row"><button on.click={begin(sample.unwalked())}>"Start over"</button></div>
  </section>
}

action begin(trip: Trip) {
  skip if running

  has_own_work = dry_run.trip != sample.unwalked() and dry_run.trip != sample.walked()
  if has_own_work {
    is_sure = await dialog.confirm(
      "Erase this trip?",
      detail: "Its route, times, answers and class settings will be lost.",
      accept: "Erase it",
      is_destructive: true,
    )
    if not is_sure { return }
  }

  dry_run.replace_trip(trip)
  screens.show(:walk)
}
