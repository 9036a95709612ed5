import widgets/dialog
import ./dry_run
import ./views/walk_screen { WalkScreen }

view Page() {
  <div class="page">
    <header>
      <hgroup><h1>"Field Trip Dry Run"</h1><p>{dry_run.trip.place}</p></hgroup>
    </header>
    if dry_run.is_unreadable {
      <p class="alert warning" role="alert">
        "The saved trip couldn't be read, so this is the sample."
      </p>
    }
    <main>
      <WalkScreen/>
    </main>
    <dialog.ConfirmDialog/>
  </div>
}
