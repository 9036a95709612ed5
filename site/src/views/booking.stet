// Where she sees and sets a stop's booking.
import icons { Icon }
import time { TimeOfDay }
import widgets/dialog
import ../dry_run
import ../rules/bookings { Booking, are_in_order }
import ../rules/stops { Stop }
import ../wording/about_stop { booked_times }
import ./time_field { minute_of_day, time_of_day }

// Shows the booking, and lets her change it. This draws nothing at either end of the route.
pub view BookingButton(stop: Stop, wait: Int = 0) {
  var is_editing = false
  live lines = booked_times(stop.booking, wait)

  // Both times are saved together, so she has to begin from the newest ones.
  fn begin_editing() {
    dry_run.catch_up()
    @is_editing = true
  }

  if not stop.kind.is_at_bus() {
    <button
      class="ghost booking"
      class.booked={not stop.booking.is_empty()}
      aria-label="Booking for {stop.name}"
      aria-description={@lines.join(". ")}
      on.click={begin_editing()}
    >
      <Icon name={icons.ticket}/>
      <span>
        if stop.booking.is_empty() { "Add a booking" }
        for line in @lines { <b>{line}</b> }
      </span>
    </button>
    if @is_editing {
      <BookingEntry stop={stop} key={stop.id} on.close={@is_editing = false}/>
    }
  }
}

// A time field passes through other times as she types, so nothing is saved until she says so.
view BookingEntry(stop: Stop, on.close) {
  var starts_at = stop.booking.starts_at.map(time_of_day)
  var out_by = stop.booking.out_by.map(time_of_day)
  var is_refused = false

  fn save() {
    (start, end) = (@starts_at.map(minute_of_day), @out_by.map(minute_of_day))
    @is_refused = not are_in_order(start, end)
    if @is_refused { return }
    dry_run.change_stop(stop.id, :book(Booking { starts_at: start, out_by: end }))
    on.close()
  }

  <dialog.Dialog aria-label="What's booked" on.close={on.close()}>
    <form on.submit={save()}>
      <h2>"What's booked at {stop.name}?"</h2>
      <ul class="settings">
        <BookedTime label="Starts at" hint="If they're early, they wait." chosen={edit @starts_at}/>
        <BookedTime label="Out by" hint="They must have left by then." chosen={edit @out_by}/>
      </ul>
      if @is_refused {
        <p class="danger" role="alert">"“Out by” has to be later than “Starts at”."</p>
      }
      <footer>
        <button type="button" on.click={on.close()}>"Cancel"</button>
        <button class="primary">"Save booking"</button>
      </footer>
    </form>
  </dialog.Dialog>
}

view BookedTime(label: Str, hint: Str, edit chosen: TimeOfDay?) {
  var times_cleared = 0

  // A half-typed time is already none, so it takes a new key to empty the field.
  fn clear() {
    @chosen = none
    @times_cleared += 1
  }

  <li>
    <div><b>{label}</b><small>{hint}</small></div>
    <input type="time" aria-label={label} key={@times_cleared} value={edit @chosen}/>
    <button type="button" class="ghost" aria-label="Clear {label}" on.click={clear()}>
      "Clear"
    </button>
  </li>
}
