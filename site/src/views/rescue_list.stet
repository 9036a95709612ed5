// Ways to keep the bus and the bookings. This draws nothing unless the class would miss one.
import widgets/toasts
import ../dry_run
import ../rules/rescues { Remedy }
import ../words
import ./booking { booked_times }

pub view RescueList() {
  live offered = rescues.rescues(dry_run.trip, dry_run.now)

  if not @offered.is_empty() {
    <section class="panel rescues">
      <h2>
        "Any one of these would catch the bus"
        if dry_run.day.rows.any(row => not row.stop.booking.is_empty()) {
          " and keep every booking"
        }
      </h2>
      <div>
        for rescue in @offered key identify(rescue.remedy) {
          <button
            aria-label={describe(rescue.remedy)}
            aria-description={hint(rescue.remedy)}
            on.click={choose(rescue.remedy)}
          >
            <span>{describe(rescue.remedy)}</span>
            <small class="success">"{words.minutes(rescue.spare)} to spare"</small>
            if hint(rescue.remedy) is some(more) { <small class="hint">{more}</small> }
          </button>
        }
      </div>
    </section>
  } else if not dry_run.day.is_on_time() {
    <section class="panel rescues">
      <h2>"No single change would do it."</h2>
      <p class="muted">"Try a few together. The forecast will follow each one."</p>
    </section>
  }
}

// The list changes while a leg runs over. A button's figures may change with it, but not its job.
fn identify(remedy: Remedy) -> Text {
  match remedy {
    :shorten(stop, _) => "shorten {stop.id}"
    :drop(stop) => "drop {stop.id}"
    :rebook(stop, _, _) => "rebook {stop.id}"
    :later_bus(_) => "later bus"
  }
}

fn describe(remedy: Remedy) -> Text {
  match remedy {
    :shorten(stop, stay) => "Cut {stop.name} to {words.minutes(stay)}"
    :drop(stop) => "Drop {stop.name}"
    :rebook(stop, _, later_by) => "Rebook {stop.name} {words.minutes(later_by.abs())} {if later_by > 0 { "later" } else { "earlier" }}"
    :later_bus(bus) => "Move the bus to {words.clock(bus)}"
  }
}

fn hint(remedy: Remedy) -> Text? {
  if remedy is :rebook(_, _, _) { return "You'd have to arrange it." }
  :drop(stop) = remedy else return none
  if stop.timing is none { none } else { "A shorter way, once timed, could save more." }
}

fn choose(remedy: Remedy) {
  dry_run.rescue(remedy)
  toasts.show(match remedy {
    :shorten(stop, stay) =>
      "{stop.name} now has {words.minutes(stay)}, down from {words.minutes(stop.stay)}."
    :drop(stop) => "Dropped {stop.name}. You can put it back under Route."
    :rebook(stop, moved, _) => if dry_run.trip.route.find(stop.id)?.booking == moved {
      "Remember to arrange the new booking for {stop.name}. {booked_times(moved, 0).join(". ")}."
    } else {
      "The booking for {stop.name} was changed in another tab, so it hasn't been moved."
    }
    :later_bus(bus) => "Remember to book the bus for {words.clock(bus)}."
  })
}
