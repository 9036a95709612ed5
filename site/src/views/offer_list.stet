// Ways to keep the bus and the bookings. This draws nothing unless the class would miss one.
import widgets/toasts
import ../dry_run
import ../rules/offers as offers { OfferedChange, Offer }
import ../rules/trip { Trip }
import ../wording/about_stop { booked_times }
import ../words

pub view OfferList() {
  live offered = offers.offers_for(dry_run.trip, dry_run.now)
  var refusals = 0

  fn choose(shown: Offer) {
    shown_for = dry_run.trip
    if dry_run.carry_out(shown) is some(done) { return toasts.show(confirmation(done)) }
    @refusals += 1
    toasts.show(refusal(shown.change, shown_for), kind: :warning, duration: 10s)
  }

  if not @offered.is_empty() {
    <section class="panel offers" tabindex="-1">
      <h2>
        "Any one of these would catch the bus"
        if dry_run.day.rows.any(row => not row.stop.booking.is_empty()) {
          " and keep every booking"
        }
      </h2>
      // A refusal brings new buttons, so that a double tap can't take an offer that she hasn't
      // read.
      <div key={@refusals}>
        for offer in @offered key identify(offer.change) {
          <button
            aria-label={describe(offer.change)}
            aria-description={hint(offer.change)}
            on.click={choose(offer)}
          >
            <span>{describe(offer.change)}</span>
            <small class="success">"{words.minutes(offer.spare)} to spare"</small>
            if hint(offer.change) is some(more) { <small class="hint">{more}</small> }
          </button>
        }
      </div>
    </section>
  } else if not dry_run.day.is_on_time() {
    <section class="panel offers">
      <h2>"No single change would do it."</h2>
      <p class="muted">"Try a few together. The forecast will follow each one."</p>
    </section>
  }
}

// The list changes while a leg runs over. A button's figures may change with it, but not its job.
fn identify(change: OfferedChange) -> Text {
  match change {
    :cut(stop, _) => "cut {stop.id}"
    :drop(stop) => "drop {stop.id}"
    :rebook(stop, _, _) => "rebook {stop.id}"
    :move_bus(_) => "move bus"
  }
}

fn describe(change: OfferedChange) -> Text {
  match change {
    :cut(stop, stay) => "Cut {stop.name} to {words.minutes(stay)}"
    :drop(stop) => "Drop {stop.name}"
    :rebook(stop, _, later_by) => "Rebook {stop.name} {words.minutes(later_by.abs())} {if later_by > 0 { "later" } else { "earlier" }}"
    :move_bus(bus) => "Move the bus to {words.clock(bus)}"
  }
}

fn hint(change: OfferedChange) -> Text? {
  if change is :rebook(_, _, _) { return "You'd have to arrange it." }
  :drop(stop) = change else return none
  if stop.timing is none { none } else { "A shorter way, once timed, could save more." }
}

fn confirmation(done: OfferedChange) -> Text {
  match done {
    :cut(stop, stay) =>
      "{stop.name} now has {words.minutes(stay)}, down from {words.minutes(stop.stay)}."
    :drop(stop) => "Dropped {stop.name}. You can put it back under Route."
    :rebook(stop, moved, _) =>
      "Remember to arrange the new booking for {stop.name}. {booked_times(moved, 0).join(". ")}."
    :move_bus(bus) => "Remember to book the bus for {words.clock(bus)}."
  }
}

fn refusal(change: OfferedChange, shown_for: Trip) -> Text {
  if change is :rebook(stop, _, _) and dry_run.trip.route.find(stop.id)?.booking != stop.booking {
    return "The booking for {stop.name} was changed in another tab, so it hasn't been moved."
  }

  // A leg that's running over can end an offer between two ticks of the clock.
  why = if dry_run.trip == shown_for {
    "This walk has run on"
  } else {
    "The trip was changed in another tab"
  }

  "{why}, so that offer no longer stands. Nothing has been done."
}
