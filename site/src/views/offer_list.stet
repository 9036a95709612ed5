// Ways to keep the bus and the bookings. This draws nothing unless the class would miss one.
import widgets/toasts
import ../dry_run
import ../rules/offers { Offer, OfferedChange, offers_for }
import ../wording/about_offer { confirmation, describe, hint, refusal }
import ../words
import ./refusing { refuse }

pub view OfferList() {
  live offered = offers_for(dry_run.trip, dry_run.now)
  var refusals = 0

  fn choose(shown: Offer) {
    shown_for = dry_run.trip
    if dry_run.carry_out(shown) is some(done) { return toasts.show(confirmation(done)) }
    @refusals += 1
    refuse(refusal(shown.change, shown_for, dry_run.trip))
  }

  if not @offered.is_empty() {
    <section class="panel offers" tabindex="-1">
      <h2>
        "Any one of these would catch the bus"
        if dry_run.day.rows.any(row => not row.stop.booking.is_empty()) {
          " and keep every booking"
        }
      </h2>
      // A refusal brings new buttons, so that a double tap can't take an offer that she hasn't
      // read.
      <div key={@refusals}>
        for offer in @offered key identify(offer.change) {
          <button
            aria-label={describe(offer.change)}
            aria-description={hint(offer.change)}
            on.click={choose(offer)}
          >
            <span>{describe(offer.change)}</span>
            <small class="success">"{words.minutes(offer.spare)} to spare"</small>
            if hint(offer.change) is some(more) { <small class="hint">{more}</small> }
          </button>
        }
      </div>
    </section>
  } else if not dry_run.day.is_on_time() {
    <section class="panel offers">
      <h2>"No single change would do it."</h2>
      <p class="muted">"Try a few together. The forecast will follow each one."</p>
    </section>
  }
}

// The list changes while a leg runs over. A button's figures may change with it, but not its job.
fn identify(change: OfferedChange) -> Text {
  match change {
    :cut(stop, _) => "cut {stop.id}"
    :drop(stop) => "drop {stop.id}"
    :rebook(stop, _, _) => "rebook {stop.id}"
    :move_bus(_) => "move bus"
  }
}
