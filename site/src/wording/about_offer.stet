// What's said of an offer, before and after she takes it.
import ../rules/offers { OfferedChange }
import ../rules/trip { Trip }
import ../words
import ./about_stop { booked_times }

pub fn describe(change: OfferedChange) -> Text {
  match change {
    :cut(stop, stay) => "Cut {stop.name} to {words.minutes(stay)}"
    :drop(stop) => "Drop {stop.name}"
    :rebook(stop, _, later_by) => "Rebook {stop.name} {words.minutes(later_by.abs())} {if later_by > 0 { "later" } else { "earlier" }}"
    :move_bus(bus) => "Move the bus to {words.clock(bus)}"
  }
}

pub fn hint(change: OfferedChange) -> Text? {
  if change is :rebook(_, _, _) { return "You'd have to arrange it." }
  :drop(stop) = change else return none
  if stop.timing is none { none } else { "A shorter way, once timed, could save more." }
}

pub fn confirmation(done: OfferedChange) -> Text {
  match done {
    :cut(stop, stay) =>
      "{stop.name} now has {words.minutes(stay)}, down from {words.minutes(stop.stay)}."
    :drop(stop) => "Dropped {stop.name}. You can put it back under Route."
    :rebook(stop, moved, _) =>
      "Remember to arrange the new booking for {stop.name}. {booked_times(moved, 0).join(". ")}."
    :move_bus(bus) => "Remember to book the bus for {words.clock(bus)}."
  }
}

pub fn refusal(change: OfferedChange, shown_for: Trip, newest: Trip) -> Text {
  if change is :rebook(stop, _, _) and newest.route.find(stop.id)?.booking != stop.booking {
    return "The booking for {stop.name} was changed in another tab, so it hasn't been moved."
  }

  // A leg that's running over can end an offer between two ticks of the clock.
  why = if newest == shown_for {
    "This walk has run on"
  } else {
    "The trip was changed in another tab"
  }

  "{why}, so that offer no longer stands. Nothing has been done."
}
