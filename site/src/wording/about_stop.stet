// What's said of one stop.
import ../rules/bookings { Booking }
import ../rules/deletion { Loss }
import ../rules/route { Route }
import ../rules/stops { Stop }
import ../rules/timetable { Row }
import ../rules/trip { Trip }
import ../words

const needs_retiming = "Needs retiming"

// How far she has got with it, for its card and the trail. This never mentions retiming, since the
// card has a warning of its own for that.
pub fn progress(stop: Stop) -> Text {
  if stop.is_dropped { return "Dropped" }
  if stop.is_complete() { return "Complete" }
  if stop.timing is none { return "Not timed" }
  "{stop.questions_left().with_noun("check", "checks")} left"
}

// Why its times can't be relied on yet, for the timetable and the copied text. An unanswered check
// comes before retiming here, and after it in `route_summary`.
pub fn timetable_mark(route: Route, stop: Stop) -> Text? {
  if not stop.is_complete() { return progress(stop) }
  if route.was_timed_from_elsewhere(stop) { needs_retiming } else { none }
}

// Its state and her walk to it, for Route. Retiming comes before an unanswered check here, and
// after it in `timetable_mark`.
pub fn route_summary(trip: Trip, stop: Stop) -> Text {
  if trip.is_timing(stop.id) { return "Being timed" }
  timing = stop.timing else return "{progress(stop)} · guessing {words.stopwatch(stop.guess)}"
  is_doubtful = not stop.is_dropped and trip.route.was_timed_from_elsewhere(stop)
  state: Text = if is_doubtful { needs_retiming } else { progress(stop) }
  "{state} · {words.stopwatch(timing.seconds)}"
}

pub fn reminder_heading(stop: Stop) -> Text {
  if stop.is_dropped { "Passing {stop.name}" } else { stop.name }
}

pub fn booked_times(booking: Booking, wait: Int) -> List<Text> {
  var lines = List<Text>()
  if booking.starts_at is some(start) {
    waited: Text = if wait > 0 { ", after a wait of {words.minutes(wait)}" } else { "" }
    lines.push("Starts at {words.clock(start)}{waited}")
  }

  if booking.out_by is some(end) { lines.push("Out by {words.clock(end)}") }
  lines
}

fn walks_to(stops: [Stop]) -> Text {
  "the {if stops.size == 1 { "walk" } else { "walks" }} to {words.list(stops.map(stop => stop.name))}"
}

pub fn inclusion(row: Row) -> Text? {
  if row.taken_on.is_empty() { none } else { "Includes {walks_to(row.taken_on)}" }
}

pub fn deletion_warning(loss: Loss) -> Text {
  others: Text = if loss.other_walks.is_empty() {
    ""
  } else {
    ", and nor will {walks_to(loss.other_walks)}"
  }

  saved = loss.minutes_saved
  shortens: Text = if saved > 0 { ". That shortens the day by {words.minutes(saved)}" } else { "" }
  "Its walk will no longer count{others}{shortens}, though the class may still have to go that way."
}
