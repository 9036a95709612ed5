// What's said of the whole day.
import ../rules/timetable { Timetable }
import ../rules/trip { Trip }
import ../words

pub const example_notice = "These times are only an example."

pub fn headline(day: Timetable) -> Text {
  gap = words.minutes(day.spare_minutes().abs())
  match day.verdict() {
    :comfortable => "They'd make it, with {gap} to spare"
    :tight => "It's tight, with {gap} to spare"
    :broken_booking => "They'd catch the bus, but miss a booking"
    :missed => "They'd miss the bus by {gap}"
  }
}

pub fn broken_times(day: Timetable) -> List<Text> {
  var lines = List<Text>()
  for row in day.rows {
    (arriving, leaving) = (row.late_arriving(), row.late_leaving())
    if arriving > 0 {
      lines.push("{words.minutes(arriving)} late for {row.stop.name}.")
    }

    if leaving > 0 {
      lines.push("{words.minutes(leaving)} late leaving {row.stop.name}.")
    }
  }

  lines
}

pub fn certainty(trip: Trip) -> Text {
  stops = trip.route.kept()
  complete = stops.count(stop => stop.is_complete())
  doubtful = stops.count(stop => trip.route.was_timed_from_elsewhere(stop))

  if complete < stops.size {
    return "A guess so far: {complete} of {stops.size} stops complete."
  }

  if doubtful > 0 {
    return "The route has changed: {doubtful.with_noun("walk", "walks")} to retime."
  }

  "All {stops.size} stops are timed and checked."
}
