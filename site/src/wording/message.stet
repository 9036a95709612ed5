// The timetable as text, for her to send to her helpers.
import ../rules/reminders { reminders_for, stops_on_the_way }
import ../rules/route { Route }
import ../rules/timetable { Row, Timetable }
import ../rules/trip { Trip }
import ../words
import ./about_day { broken_times, certainty, example_notice, headline }
import ./about_stop { booked_times, inclusion, reminder_heading, timetable_mark }

// After the opening, each stop has a paragraph: its times or its heading, and then its reminders.
pub fn message(trip: Trip, day: Timetable) -> Text {
  var lines = opening(trip, day)
  for stop in stops_on_the_way(trip) {
    to_remember = reminders_for(stop, trip.pace.children)
    match day.row_for(stop.id) {
      some(row) => add_times(edit lines, trip.route, row)
      // A stop that the class only goes by is mentioned if there's something to remember.
      none => if not to_remember.is_empty() { lines.push("\n{reminder_heading(stop)}") }
    }

    lines.append(to_remember)
  }

  lines.join("\n")
}

fn opening(trip: Trip, day: Timetable) -> List<Text> {
  var lines: List<Text> = [trip.place]
  if trip.is_example { lines.push(example_notice) }
  lines.push("Drop-off at {words.clock(day.start)}, and the bus home at {words.clock(day.bus)}.")
  lines.push("{headline(day)}. {certainty(trip)}")
  lines + broken_times(day)
}

fn add_times(edit lines: List<Text>, route: Route, row: Row) {
  lines.push("\n{words.clock(row.arrive())} to {words.clock(row.leave())}: {row.stop.name}")
  lines.push(match row.latest {
    some(latest) => "Leave by {words.clock(latest)} at the latest."
    none => "{words.no_time_works}."
  })

  if timetable_mark(route, row.stop) is some(text) { lines.push("{text}.") }
  if inclusion(row) is some(text) { lines.push("{text}.") }
  for text in booked_times(row.stop.booking, row.cost.wait) { lines.push("{text}.") }
}
