// The timetable as text, for her to send to her helpers.
import ../rules/reminders { reminders_for, stops_on_the_way }
import ../rules/route { Route }
import ../rules/stops { Stop }
import ../rules/timetable { Row, Timetable }
import ../rules/trip { Trip }
import ../words
import ./about_day { broken_times, certainty, example_notice, headline }
import ./about_stop { booked_times, inclusion, reminder_heading, timetable_mark }

pub fn message(trip: Trip, day: Timetable) -> Text {
  var paragraphs: List<List<Text>> = [opening(trip, day)]
  for stop in stops_on_the_way(trip) {
    to_remember = reminders_for(stop, trip.pace.children)
    paragraphs.push(match day.row_for(stop.id) {
      some(row) => visited(trip.route, row) + to_remember
      none => passed(stop, to_remember)
    })
  }

  paragraphs.filter(lines => not lines.is_empty()).map(lines => lines.join("\n")).join("\n\n")
}

fn opening(trip: Trip, day: Timetable) -> List<Text> {
  var lines: List<Text> = [trip.place]
  if trip.is_example { lines.push(example_notice) }
  lines.push("Drop-off at {words.clock(day.start)}, and the bus home at {words.clock(day.bus)}.")
  lines.push("{headline(day)}. {certainty(trip)}")
  lines + broken_times(day)
}

fn visited(route: Route, row: Row) -> List<Text> {
  var lines = List<Text>()
  lines.push("{words.clock(row.arrive())} to {words.clock(row.leave())}: {row.stop.name}")
  lines.push(match row.latest {
    some(latest) => "Leave by {words.clock(latest)} at the latest."
    none => "{words.no_time_works}."
  })

  if timetable_mark(route, row.stop) is some(text) { lines.push("{text}.") }
  if inclusion(row) is some(text) { lines.push("{text}.") }
  for text in booked_times(row.stop.booking, row.cost.wait) { lines.push("{text}.") }
  lines
}

// A dropped stop that the class goes by is mentioned only if there's something to remember.
fn passed(stop: Stop, to_remember: [Text]) -> List<Text> {
  if to_remember.is_empty() { [] } else { [reminder_heading(stop)] + to_remember }
}
