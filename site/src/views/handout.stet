// What she takes away: the things to sort out, and the timetable as a message or on paper.
import icons { Icon }
import widgets/toasts
import ../dry_run
import ../rules/reminders { reminders_for, stops_on_the_way }
import ../rules/stops { Stop }
import ../rules/timetable { Timetable }
import ../rules/trip { Trip }
import ../words
import ./booking { booked_times }
import ./forecast { broken_times, certainty, headline }
import ./starting { example_notice }
import ./stop_badge { StopBadge }
import ./taken_on { inclusion }
import ./times_table { mark }

fn heading(stop: Stop) -> Text {
  if stop.is_dropped { "Passing {stop.name}" } else { stop.name }
}

pub view Reminders() {
  children = dry_run.trip.pace.children
  flagged =
    stops_on_the_way(dry_run.trip).filter(stop => not reminders_for(stop, children).is_empty())

  <section class="panel reminders">
    <h2>"To remember"</h2>
    if flagged.is_empty() {
      <p class="muted">
        "Nothing so far. Your notes will show here, with anything that your checks turn up."
      </p>
    }
    for stop in flagged {
      <div class="reminder">
        <StopBadge kind={stop.kind}/>
        <div>
          <h3>{heading(stop)}</h3>
          for i, line in reminders_for(stop, children) key i { <p>{line}</p> }
        </div>
      </div>
    }
  </section>
}

pub view ShareButtons() {
  <div class="row share">
    <button on.click={copy_message()}><Icon name={icons.copy_icon}/>"Copy as text"</button>
    <button on.click={Window.print()}><Icon name={icons.printer}/>"Print"</button>
  </div>
}

action copy_message() {
  skip if running

  if await Clipboard.write(message(dry_run.trip, dry_run.day)) {
    toasts.show("Copied, and ready to send to your helpers.", kind: :success)
  } else {
    toasts.show("This browser wouldn't copy it.", kind: :error)
  }
}

fn message(trip: Trip, day: Timetable) -> Text {
  var lines: List<Text> = [trip.place]
  if trip.is_example { lines.push(example_notice) }
  lines.push("Drop-off at {words.clock(day.start)}, and the bus home at {words.clock(day.bus)}.")
  lines.push("{headline(day)}. {certainty(trip)}")
  lines.append(broken_times(day))
  for stop in stops_on_the_way(trip) {
    to_remember = reminders_for(stop, trip.pace.children)
    row = day.row_for(stop.id) else {
      if not to_remember.is_empty() { lines.push("\n{heading(stop)}") }
      lines.append(to_remember)
      continue
    }

    lines.push("\n{words.clock(row.arrive())} to {words.clock(row.leave())}: {row.stop.name}")
    lines.push(match row.latest {
      some(latest) => "Leave by {words.clock(latest)} at the latest."
      none => "{words.no_time_works}."
    })

    if mark(trip.route, row.stop) is some(text) { lines.push("{text}.") }
    if inclusion(row) is some(text) { lines.push("{text}.") }
    for text in booked_times(row.stop.booking, row.cost.wait) { lines.push("{text}.") }
    lines.append(to_remember)
  }

  lines.join("\n")
}
