// What she takes away: the things to sort out, and the timetable as a message or on paper.
import icons { Icon }
import widgets/toasts
import ../dry_run
import ../rules/reminders { reminders_for, stops_on_the_way }
import ../wording/about_stop { reminder_heading }
import ../wording/message { message }
import ./stop_badge { StopBadge }

pub view Reminders() {
  children = dry_run.trip.pace.children
  flagged =
    stops_on_the_way(dry_run.trip).filter(stop => not reminders_for(stop, children).is_empty())

  <section class="panel reminders">
    <h2>"To remember"</h2>
    if flagged.is_empty() {
      <p class="muted">
        "Nothing so far. Your notes will show here, with anything that your checks turn up."
      </p>
    }
    for stop in flagged {
      <div class="reminder">
        <StopBadge kind={stop.kind}/>
        <div>
          <h3>{reminder_heading(stop)}</h3>
          for i, line in reminders_for(stop, children) key i { <p>{line}</p> }
        </div>
      </div>
    }
  </section>
}

pub view ShareButtons() {
  <div class="row share">
    <button on.click={copy_message()}><Icon name={icons.copy_icon}/>"Copy as text"</button>
    <button on.click={Window.print()}><Icon name={icons.printer}/>"Print"</button>
  </div>
}

action copy_message() {
  skip if running

  if await Clipboard.write(message(dry_run.trip, dry_run.day)) {
    toasts.show("Copied, and ready to send to your helpers.", kind: :success)
  } else {
    toasts.show("This browser wouldn't copy it.", kind: :error)
  }
}
