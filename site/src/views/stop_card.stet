// The stop that she's at, or is on her way to.
import icons { Icon }
import widgets/toasts
import ../dry_run
import ../rules/stops { Stop }
import ../screens
import ../wording/about_stop { progress }
import ./booking { BookingButton }
import ./checklist { Checklist }
import ./leg_timer { LegTimer }
import ./stop_badge { StopBadge }

pub view StopCard(stop: Stop) {
  <section class="panel stop-card" aria-label="This stop">
    <header>
      <StopBadge kind={stop.kind}/>
      <div>
        if dry_run.day.rows.find_where(row => row.stop.id == stop.id) is some(position) {
          <p class="muted">"Stop {position + 1} of {dry_run.day.rows.size}"</p>
        }
        <h2 id="stop-name" tabindex="-1">{stop.name}</h2>
      </div>
      <span class="badge" class.success={stop.is_complete()}>{progress(stop)}</span>
    </header>
    <LegTimer stop={stop}/>
    if dry_run.day.row_for(stop.id) is some(row) {
      <BookingButton stop={stop} wait={row.cost.wait}/>
    }
    <Checklist stop={stop}/>
    if stop.timing is not none and dry_run.trip.stopwatch is none { <Onward stop={stop}/> }
    if not stop.kind.is_at_bus() and not dry_run.trip.is_timing(stop.id) {
      <button class="ghost drop" on.click={drop_with_undo(stop)}>"Drop this stop"</button>
    }
  </section>
}

action drop_with_undo(stop: Stop) {
  overlap if running

  dry_run.drop_stop(stop.id)
  show_top_of_card()
  if await toasts.show_with_button("Dropped {stop.name}.", "Undo") {
    dry_run.change_stop(stop.id, :restore)
    dry_run.open(stop.id)
  }
}

// She may move on with a check unanswered, and is led back to it at the end.
view Onward(stop: Stop) {
  route = dry_run.trip.route

  if route.next_to_do(stop.id) is some(next) {
    starts_here = next.timing is none and route.before(next.id)?.id == stop.id
    <button class="big" class.primary={stop.is_complete()} on.click={move_on(next, starts_here)}>
      if starts_here { "Start walking to {next.name}" } else { "Still to do: {next.name}" }
      <Icon name={icons.arrow_right}/>
    </button>
  } else if stop.is_complete() {
    <button class="primary big" on.click={screens.show(:timetable)}>
      <Icon name={icons.party_popper}/>"See the timetable"
    </button>
  }
}

fn move_on(next: Stop, starts_here: Bool) {
  if starts_here { dry_run.set_off(next.id) } else { dry_run.open(next.id) }
  show_top_of_card()
}

fn show_top_of_card() {
  Window.focus("stop-name")
  Window.scroll("html", 0, 0)
}
