// The stop that she's at, or is on her way to.
import ../dry_run
import ../rules/stops { Stop }
import ./leg_timer { LegTimer }
import ./stop_badge { StopBadge }

pub view StopCard(stop: Stop) {
  <section class="panel stop-card" id="stop-card" aria-label="This stop">
    <header>
      <StopBadge kind={stop.kind}/>
      <div>
        if dry_run.day.rows.find_where(row => row.stop.id == stop.id) is some(position) {
          <p class="muted">"Stop {position + 1} of {dry_run.day.rows.size}"</p>
        }
        <h2>{stop.name}</h2>
      </div>
      <span class="badge" class.success={stop.is_complete()}>{progress(stop)}</span>
    </header>
    <LegTimer stop={stop} key={stop.id}/>
  </section>
}

pub fn progress(stop: Stop) -> Text {
  if stop.is_dropped { return "Dropped" }
  if stop.is_complete() { return "Complete" }
  if stop.timing is none { return "Not timed" }
  "{stop.questions_left().with_noun("check", "checks")} left"
}
