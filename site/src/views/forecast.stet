// Whether the class would make the bus and its bookings, and how much of that is still a guess.
import icons { Icon }
import ../dry_run
import ../wording/about_day { broken_times, certainty, headline }
import ../words

pub view Forecast() {
  day = dry_run.day

  <section class="forecast verdict-{day.verdict().name}" aria-label="The bus home">
    <span class="bus"><Icon name={icons.bus}/></span>
    <div>
      <p role="status">{headline(day)}</p>
      <ul aria-live="polite">
        for i, line in broken_times(day) key i { <li>{line}</li> }
      </ul>
      <p>"All aboard at {words.clock(day.finish)}, for the bus at {words.clock(day.bus)}."</p>
      <p class="muted">{certainty(dry_run.trip)}</p>
    </div>
  </section>
}
