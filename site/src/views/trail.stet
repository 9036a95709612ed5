// The route as a winding path, with a button for each stop.
import icons { Icon }
import ../dry_run
import ../wording/about_stop { progress }
import ./stop_badge { StopBadge }

pub view Trail() {
  live open_id = dry_run.trip.open_stop().id

  <ol class="trail" aria-label="Stops">
    for stop in dry_run.trip.route.kept() {
      <li
        class.walked={stop.timing is not none}
        class.walking={dry_run.is_walking and dry_run.trip.is_timing(stop.id)}
      >
        <svg class="path" viewBox="0 0 100 20" preserveAspectRatio="none" aria-hidden="true">
          <path d="M0 10 Q25 -6 50 10 T100 10"/>
        </svg>
        <button
          class="plain"
          aria-label="{stop.name}: {progress(stop)}"
          aria-current={if stop.id == @open_id { "step" }}
          on.click={dry_run.open(stop.id)}
        >
          <StopBadge kind={stop.kind}/>
          if stop.is_complete() { <span class="tick"><Icon name={icons.check}/></span> }
          <span class="name">{stop.name}</span>
        </button>
      </li>
    }
  </ol>
}
