// Times the walk to one stop.
import icons { Icon }
import widgets/dialog
import ../dry_run
import ../rules/stops { Stop, Timing }
import ../rules/stopwatch { Stopwatch }
import ../words
import ./cost_sum { CostSum }
import ./retiming { BackToEarlierTime }
import ./taken_on { TakenOn }
import ./time_entry { TimeEntry }
import ./way_back { SameWayBack }

pub view LegTimer(stop: Stop) {
  var is_typing = false
  var has_just_arrived = false

  // On a phone the checks are out of sight, so she's taken to them once the clocks have settled.
  // If she has got there first, that would move them under her finger.
  task lead_to_checks {
    run while @has_just_arrived

    on_arrival = dry_run.trip
    await sleep(1200ms)
    if dry_run.trip.stopwatch is none and dry_run.trip.route == on_arrival.route {
      Window.scroll_into_view("checks")
    }

    @has_just_arrived = false
  }

  fn arrive() {
    dry_run.arrive(stop.id)
    @has_just_arrived = true
  }

  <div class="leg" tabindex="-1">
    if dry_run.trip.stopwatch is some(watch) {
      if watch.to == stop.id {
        <Running watch={watch} on.arrive={arrive()}/>
      } else {
        <Elsewhere watch={watch}/>
      }
      <TakenOn stop={stop}/>
    } else if stop.timing is some(timing) {
      <Timed stop={stop} timing={timing} on.type={@is_typing = true}/>
    } else {
      <Ready stop={stop} on.type={@is_typing = true}/>
      <TakenOn stop={stop}/>
    }
    if @is_typing { <TimeEntry stop={stop} on.close={@is_typing = false}/> }
  </div>
}

view Ready(stop: Stop, on.type) {
  <p class="directions">
    if dry_run.trip.route.before(stop.id) is some(previous) {
      "Start at {previous.name}, and walk to {stop.name} at your usual pace."
      if stop.kind == :trail { " Keep timing to the end of the trail." }
    } else {
      "Walk it alone, and see how long a class would take. Start where the bus will stop, and head for the entrance."
    }
  </p>
  <button class="primary big" on.click={dry_run.set_off(stop.id)}>
    <Icon name={icons.footprints}/>"Start walking"
  </button>
  <div class="extras">
    <button class="ghost" on.click={on.type()}><Icon name={icons.pencil}/>"Type a time"</button>
    <SameWayBack stop={stop} class="ghost"/>
  </div>
}

view Running(watch: Stopwatch, on.arrive) {
  action cancel() {
    skip if running

    asked = watch
    is_sure = await dialog.confirm(
      "Throw away this timing?",
      accept: "Throw it away",
      decline: "Keep timing",
    )
    if is_sure { dry_run.cancel_timing(asked) }
  }

  fn pause_or_resume() {
    if watch.is_paused() { dry_run.resume() } else { dry_run.pause() }
    Window.focus("pause")
  }

  so_far = dry_run.trip.so_far(watch, dry_run.now)

  <Comparison
    hers={words.stopwatch(watch.seconds(dry_run.now))}
    theirs={words.stopwatch(dry_run.trip.pace.walk_seconds(so_far))}
  />
  <button class="big arrive" on.click={on.arrive()}>
    <Icon name={icons.map_pin}/>"I'm here"
  </button>
  <div class="extras">
    // The key makes these two buttons, so that a double tap doesn't press both.
    <button
      id="pause"
      key={watch.is_paused()}
      class={if watch.is_paused() { "primary" } else { "ghost" }}
      on.click={pause_or_resume()}
    >
      if watch.is_paused() {
        <Icon name={icons.play}/> "Resume"
      } else {
        <Icon name={icons.pause}/> "Pause"
      }
    </button>
    <button class="ghost" on.click={cancel()}><Icon name={icons.x}/>"Cancel timing"</button>
  </div>
}

view Elsewhere(watch: Stopwatch) {
  target = dry_run.trip.route.find(watch.to) else return

  <p class="directions">"You're still timing the walk to {target.name}."</p>
  <button class="primary big" on.click={dry_run.open(target.id)}>"Back to the stopwatch"</button>
}

// Nothing here can be pressed where "I'm here" just was, so a double tap does no harm.
view Timed(stop: Stop, timing: Timing, on.type) {
  row = dry_run.day.row_for(stop.id) else return

  <Comparison hers={words.stopwatch(timing.seconds)} theirs={words.minutes(row.cost.walk)}/>
  <TakenOn stop={stop}/>
  <CostSum cost={row.cost} day={dry_run.day}/>
  <p class="leave">
    "They'd leave at "
    <b>{words.clock(row.leave())}</b>
    if row.latest is some(latest) {
      ". The latest they can is " <b>{words.clock(latest)}</b> "."
    } else {
      ". " <b>{words.no_time_works}</b> " for the rest of the day."
    }
  </p>
  <div class="extras">
    <button on.click={dry_run.keep_timing(stop.id)}>"Not there yet"</button>
    <button on.click={dry_run.set_off(stop.id)}>"Retime"</button>
    <button on.click={on.type()}>"Type a time"</button>
    <SameWayBack stop={stop}/>
    <BackToEarlierTime stop={stop}/>
  </div>
  if dry_run.trip.route.was_timed_from_elsewhere(stop) {
    <RouteChanged stop={stop} timing={timing}/>
  }
}

view RouteChanged(stop: Stop, timing: Timing) {
  previous = dry_run.trip.route.before(stop.id) else return

  <div class="alert warning">
    <p>
      "This walk now begins at {previous.name}, which isn't where you timed it from. Retime it if it's changed."
    </p>
    <button on.click={dry_run.vouch_for(stop.id)}>
      "It's about the same as my {words.stopwatch(timing.seconds)}"
    </button>
  </div>
}

view Comparison(hers: Str, theirs: Str) {
  <dl class="comparison">
    <div class="hers"><dt>"Your walk"</dt><dd>{hers}</dd></div>
    <div class="theirs"><dt>"Their walk"</dt><dd>{theirs}</dd></div>
  </dl>
}
