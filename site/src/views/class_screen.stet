// The class, the bus times and the pace allowances.
import time { TimeOfDay }
import ../dry_run
import ../rules/bookings { MinuteOfDay }
import ../rules/pace { Children, StretchPercent, Turn, TurnSeconds }
import ../words
import ./forecast { Forecast }
import ./steady
import ./stepper { Stepper }
import ./time_field { minute_of_day, time_of_day }

table Age | label: Str | stretch: StretchPercent {
  five    | "4–5 yrs"  | 220
  seven   | "6–7 yrs"  | 180
  nine    | "8–9 yrs"  | 150
  older   | "10+ yrs"  | 130
}

table describe(turn: Turn) -> Str {
  :head_count  => "Being counted"
  :single_file => "Filing through a door or a gap"
  :stall       => "Using a toilet stall"
  :sink        => "Washing hands"
  :look        => "Having a look"
}

pub view ClassScreen() {
  <div class="stack">
    <div class="pinned"><Forecast/></div>
    <div class="side-by-side">
      <div class="stack"><TheDay/><WalkingPace/></div>
      <Allowances/>
    </div>
  </div>
}

view TheDay() {
  fn set_children(count: Int?) {
    dry_run.set_children(Children.of(count else return) else return)
  }

  <section class="panel">
    <h2>"The day of the trip"</h2>
    <ul class="settings">
      <li>
        <div><b>"Children"</b></div>
        <Stepper
          label="Children"
          number={dry_run.trip.pace.children}
          least={1}
          most={pace.most_children}
          on.set={set_children(value)}
        />
      </li>
      <BusTime
        label="The bus drops you off"
        minute={dry_run.trip.start}
        on.set={dry_run.set_start(value)}
      />
      <BusTime
        label="The bus leaves for home"
        minute={dry_run.trip.bus}
        on.set={dry_run.set_bus(value)}
      />
    </ul>
    if dry_run.trip.bus <= dry_run.trip.start {
      <p class="alert warning" role="alert">"The bus home has to leave after the drop-off."</p>
    }
  </section>
}

view BusTime(label: Str, minute: MinuteOfDay, on.set: MinuteOfDay) {
  fn set(chosen: TimeOfDay) {
    steady.hold()
    on.set(minute_of_day(chosen))
  }

  <li>
    <div><b>{label}</b></div>
    <input type="time" aria-label={label} value={time_of_day(minute)} on.change={set(value)}/>
  </li>
}

view WalkingPace() {
  live stretch = dry_run.trip.pace.stretch_percent

  fn set_stretch(percent: StretchPercent) {
    steady.hold()
    dry_run.set_stretch(percent)
  }

  <section class="panel">
    <h2>"How slowly they walk"</h2>
    <div class="choices" role="group" aria-label="Age">
      for age in Age.all {
        <button aria-pressed={age.stretch == @stretch} on.click={set_stretch(age.stretch)}>
          {age.label}
        </button>
      }
    </div>
    <input
      type="range"
      aria-label="Their time, as a percentage of yours"
      min="100"
      max={pace.slowest_percent}
      step="10"
      value={@stretch}
      on.input={set_stretch(value)}
    />
    <p class="stretch">
      "A walk that takes you 10 min takes them "
      <b>{words.minutes(dry_run.trip.pace.walk_minutes(10 * 60))}</b> "."
    </p>
  </section>
}

view Allowances() {
  fn set_seconds(turn: Turn, seconds: Int?) {
    dry_run.allow(turn, TurnSeconds.of(seconds else return) else return)
  }

  <section class="panel allowances">
    <h2>"Seconds for each child"</h2>
    <p class="muted">
      "These are rules of thumb. You know your class, so change them to suit. Your own times stay as they are."
    </p>
    <ul class="settings">
      for turn in Turn.all {
        <li>
          <div>
            <b>{describe(turn)}</b>
            <small>
              "{words.minutes(dry_run.trip.pace.turn_minutes(turn, 1))} for all, one at a time"
            </small>
          </div>
          <Stepper
            label={describe(turn)}
            number={dry_run.trip.pace.seconds_for(turn)}
            least={1}
            most={pace.longest_turn}
            step={if turn is :head_count | :single_file { 1 } else { 5 }}
            on.set={set_seconds(turn, value)}
          />
        </li>
      }
    </ul>
  </section>
}
