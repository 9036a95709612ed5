// Where she renames, reorders, drops and adds stops.
import icons { Icon }
import extra/sortable { Sortable }
import widgets/dialog
import ../dry_run
import ../rules/deletion { loss_from_deleting }
import ../rules/stops { Stop }
import ../wording/about_stop { deletion_warning, route_summary }
import ./booking { BookingButton }
import ./forecast { Forecast }
import ./new_stop { NewStop }
import ./starting { StartOver }
import ./stop_badge { StopBadge }

pub view RouteScreen() {
  <div class="stack">
    <Forecast/>
    <div class="side-by-side">
      <section class="panel">
        <h2>"The route"</h2>
        <label>
          "Where you're going"
          <input value={dry_run.trip.place} on.input={dry_run.set_place(value)}/>
        </label>
        <StopList all={dry_run.trip.route.stops}/>
        <p class="muted">
          "Tap a name to change it, or drag a handle to move the stop. A dropped stop keeps its time and its answers, in case you put it back."
        </p>
      </section>
      <div class="stack"><NewStop/><StartOver/></div>
    </div>
  </div>
}

// The two ends stay where they are.
view StopList(all: [Stop]) {
  bus_home = all[all.size - 1]

  <div class="stops">
    <div class="fixed"><StopRow stop={all[0]}/></div>
    <Sortable
      items={all[1..all.size - 1]}
      id={stop => stop.id}
      name={stop => stop.name}
      label="Stops on the way"
      by_handle_only
      on.move={dry_run.move_stop(value.id, value.before else bus_home.id)}
    >
      view row(stop) { <StopRow stop={stop}/> }
    </Sortable>
    <div class="fixed"><StopRow stop={bus_home}/></div>
  </div>
}

view StopRow(stop: Stop) {
  <div class="stop-row" class.dropped={stop.is_dropped} tabindex="-1">
    <StopBadge kind={stop.kind}/>
    <div class="about">
      <input
        aria-label="Name of {stop.name}"
        value={stop.name}
        on.change={dry_run.change_stop(stop.id, :rename(value))}
      />
      <small class="muted">{route_summary(dry_run.trip, stop)}</small>
    </div>
    if stop.is_dropped {
      <button aria-label="Put back {stop.name}" on.click={dry_run.change_stop(stop.id, :restore)}>
        "Put back"
      </button>
      <button class="ghost icon" aria-label="Delete {stop.name}" on.click={delete(stop)}>
        <Icon name={icons.trash_2}/>
      </button>
    } else if not stop.kind.is_at_bus() {
      <button
        aria-label="Drop {stop.name}"
        disabled={dry_run.trip.is_timing(stop.id)}
        on.click={dry_run.drop_stop(stop.id)}
      >
        "Drop"
      </button>
    }
    <div class="under"><BookingButton stop={stop}/></div>
  </div>
}

action delete(stop: Stop) {
  skip if running

  dry_run.catch_up()
  var detail = "Its time, answers and notes will be lost."
  if dry_run.trip.route.find(stop.id) is some(newest) and not newest.booking.is_empty() {
    detail.add(" So will its booking.")
  }

  if loss_from_deleting(dry_run.trip, stop.id, Clock.now()) is some(loss) {
    detail.add(" {deletion_warning(loss)}")
  }

  is_sure = await dialog.confirm(
    "Delete {stop.name}?",
    detail: detail,
    accept: "Delete",
    is_destructive: true,
  )
  if is_sure { dry_run.delete_stop(stop.id) }
}
