// Why a rescue keeps its promise: the day is a sum over the stops, and it changes one term at most.
part of rescues

proof fn saves_what_it_says(trip: Trip, mended: Trip, now: Moment, rescue: Rescue) {
  require trip.timetable(now) returns _ and mended.timetable(now) returns _
  require is_fair(rescue, trip, trip.timetable(now)) and rescue.remedy.turns(trip, mended)
  claim mended.bus - mended.timetable(now).finish == rescue.spare

  the_day_is_the_sum_of_the_saved_stops(trip, now)
  the_day_is_the_sum_of_the_saved_stops(mended, now)
  each_row_is_a_saved_stop(trip, now)
  saved = rescue.spare - (trip.bus - trip.timetable(now).finish)
  match rescue.remedy {
    :shorten(stop, _) => one_stop_saves(trip, mended, now, stop.id, saved)
    :drop(stop) => one_stop_saves(trip, mended, now, stop.id, saved)
    :later_bus(_) => one_stop_saves(trip, mended, now, trip.route.stops[0].id, 0)
  }
}

proof fn each_row_is_a_saved_stop(trip: Trip, now: Moment) {
  require trip.timetable(now) returns _
  claim every row in trip.timetable(now).rows {
    any stop in trip.route.stops {
      (stop.id, stop.kind, stop.stay) == (row.stop.id, row.stop.kind, row.stop.stay)
        and not stop.is_dropped
        and trip.minutes_for(stop, now) == row.cost.total()
    }
  }

  filter_is(trip.route.stops, stop => not stop.is_dropped)
  (kept, rows) = (trip.route.kept(), trip.timetable(now).rows)
  prove every i in 0..rows.size {
    trip.route.stops.has(kept[i]) and trip.minutes_for(kept[i], now) == rows[i].cost.total()
  }
}

proof fn one_stop_saves(trip: Trip, mended: Trip, now: Moment, id: StopId, saved: Int) {
  spec before = trip.route.stops
  spec after = mended.route.stops

  require before.size == after.size and any stop in before { stop.id == id }
  require every i in 0..before.size {
    trip.minutes_for(before[i], now) - mended.minutes_for(after[i], now)
      == if before[i].id == id { saved } else { 0 }
  }

  claim before.sum(stop => trip.minutes_for(stop, now))
      - after.sum(stop => mended.minutes_for(stop, now))
    == saved

  at = before.find_where(stop => stop.id == id) else return
  prove every n in 0..=before.size {
    before[..n].sum(stop => trip.minutes_for(stop, now))
        - after[..n].sum(stop => mended.minutes_for(stop, now))
      == if at < n { saved } else { 0 }
  }
}
