// Facts about a trip that only the offers' proofs need.
part of offers

// `try_out` uses this to show that a later bus always works.
proof fn moving_the_bus_delays_nobody(trip: Trip, moved: Trip, now: Moment) {
  require moved.is_replanned(trip, trip.route, moved.bus)
  require moved.timetable(now) returns _
  claim if trip.timetable(now) returns was {
    day = moved.timetable(now)
    day.finish <= was.finish and (day.keeps_bookings() or not was.keeps_bookings())
  }

  if not (trip.timetable(now) returns _) { return }
  (after, before) = (moved.timetable(now).rows, trip.timetable(now).rows)
  prove every i in 0..after.size { after[i].her_seconds == before[i].her_seconds }
  prove every i in 0..after.size { after[i].cost.walk == before[i].cost.walk }
  longer_walks_never_help(moved.timetable(now), trip.timetable(now))
}

// An offer is worked out from the rows, so `carry_out` uses this to speak of the saved stops.
proof fn rows_have_the_saved_plans(trip: Trip, now: Moment) {
  require trip.timetable(now) returns _
  claim every row in trip.timetable(now).rows {
    every stop in trip.route.stops {
      stop.id != row.stop.id or (stop.stay == row.stop.stay and stop.booking == row.stop.booking)
    }
  }

  (all, rows) = (trip.route.legs(), trip.timetable(now).rows)
  prove every i in 0..rows.size { identical(all[i].stop, trip.route.kept()[i]) }
  prove every kept in trip.route.kept() {
    any stop in trip.route.stops { identical(stop, kept) }
  }
}
