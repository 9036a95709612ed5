// Why a rescue keeps its promise: a drop has been tried out, and a shorter stay changes one row.
part of rescues

proof fn saves_what_it_says(trip: Trip, mended: Trip, now: Moment, rescue: Rescue) {
  require trip.timetable(now) returns _ and mended.timetable(now) returns _
  require is_fair(rescue, trip, now) and rescue.remedy.turns(trip, mended)
  claim mended.bus - mended.timetable(now).finish == rescue.spare

  match rescue.remedy {
    :shorten(stop, stay) => one_stop_saves(trip, mended, now, stop, stay)
    :drop(stop) => prove spare_without(trip, stop.id, now) == mended.bus - mended.timetable(now).finish
    :later_bus(_) => same_route_same_day(trip, mended, now)
  }
}

proof fn same_route_same_day(trip: Trip, other: Trip, now: Moment) {
  require trip.timetable(now) returns _ and other.timetable(now) returns _
  require identical(trip.route, other.route) and identical(trip.stopwatch, other.stopwatch)
  require trip.pace == other.pace and trip.start == other.start
  claim trip.timetable(now).finish == other.timetable(now).finish

  // Both days are the same sum.
  the_day_is_the_sum_of_the_saved_stops(trip, now)
  the_day_is_the_sum_of_the_saved_stops(other, now)
}

proof fn one_stop_saves(trip: Trip, mended: Trip, now: Moment, stop: Stop, stay: StayMinutes) {
  require trip.timetable(now) returns _ and mended.timetable(now) returns _
  require Remedy.shorten(stop, stay).turns(trip, mended)
  require any row in trip.timetable(now).rows { identical(row.stop, stop) }
  claim trip.timetable(now).finish - mended.timetable(now).finish == stop.stay - stay

  the_day_is_the_sum_of_the_saved_stops(trip, now)
  the_day_is_the_sum_of_the_saved_stops(mended, now)
  kept_alike(trip.route.stops, mended.route.stops, stop.id, stay)
  (before, after) = (trip.route.legs(), mended.route.legs())
  prove before.size == after.size
  prove every i in 0..before.size {
    identical(before[i].stop, trip.route.kept()[i])
      and identical(after[i].stop, mended.route.kept()[i])
  }

  at = trip.timetable(now).rows.find_where(row => identical(row.stop, stop)) else return
  prove before[at].stop.id == stop.id and before[at].stop.stay == stop.stay
  prove every i in 0..before.size { (before[i].stop.id == stop.id) == (i == at) }
  prove every it in trip.route.stops { it.id != stop.id or not it.is_dropped }
  prove drop_alike(trip.route.stops, mended.route.stops)
  prove every i in 0..before.size {
    identical(after[i].stop, Stop {
      ..before[i].stop,
      stay: if i == at { stay } else { before[i].stop.stay },
    })
  }

  prove every i in 0..before.size {
    trip.minutes_for(before[i], now) - mended.minutes_for(after[i], now)
      == if i == at { stop.stay - stay } else { 0 }
  } by {
    one_leg_saves(trip, mended, now, before[i], after[i])
  }

  prove every n in 0..=before.size {
    before[..n].sum(leg => trip.minutes_for(leg, now))
        - after[..n].sum(leg => mended.minutes_for(leg, now))
      == if at < n { stop.stay - stay } else { 0 }
  }
}

proof fn one_leg_saves(trip: Trip, mended: Trip, now: Moment, leg: Leg, cut: Leg) {
  require drop_alike(trip.route.stops, mended.route.stops)
  require trip.pace == mended.pace and identical(trip.stopwatch, mended.stopwatch)
  require leg.leads_to(leg.stop, trip.route.above(leg.stop.id))
  require cut.leads_to(cut.stop, mended.route.above(cut.stop.id))
  require identical(cut.stop, Stop { ..leg.stop, stay: cut.stop.stay })
  claim trip.minutes_for(leg, now) - mended.minutes_for(cut, now) == leg.stop.stay - cut.stop.stay

  (before, after) = (trip.route.above(leg.stop.id), mended.route.above(leg.stop.id))
  goes_by_alike(before, after, before.last()?.id)
  if leg.stop.timing is some(timing) { goes_by_alike(before, after, timing.from) }
  if trip.stopwatch is some(watch) { goes_by_alike(before, after, watch.from) }
}

spec fn differ_in_a_stay(before: [Stop], after: [Stop], id: StopId, stay: StayMinutes) -> Bool {
  before.size == after.size and every i in 0..before.size {
    identical(after[i], if before[i].id == id { Stop { ..before[i], stay } } else { before[i] })
  }
}

proof fn kept_alike(before: [Stop], after: [Stop], id: StopId, stay: StayMinutes) {
  require differ_in_a_stay(before, after, id, stay)
  claim differ_in_a_stay(
    before.filter(stop => not stop.is_dropped),
    after.filter(stop => not stop.is_dropped),
    id,
    stay,
  )

  if before.size > 0 {
    kept_alike(before[..before.size - 1], after[..after.size - 1], id, stay)
  }
}

// Whether they differ only in stops that both of them keep.
spec fn drop_alike(before: [Stop], after: [Stop]) -> Bool {
  before.size == after.size and every i in 0..before.size {
    before[i].id == after[i].id
      and if before[i].is_dropped {
        identical(before[i], after[i])
      } else {
        not after[i].is_dropped
      }
  }
}

proof fn goes_by_alike(before: [Stop], after: [Stop], from: StopId?) {
  require drop_alike(before, after)
  claim identical(goes_by(before, from), goes_by(after, from))

  nearest = before.last() else return
  (rest, others) = (before[..before.size - 1], after[..after.size - 1])
  goes_by_alike(rest, others, from)
  goes_by_alike(rest, others, rest.last()?.id)
  if nearest.timing is some(timing) { goes_by_alike(rest, others, timing.from) }
}
