// What her helpers have to be told. Dropping a stop doesn't take away a danger that's on the way.
import ./legs { origin, passed, passes }
import ./pace { Children }
import ./stops { Stop, StopId }
import ./trip { Trip }

// The stops that the class makes or walks by, once each, in the route's order.
pub fn stops_on_the_way(trip: Trip) -> List<Stop> {
  spec all = trip.route.stops
  claim identical(result, all.filter(stop => not stop.is_dropped or is_passed(trip, stop.id)))

  var ids = List<StopId>()
  for i, stop in trip.route.stops {
    invariant every id: StopId {
      ids.has(id) == any earlier in all[..i] { is_on_way_to(earlier, trip, id) }
    }

    ids.append(passed_on_way_to(stop, trip))
  }

  trip.route.stops.filter(stop => not stop.is_dropped or ids.has(stop.id))
}

spec fn is_passed(trip: Trip, id: StopId) -> Bool {
  any stop in trip.route.stops { is_on_way_to(stop, trip, id) }
}

// Until she arrives, a leg that's being timed may yet be the old walk or the new, so both count.
spec fn is_on_way_to(stop: Stop, trip: Trip, id: StopId) -> Bool {
  above = trip.route.above(stop.id)
  from = if stop.timing is some(timing) { timing.from } else { above.last()?.id }
  is_planned = any it in passes(above, from) { it.id == id }
  is_under_way = trip.stopwatch is some(watch)
    and watch.to == stop.id
    and any it in passes(above, watch.from) { it.id == id }
  not stop.is_dropped and (is_planned or is_under_way)
}

fn passed_on_way_to(stop: Stop, trip: Trip) -> List<StopId> {
  claim every id: StopId { result.has(id) == is_on_way_to(stop, trip, id) }

  if stop.is_dropped { return [] }
  above = trip.route.above(stop.id)
  var found = passed(above, origin(stop, above))
  if trip.stopwatch is some(watch) and watch.to == stop.id {
    found.append(passed(above, watch.from))
  }

  found.map(it => it.id)
}

// Of a dropped stop's checks, only an edge and steps matter to a class that just walks by.
pub fn reminders_for(stop: Stop, children: Children) -> List<Text> {
  var lines = if stop.is_dropped {
    stop.kind.questions()
      .filter(question => question is :hazard | :step_free)
      .filter_map(question => question.advice(try stop.answers.get(question), children))
  } else {
    stop.advice(children)
  }

  if not stop.note.is_blank() { lines.push(stop.note.trim()) }
  lines
}
