// What her helpers have to be told. Dropping a stop doesn't take away a danger that's on the way.
import ./legs { origin, origin_spec, stops_gone_by, stops_gone_by_spec }
import ./pace { Children }
import ./stops { Stop, StopId }
import ./trip { Trip }

// The stops that the class makes or goes by, once each, in the route's order.
pub fn stops_on_the_way(trip: Trip) -> List<Stop> {
  spec all = trip.route.stops
  claim identical(
    result,
    all.filter(stop => not stop.is_dropped or any_leg_goes_by_spec(trip, stop.id)),
  )

  var ids = List<StopId>()
  for i, stop in trip.route.stops {
    invariant every id: StopId {
      ids.has(id) == any earlier in all[..i] { leg_goes_by_spec(earlier, trip, id) }
    }

    ids.append(leg_goes_by(stop, trip))
  }

  trip.route.stops.filter(stop => not stop.is_dropped or ids.has(stop.id))
}

spec fn any_leg_goes_by_spec(trip: Trip, id: StopId) -> Bool {
  any stop in trip.route.stops { leg_goes_by_spec(stop, trip, id) }
}

// Whether the leg to `stop` goes by the dropped stop with this id, timed or not.
// Until she arrives, a leg that's being timed may yet be the old walk or the new, so both count.
spec fn leg_goes_by_spec(stop: Stop, trip: Trip, id: StopId) -> Bool {
  above = trip.route.above(stop.id)
  from = origin_spec(stop, above)
  is_planned = any it in stops_gone_by_spec(above, from) { it.id == id }
  is_under_way = trip.stopwatch is some(watch)
    and watch.to == stop.id
    and any it in stops_gone_by_spec(above, watch.from) { it.id == id }
  not stop.is_dropped and (is_planned or is_under_way)
}

fn leg_goes_by(stop: Stop, trip: Trip) -> List<StopId> {
  claim every id: StopId { result.has(id) == leg_goes_by_spec(stop, trip, id) }

  if stop.is_dropped { return [] }
  above = trip.route.above(stop.id)
  var found = stops_gone_by(above, origin(stop, above))
  if trip.stopwatch is some(watch) and watch.to == stop.id {
    found.append(stops_gone_by(above, watch.from))
  }

  found.map(it => it.id)
}

// Of a dropped stop's checks, only an edge and steps matter to a class that just walks by.
pub fn reminders_for(stop: Stop, children: Children) -> List<Text> {
  var lines = if stop.is_dropped {
    stop.kind.questions()
      .filter(question => question is :hazard | :step_free)
      .filter_map(question => question.advice(try stop.answers.get(question), children))
  } else {
    stop.advice(children)
  }

  if not stop.note.is_blank() { lines.push(stop.note.trim()) }
  lines
}
