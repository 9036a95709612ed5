// The walk to a stop that's kept. Dropping a stop doesn't bring the next one any nearer, so a leg
// takes on the timed walks of the dropped stops that it still goes by.
//
// Here and in reminders.stet, a function's spec has its name with `_spec` added. The two stay
// apart, however alike they look, so that one slip can't change both.
import ./pace { WalkSeconds }
import ./stops { Stop, StopId }

// `own_seconds` is her time for this walk alone, or the guess until she has one. `Trip.timetable`
// puts the stopwatch's reading there once a walk runs over. `taken_on` has those dropped stops, in
// the route's order.
pub data Leg { stop: Stop, own_seconds: WalkSeconds, taken_on: List<Stop> }

// Its own seconds, and all that it took on.
pub spec fn Leg.her_seconds_spec(self) -> Int {
  @own_seconds + @taken_on.sum(stop => Int(stop.timing?.seconds else stop.guess))
}

pub fn Leg.her_seconds(self) -> Size {
  claim result == @her_seconds_spec()

  @own_seconds + seconds_of(@taken_on)
}

pub fn seconds_of(walks: [Stop]) -> Size { walks.sum(stop => Int(stop.her_seconds())) }

// Here and below, `above` is all of the route that precedes a stop, dropped or not.
pub fn leg_to(stop: Stop, above: [Stop]) -> Leg {
  claim result.leads_to(stop, above)

  Leg {
    stop,
    own_seconds: stop.her_seconds(),
    taken_on: walks_taken_on(above, origin(stop, above)),
  }
}

pub spec fn Leg.leads_to(self, stop: Stop, above: [Stop]) -> Bool {
  identical(@stop, stop)
    and @own_seconds == (stop.timing?.seconds else stop.guess)
    and identical(@taken_on[..], walks_taken_on_spec(above, origin_spec(stop, above)))
}

// Where the walk to this stop comes from. An untimed one comes from the stop just above it.
pub spec fn origin_spec(stop: Stop, above: [Stop]) -> StopId? {
  if stop.timing is some(timing) { timing.from } else { above.last()?.id }
}

pub fn origin(stop: Stop, above: [Stop]) -> StopId? {
  claim result == origin_spec(stop, above)

  if stop.timing is some(timing) { timing.from } else { above.last()?.id }
}

// The dropped stops that lie on the way of a walk that comes from `from`, timed or not.
pub spec fn stops_gone_by_spec(above: [Stop], from: StopId?) -> [Stop] {
  claim every stop in result { stop.is_dropped }
  claim identical(
    result.filter(stop => stop.timing is not none)[..],
    walks_taken_on_spec(above, from),
  )

  nearest = above.last() else return []
  rest = above[..above.size - 1]
  if not nearest.is_dropped { return [] }
  if nearest.id != from { return stops_gone_by_spec(rest, from) }
  stops_gone_by_spec(rest, origin_spec(nearest, rest)) + [nearest]
}

pub fn stops_gone_by(above: [Stop], from: StopId?) -> List<Stop> {
  claim identical(result[..], stops_gone_by_spec(above, from))

  var found = List<Stop>(), wanted = from
  for i in reverse 0..above.size {
    invariant identical(
      stops_gone_by_spec(above, from),
      stops_gone_by_spec(above[..i], wanted) + found,
    )

    stop = above[i]
    if not stop.is_dropped { break }
    if stop.id != wanted { continue }
    found.insert(0, stop)
    wanted = origin(stop, above[..i])
  }

  found
}

// Just the timed ones among the stops gone by, since only those have a walk to take on.
pub spec fn walks_taken_on_spec(above: [Stop], from: StopId?) -> [Stop] {
  claim every stop in result { stop.timing is not none }

  nearest = above.last() else return []
  rest = above[..above.size - 1]
  if not nearest.is_dropped { return [] }
  if nearest.id != from { return walks_taken_on_spec(rest, from) }
  earlier = walks_taken_on_spec(rest, origin_spec(nearest, rest))
  if nearest.timing is none { earlier } else { earlier + [nearest] }
}

pub fn walks_taken_on(above: [Stop], from: StopId?) -> List<Stop> {
  claim identical(result[..], walks_taken_on_spec(above, from))

  // A guess is never passed on, and nor is a walk that has a row of its own.
  claim every stop in result { stop.timing is not none and stop.is_dropped }

  stops_gone_by(above, from).filter(stop => stop.timing is not none)
}
