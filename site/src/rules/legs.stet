// The walk to a stop that's kept. Dropping a stop doesn't bring the next one any nearer, so a leg
// takes on the timed walks of the dropped stops that it still goes by.
import ./stops { Stop, StopId }

// `taken_on` has those dropped stops, in the route's order.
pub data Leg { stop: Stop, taken_on: List<Stop> }

// Her own time, or the guess until she has one, and all that it took on. This sum can't overflow.
pub spec fn Leg.total_seconds(self) -> Int {
  own = if @stop.timing is some(timing) { timing.seconds } else { @stop.guess }
  own + @taken_on.sum(stop => Int(stop.timing?.seconds else stop.guess))
}

pub fn Leg.her_seconds(self) -> Size {
  claim result == @total_seconds()

  @stop.her_seconds() + seconds_of(@taken_on)
}

pub fn seconds_of(walks: [Stop]) -> Size { walks.sum(stop => Int(stop.her_seconds())) }

// Here and below, `above` is all of the route that precedes a stop, dropped or not.
pub fn leg_to(stop: Stop, above: [Stop]) -> Leg {
  claim result.leads_to(stop, above)

  Leg { stop, taken_on: taken_on(above, origin(stop, above)) }
}

pub spec fn Leg.leads_to(self, stop: Stop, above: [Stop]) -> Bool {
  from = if stop.timing is some(timing) { timing.from } else { above.last()?.id }
  identical(@stop, stop) and identical(@taken_on[..], goes_by(above, from))
}

// The timed walks of dropped stops that lie on the way, for a walk that comes from `from`.
pub spec fn goes_by(above: [Stop], from: StopId?) -> [Stop] {
  claim every stop in result { stop.timing is not none }

  nearest = above.last() else return []
  rest = above[..above.size - 1]
  if not nearest.is_dropped { return [] }
  if nearest.id != from { return goes_by(rest, from) }
  timing = nearest.timing else return goes_by(rest, rest.last()?.id)
  goes_by(rest, timing.from) + [nearest]
}

// The same way, with the dropped stops that were never timed too.
pub spec fn passes(above: [Stop], from: StopId?) -> [Stop] {
  claim every stop in result { stop.is_dropped }
  claim identical(result.filter(stop => stop.timing is not none)[..], goes_by(above, from))

  nearest = above.last() else return []
  rest = above[..above.size - 1]
  if not nearest.is_dropped { return [] }
  if nearest.id != from { return passes(rest, from) }
  passes(rest, if nearest.timing is some(timing) { timing.from } else { rest.last()?.id })
    + [nearest]
}

pub fn passed(above: [Stop], from: StopId?) -> List<Stop> {
  claim identical(result[..], passes(above, from))

  var found = List<Stop>(), wanted = from
  for i in reverse 0..above.size {
    invariant identical(passes(above, from), passes(above[..i], wanted) + found)

    stop = above[i]
    if not stop.is_dropped { break }
    if stop.id != wanted { continue }
    found.insert(0, stop)
    wanted = origin(stop, above[..i])
  }

  found
}

pub fn taken_on(above: [Stop], from: StopId?) -> List<Stop> {
  claim identical(result[..], goes_by(above, from))

  // A guess is never passed on, and nor is a walk that has a row of its own.
  claim every stop in result { stop.timing is not none and stop.is_dropped }

  passed(above, from).filter(stop => stop.timing is not none)
}

// An untimed walk counts as coming from the stop just above it.
pub fn origin(stop: Stop, above: [Stop]) -> StopId? {
  if stop.timing is some(timing) { timing.from } else { above.last()?.id }
}
