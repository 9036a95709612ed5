// The stops in the order that they're walked. A dropped stop keeps its place and its measurements,
// so that it can be put back.
import json { Json }
import ./legs { Leg, leg_to }
import ./pace { WalkSeconds }
import ./stops { Change, Kind, Stop, StopId }

pub const drop_off_id = 0
pub const bus_home_id = 1

pub type Route { pub readonly stops: List<Stop>, next_id: StopId }
  // The route always runs from the drop-off to the bus home.
  claim @stops.size >= 2
  claim @stops[0].kind == :drop_off and @stops[@stops.size - 1].kind == :bus_home
  claim every stop in @stops { not (stop.kind.is_at_bus() and stop.is_dropped) }
  // Neither end has a booking.
  claim every stop in @stops { not stop.kind.is_at_bus() or stop.booking.is_empty() }
  // No two stops share an id, and a deleted stop's is never used again.
  // allow(slow-guard): a day out has a dozen stops or so.
  claim every later in 0..@stops.size {
    every earlier in 0..later { @stops[earlier].id != @stops[later].id }
  }
  claim every stop in @stops { stop.id < @next_id }

pub Route is Json

pub fn Route.new() -> Route {
  Route {
    stops: [
      Stop { id: drop_off_id, name: "Drop-off", kind: :drop_off, guess: 60, stay: 5 },
      Stop { id: bus_home_id, name: "Bus home", kind: :bus_home, guess: 360, stay: 0 },
    ],
    next_id: 2,
  }
}

// The stops that the class will make.
pub fn Route.kept(self) -> List<Stop> {
  // Each stop that isn't dropped is there, after just those that precede it, and no other is.
  claim result.size == @stops.count(stop => not stop.is_dropped)
  claim every i in 0..@stops.size {
    place = @stops[..i].count(stop => not stop.is_dropped)
    @stops[i].is_dropped or identical(result[place], @stops[i])
  }

  claim every stop in result { not stop.is_dropped }

  // The class still goes from the drop-off to the bus home, and nowhere twice.
  claim result.first()?.kind == :drop_off and result.last()?.kind == :bus_home
  claim every later in 0..result.size {
    every earlier in 0..later { result[earlier].id != result[later].id }
  }

  @stops.filter(stop => not stop.is_dropped)
}

// The walks that the class will make.
pub fn Route.legs(self) -> List<Leg> {
  claim identical(result.map(leg => leg.stop), @kept())
  claim every leg in result { leg.leads_to(leg.stop, @above(leg.stop.id)) }

  var found = List<Leg>()
  for i, stop in @stops {
    if not stop.is_dropped { found.push(leg_to(stop, @stops[..i])) }
  }

  found
}

pub fn Route.bus_home(self) -> Stop {
  claim result.kind == :bus_home and @keeps(result.id)

  @stops[@stops.size - 1]
}

// Her seconds for every leg but the last, which is the one to the bus home.
pub fn Route.walk_out(self) -> Size {
  claim result == @legs()[..@legs().size - 1].sum(leg => leg.her_seconds_spec())

  all = @legs()
  all[..all.size - 1].sum(leg => Int(leg.her_seconds()))
}

// The kept stops before the bus home that have only a guess for their walk.
pub fn Route.untimed_out(self) -> List<Stop> {
  claim identical(
    result,
    @stops[..@stops.size - 1].filter(stop => not stop.is_dropped and stop.timing is none),
  )
  claim result.is_empty()
    == every leg in @legs()[..@legs().size - 1] { leg.stop.timing is not none }

  @stops[..@stops.size - 1].filter(stop => not stop.is_dropped and stop.timing is none)
}

// All the stops that precede this one, dropped or not.
pub fn Route.above(self, id: StopId) -> [Stop] {
  claim every i in 0..@stops.size { @stops[i].id != id or identical(result, @stops[..i]) }

  @stops[..@stops.find_where(stop => stop.id == id) else 0]
}

pub spec fn Route.keeps(self, id: StopId) -> Bool {
  any stop in @stops { stop.id == id and not stop.is_dropped }
}

pub fn Route.find(self, id: StopId) -> Stop? {
  claim (result is none) == every stop in @stops { stop.id != id }
  claim every stop in @stops { stop.id != id or identical(result, some(stop)) }

  @stops.first_where(stop => stop.id == id)
}

// The stop that the walk to this one begins at.
pub fn Route.before(self, id: StopId) -> Stop? {
  claim if @stops[0].id == id { result is none }
  claim every to in 0..@stops.size {
    every from in 0..to {
      is_next = every between in from + 1..to { @stops[between].is_dropped }
      if @stops[to].id == id and not @stops[from].is_dropped and is_next {
        identical(result, some(@stops[from]))
      }
    }
  }

  position = try @stops.find_where(stop => stop.id == id)
  @stops[..position].last_where(stop => not stop.is_dropped)
}

// Whether the route has changed, so that this stop's walk no longer begins where she timed it from.
pub fn Route.was_timed_from_elsewhere(self, stop: Stop) -> Bool {
  stop.timing is some(timing) and timing.from != @before(stop.id)?.id
}

// Retiming a leg, typing its time and vouching for it all time it from the kept stop before it.
pub proof fn an_unflagged_walk_stands_alone(route: Route, leg: Leg) {
  require route.keeps(leg.stop.id) and leg.leads_to(leg.stop, route.above(leg.stop.id))
  claim if leg.stop.timing is some(timing) and timing.from == route.before(leg.stop.id)?.id {
    leg.taken_on.is_empty()
  }

  (above, from) = (route.above(leg.stop.id), route.before(leg.stop.id)?.id)
  prove every n in 0..=above.size { legs.walks_taken_on_spec(above[..n], from).is_empty() }
}

// Whether each walk was timed from the stop just above it, dropped or not.
pub spec fn Route.was_timed_in_order(self) -> Bool { @began_in_order(@stops.size) }

// The same, of just the first `n` walks.
pub spec fn Route.began_in_order(self, n: Int) -> Bool {
  every i in 0..n {
    @stops[i].timing is some(timing) and (i == 0 or timing.from == @stops[i - 1].id)
  }
}

fn Route.needs_work(self, stop: Stop) -> Bool {
  not stop.is_dropped and (not stop.is_complete() or @was_timed_from_elsewhere(stop))
}

// Whether it's complete, and was timed from the stop that now comes before it.
spec fn Route.is_settled(self, stop: Stop) -> Bool {
  stop.is_complete() and stop.timing is some(timing) and timing.from == @before(stop.id)?.id
}

// The first stop after this one that needs work, or else the first that she skipped.
pub fn Route.next_to_do(self, id: StopId) -> Stop? {
  claim if result is some(next) {
    @stops.has(next) and next.id != id and not next.is_dropped and not @is_settled(next)
  }

  // She's never told that she has finished while another stop is unfinished.
  claim if result is none and @find(id) is not none {
    every stop in @stops { stop.id == id or stop.is_dropped or @is_settled(stop) }
  }

  position = try @stops.find_where(stop => stop.id == id)
  others = @stops[position + 1..] + @stops[..position]
  others.first_where(stop => @needs_work(stop))
}

// Whether this is the route that it was, with just this done to just this stop.
pub spec fn Route.differs_only_by(self, was: Route, id: StopId, changed: fn(Stop) -> Stop) -> Bool {
  @stops.size == was.stops.size and @next_id == was.next_id and every i in 0..@stops.size {
    stop = was.stops[i]
    identical(@stops[i], if stop.id == id { changed(stop) } else { stop })
  }
}

// This does nothing if the stop has gone, as it may have in another tab.
pub fn Route.change(edit self, id: StopId, change: Change) {
  // Whatever is done to one stop, the others stay just as they were, and where they were.
  // `Stop.apply` claims what each change does to that one.
  claim @differs_only_by(old self, id, stop => stop.after(change))

  position = @stops.find_where(stop => stop.id == id) else return
  @stops[position].apply(change)
}

// Adds a stop just before the bus home.
pub fn Route.add(edit self, name: Str, kind: Kind, guess: WalkSeconds) {
  require not kind.is_at_bus()
  spec place = old @stops.size - 1
  claim identical(@stops.without(place), old @stops) and @next_id > old @next_id
  claim @stops[place] == Stop { id: old @next_id, name, kind, guess, stay: kind.usual_stay }

  // It counts in the day at once, and has yet to be timed and checked. The claim above takes that
  // from Stop's defaults, just as the code does, so only this one would catch a wrong default.
  claim @keeps(old @next_id) and @stops[place].timing is none and @stops[place].answers.is_empty()

  @stops.insert(@stops.size - 1, Stop { id: @next_id, name, kind, guess, stay: kind.usual_stay })
  @next_id += 1
}

// Puts a stop just before another. Neither end moves, and nothing comes before the drop-off.
pub fn Route.move(edit self, id: StopId, before: StopId) {
  claim is_permutation(@stops, old @stops) and @next_id == old @next_id

  // The others keep their order.
  claim every was_at in 0..@stops.size {
    every is_at in 0..@stops.size {
      if (old @stops)[was_at].id == id and @stops[is_at].id == id {
        identical(@stops.without(is_at), (old @stops).without(was_at))
      }
    }
  }

  spec can_move = any stop in old @stops { stop.id == id and not stop.kind.is_at_bus() }
  spec has_place = before != id and any stop in (old @stops)[1..] { stop.id == before }
  claim if can_move and has_place {
    any i in 1..@stops.size { @stops[i - 1].id == id and @stops[i].id == before }
  } else {
    identical(self, old self)
  }

  from = @stops.find_where(stop => stop.id == id) else return
  to = @stops.find_where(stop => stop.id == before) else return
  if @stops[from].kind.is_at_bus() or to == 0 { return }

  moved = @stops.remove(from)
  @stops.insert(if from < to { to - 1 } else { to }, moved)
}

// Only a stop that has been dropped can be deleted.
pub fn Route.delete(edit self, id: StopId) {
  claim identical(@stops, (old @stops).filter(stop => stop.id != id or not stop.is_dropped))
  claim @next_id == old @next_id

  // So the class makes the same stops.
  claim identical(@kept(), (old self).kept())

  position = @stops.find_where(stop => stop.id == id and stop.is_dropped) else return
  _ = @stops.remove(position)
}
