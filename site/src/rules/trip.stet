// All that's saved about a dry run, and the steps that edit its route. Its parts in trip/ time the
// walks and work out the day. The ids that come to any step may be out of date, since another tab
// can change the trip, so a step that no longer applies does nothing.
import json { Json }
import ./bookings { MinuteOfDay }
import ./legs { Leg, seconds_of, walks_taken_on, walks_taken_on_spec }
import ./pace { Pace, WalkSeconds }
import ./route { Route, drop_off_id }
import ./stops { Change, Kind, Stop, StopId, Timing }
import ./stopwatch { Stopwatch }
import ./timetable { Timetable, longer_walks_never_help, plan }

part trip/timing, trip/way_back, trip/day, proofs/trip

// `opened` is the stop that she's looking at, which needn't be the one that she's walking to.
// Her measurements can be changed only by the steps in this file and its parts.
pub type Trip {
  pub place: Text,
  pub start: MinuteOfDay,
  pub bus: MinuteOfDay,
  pub readonly route: Route,
  pub pace: Pace = Pace {},
  pub readonly opened: StopId = drop_off_id,
  pub readonly stopwatch: Stopwatch? = none,
  pub is_example: Bool = false,
}
  // A walk that's being timed can always be finished, since its stop is still on the route.
  claim if @stopwatch is some(watch) {
    any stop in @route.stops { stop.id == watch.to and not stop.is_dropped }
  }
  // No step leaves her at a stop that isn't on the route.
  claim every method {
    if (old @route).keeps(old @opened) { @route.keeps(@opened) }
  }

pub Trip is Json

pub fn Trip.new(place: Str, start: MinuteOfDay, bus: MinuteOfDay) -> Trip {
  Trip { place, start, bus, route: Route() }
}

pub fn Trip.open(edit self, id: StopId) {
  claim identical(self, Trip {
    ..old self,
    opened: if @route.keeps(id) { id } else { old @opened },
  })

  if @route.find(id) is some(stop) and not stop.is_dropped { @opened = id }
}

// If the stop that she opened has been dropped, this is the one that comes next. In an older saved
// trip it may have been deleted too, and then this is the drop-off.
pub fn Trip.open_stop(self) -> Stop {
  claim never panics
  claim @route.stops.has(result) and not result.is_dropped
  claim if @route.keeps(@opened) { result.id == @opened }

  position = @route.stops.find_where(stop => stop.id == @opened) else 0
  @route.stops[position..].first_where(stop => not stop.is_dropped)
    else panic("the bus home is never dropped")
}

pub fn Trip.is_timing(self, id: StopId) -> Bool { @stopwatch?.to == id }

pub fn Trip.change_stop(edit self, id: StopId, change: Change) {
  require change is not :drop
  claim @route.differs_only_by(old @route, id, stop => stop.after(change))
  claim identical(self, Trip { ..old self, route: @route })

  @route.change(id, change)
}

pub fn Trip.add_stop(edit self, name: Str, kind: Kind, guess: WalkSeconds) {
  require not kind.is_at_bus()
  claim identical(self, Trip { ..old self, route: @route })

  @route.add(name, kind, guess)
}

pub fn Trip.move_stop(edit self, id: StopId, before: StopId) {
  claim identical(self, Trip { ..old self, route: @route })

  @route.move(id, before)
}

pub fn Trip.delete_stop(edit self, id: StopId) {
  claim identical(self, Trip { ..old self, route: @route })

  @route.delete(id)
}

// The stop that she's walking to can't be dropped, since that would lose the walk so far.
pub fn Trip.drop_stop(edit self, id: StopId) {
  claim @is_after_dropping(old self, id)

  if @is_timing(id) { return }
  @route.change(id, :drop)
  @opened = @open_stop().id
}

// Whether this is the trip that it was, but for the mark on that stop, if it could be dropped. She
// has moved on only if the stop that she was at has gone.
pub spec fn Trip.is_after_dropping(self, was: Trip, id: StopId) -> Bool {
  if was.stopwatch?.to == id { return identical(self, was) }
  opened = if @route.keeps(was.opened) { was.opened } else { @opened }
  identical(self, Trip { ..was, route: @route, opened })
    and @route.differs_only_by(was.route, id, stop => Stop {
      ..stop,
      is_dropped: stop.kind is not (:drop_off | :bus_home),
    })
}

// Whether this is the trip that it was, but with this route and this bus. It's for the offers'
// claims, which can't build a Trip themselves.
pub spec fn Trip.is_replanned(self, was: Trip, route: Route, bus: MinuteOfDay) -> Bool {
  identical(self, Trip { ..was, route, bus })
}
