// All that's saved about a dry run, and the steps of walking it. The ids that come here may be out
// of date, since another tab can change the trip, so a step that no longer applies does nothing.
import json { Json }
import ./bookings { MinuteOfDay }
import ./legs { Leg, walks_taken_on_spec, seconds_of, walks_taken_on }
import ./pace { Pace, WalkSeconds }
import ./route { Route, drop_off_id }
import ./stops { Change, Kind, Stop, StopId, Timing }
import ./stopwatch { Stopwatch }
import ./timetable { Cost, Row, Timetable, cost_of, plan }

part proofs/trip

// `opened` is the stop that she's looking at, which needn't be the one that she's walking to.
// Her measurements can be changed only by the steps in this file.
pub type Trip {
  pub place: Text,
  pub start: MinuteOfDay,
  pub bus: MinuteOfDay,
  pub readonly route: Route,
  pub pace: Pace = Pace {},
  pub readonly opened: StopId = drop_off_id,
  pub readonly stopwatch: Stopwatch? = none,
  pub is_example: Bool = false,
}
  // A walk that's being timed can always be finished, since its stop is still on the route.
  claim if @stopwatch is some(watch) {
    any stop in @route.stops { stop.id == watch.to and not stop.is_dropped }
  }
  // No step leaves her at a stop that isn't on the route.
  claim every method {
    if (old @route).keeps(old @opened) { @route.keeps(@opened) }
  }

pub Trip is Json

pub fn Trip.new(place: Str, start: MinuteOfDay, bus: MinuteOfDay) -> Trip {
  Trip { place, start, bus, route: Route() }
}

pub fn Trip.open(edit self, id: StopId) {
  claim identical(self, Trip {
    ..old self,
    opened: if @route.keeps(id) { id } else { old @opened },
  })

  if @route.find(id) is some(stop) and not stop.is_dropped { @opened = id }
}

// If the stop that she opened has been dropped, this is the one that comes next. In an older saved
// trip it may have been deleted too, and then this is the drop-off.
pub fn Trip.open_stop(self) -> Stop {
  claim never panics
  claim @route.stops.has(result) and not result.is_dropped
  claim if @route.keeps(@opened) { result.id == @opened }

  position = @route.stops.find_where(stop => stop.id == @opened) else 0
  @route.stops[position..].first_where(stop => not stop.is_dropped)
    else panic("the bus home is never dropped")
}

pub fn Trip.is_timing(self, id: StopId) -> Bool { @stopwatch?.to == id }

// An earlier timing of this leg stands until the new one is finished.
pub fn Trip.set_off(edit self, id: StopId, now: Moment) {
  claim identical(@route, old @route)
  claim if old @stopwatch is none and @route.keeps(id) {
    started = Stopwatch { from: @route.before(id)?.id, to: id, banked: 0, since: now }
    identical(self, Trip { ..old self, stopwatch: started, opened: id })
  } else {
    identical(self, old self)
  }

  stop = @route.find(id) else return
  if stop.is_dropped or @stopwatch is not none { return }
  @stopwatch = Stopwatch { from: @route.before(id)?.id, to: id, since: now }
  @opened = id
}

// Carries on from a timing that was ended too soon.
pub fn Trip.keep_timing(edit self, id: StopId, now: Moment) {
  claim identical(self, Trip { ..old self, stopwatch: @stopwatch })
  claim if old @stopwatch is none and @route.keeps(id) and @route.find(id)?.timing is some(was) {
    @stopwatch is some(watch)
      and watch.to == id
      and watch.from == was.from
      and watch.seconds(now) == was.seconds
      and watch.since == now
  } else {
    @stopwatch == old @stopwatch
  }

  stop = @route.find(id) else return
  timing = stop.timing else return
  if stop.is_dropped or @stopwatch is not none { return }
  @stopwatch = Stopwatch { from: timing.from, to: id, banked: timing.seconds * 1000, since: now }
}

pub fn Trip.pause(edit self, now: Moment) {
  claim identical(self, Trip { ..old self, stopwatch: @stopwatch })

  if edit @stopwatch is some(watch) { watch.pause(now) }
}

pub fn Trip.resume(edit self, now: Moment) {
  claim identical(self, Trip { ..old self, stopwatch: @stopwatch })

  if edit @stopwatch is some(watch) { watch.resume(now) }
}

// Her arrival at a stop put the timing `later` in the place of `earlier`.
pub data Retiming { id: StopId, earlier: Timing, later: Timing }

// If this replaces a time, it returns what she needs to get that back.
pub fn Trip.arrive(edit self, id: StopId, now: Moment) -> ignorable Retiming? {
  claim if old @stopwatch is some(was) and was.to == id and was.seconds(now) > 0 {
    timing = Timing { seconds: was.seconds(now), from: was.from }
    @route.differs_only_by(old @route, id, stop => Stop { ..stop, timing })
      and identical(self, Trip { ..old self, route: @route, stopwatch: none })
      and result
        == (old @route).find(id)?.timing.map(earlier => Retiming { id, earlier, later: timing })
  } else {
    identical(self, old self) and result is none
  }

  claim if result is some(retiming) { @can_take_back(retiming) }

  watch = try @stopwatch
  seconds = watch.seconds(now)

  // A walk of under a second is a double tap on the button.
  if watch.to != id or seconds == 0 { return none }
  (earlier, later) = (@route.find(id)?.timing, Timing { seconds, from: watch.from })
  @route.change(id, :time(later))
  @stopwatch = none
  Retiming { id, earlier: try earlier, later }
}

pub fn Trip.can_take_back(self, retiming: Retiming) -> Bool {
  @stopwatch is none and @route.find(retiming.id)?.timing == retiming.later
}

// This returns false if that time has changed again, or a stopwatch is on.
pub fn Trip.take_back(edit self, retiming: Retiming) -> Bool {
  spec stands = any stop in (old @route).stops {
    stop.id == retiming.id and stop.timing == retiming.later
  }

  claim result == (stands and old @stopwatch is none)
  claim if result {
    @route.differs_only_by(old @route, retiming.id, stop => Stop {
      ..stop,
      timing: retiming.earlier,
    }) and identical(self, Trip { ..old self, route: @route })
  } else {
    identical(self, old self)
  }

  if not @can_take_back(retiming) { return false }
  @route.change(retiming.id, :time(retiming.earlier))
  true
}

// `asked` is the stopwatch that she was asked about. Another tab may have begun a new walk since.
pub fn Trip.cancel_timing(edit self, asked: Stopwatch) {
  claim identical(self, Trip { ..old self, stopwatch: @stopwatch })
  claim if old @stopwatch == asked { @stopwatch is none } else { @stopwatch == old @stopwatch }

  if @stopwatch == asked { @stopwatch = none }
}

// Records a walk that she timed some other way.
pub fn Trip.enter_time(edit self, id: StopId, seconds: WalkSeconds) {
  spec entered = Timing { seconds, from: (old @route).before(id)?.id }
  claim @route.differs_only_by(old @route, id, stop => Stop { ..stop, timing: entered })

  // A stopwatch that's on another leg runs on.
  spec stopwatch = if (old @stopwatch)?.to == id { none } else { old @stopwatch }
  claim identical(self, Trip { ..old self, route: @route, stopwatch })

  timing = Timing { seconds, from: @route.before(id)?.id }
  @route.change(id, :time(timing))
  if @is_timing(id) { @stopwatch = none }
}

// Her walk to the bus home would be `seconds`, in place of any time that it has.
pub data WayBack { seconds: WalkSeconds, replaces: WalkSeconds? }

// This is none if a walk out hasn't been timed, or they come to over 24 hours.
pub fn Trip.way_back(self) -> WayBack? {
  spec has_guess = any stop in @route.stops[..@route.stops.size - 1] {
    not stop.is_dropped and stop.timing is none
  }

  claim (result is none) == (has_guess or @route.walk_out() > 24 * 60 * 60)
  claim if result is some(way) {
    way.seconds == @route.walk_out() and way.replaces == @route.bus_home().timing?.seconds
  }

  if not @route.untimed_out().is_empty() { return none }
  seconds = try WalkSeconds.of(@route.walk_out())
  WayBack { seconds, replaces: @route.bus_home().timing?.seconds }
}

// `agreed` is what she agreed to. This returns false if another tab has since changed either of its
// times, added a stop that isn't timed, or started a stopwatch.
pub fn Trip.go_same_way_back(edit self, agreed: WayBack) -> Bool {
  claim result == (old @stopwatch is none and (old self).way_back() == agreed)

  spec home = (old @route).bus_home().id
  claim if result {
    timing = Timing { seconds: agreed.seconds, from: (old @route).before(home)?.id }
    agreed.seconds == (old @route).walk_out()
      and @route.differs_only_by(old @route, home, stop => Stop { ..stop, timing })
      and identical(self, Trip { ..old self, route: @route })
  } else {
    identical(self, old self)
  }

  // It's made of nothing but times that she walked or typed.
  spec out = (old @route).legs()[..(old @route).legs().size - 1]
  claim if result {
    every leg in out {
      leg.stop.timing is not none and every stop in leg.taken_on { stop.timing is not none }
    }
  }

  if @stopwatch is not none or @way_back() != agreed { return false }
  @enter_time(@route.bus_home().id, agreed.seconds)
  true
}

// She says that this walk takes about as long from where it now begins.
pub fn Trip.vouch_for(edit self, id: StopId) {
  spec from = (old @route).before(id)?.id
  claim @route.differs_only_by(old @route, id, stop => Stop {
    ..stop,
    timing: stop.timing.map(it => Timing { ..it, from }),
  })

  claim identical(self, Trip { ..old self, route: @route })

  timing = @route.find(id)?.timing else return
  @route.change(id, :time(Timing { ..timing, from: @route.before(id)?.id }))
}

pub fn Trip.change_stop(edit self, id: StopId, change: Change) {
  require change is not :drop
  claim @route.differs_only_by(old @route, id, stop => stop.after(change))
  claim identical(self, Trip { ..old self, route: @route })

  @route.change(id, change)
}

pub fn Trip.add_stop(edit self, name: Str, kind: Kind, guess: WalkSeconds) {
  require not kind.is_at_bus()
  claim identical(self, Trip { ..old self, route: @route })

  @route.add(name, kind, guess)
}

pub fn Trip.move_stop(edit self, id: StopId, before: StopId) {
  claim identical(self, Trip { ..old self, route: @route })

  @route.move(id, before)
}

pub fn Trip.delete_stop(edit self, id: StopId) {
  claim identical(self, Trip { ..old self, route: @route })

  @route.delete(id)
}

// The stop that she's walking to can't be dropped, since that would lose the walk so far.
pub fn Trip.drop_stop(edit self, id: StopId) {
  claim @is_after_dropping(old self, id)

  if @is_timing(id) { return }
  @route.change(id, :drop)
  @opened = @open_stop().id
}

// Whether this is the trip that it was, but for the mark on that stop, if it could be dropped. She
// has moved on only if the stop that she was at has gone.
pub spec fn Trip.is_after_dropping(self, was: Trip, id: StopId) -> Bool {
  if was.stopwatch?.to == id { return identical(self, was) }
  opened = if @route.keeps(was.opened) { was.opened } else { @opened }
  identical(self, Trip { ..was, route: @route, opened })
    and @route.differs_only_by(was.route, id, stop => Stop {
      ..stop,
      is_dropped: stop.kind is not (:drop_off | :bus_home),
    })
}

// Whether this is the trip that it was, but with this route and this bus.
pub spec fn Trip.is_replanned(self, was: Trip, route: Route, bus: MinuteOfDay) -> Bool {
  identical(self, Trip { ..was, route, bus })
}

// Her seconds for the leg that's under way, if she were to arrive now. The stopwatch has the whole
// of it, unless it was started at a stop that has since been dropped.
pub fn Trip.so_far(self, watch: Stopwatch, now: Moment) -> Size {
  spec taken_on = walks_taken_on_spec(@route.above(watch.to), watch.from)
  claim result == watch.seconds(now) + taken_on.sum(stop => Int(stop.her_seconds()))

  watch.seconds(now) + seconds_of(walks_taken_on(@route.above(watch.to), watch.from))
}

// A leg that's under way counts for as long as it was expected to take, or has taken if that's
// longer. So she hears of a missed bus while she's still walking.
pub fn Trip.timetable(self, now: Moment) -> Timetable {
  claim if @stopwatch is none { result == plan(@route.legs(), @pace, @start, @bus) }

  // Walking or not, the day has a row for each stop that's kept.
  spec planned = @route.legs()
  claim result.start == @start and result.bus == @bus and result.rows.size == planned.size
  claim every i in 0..planned.size {
    @stopwatch?.to == planned[i].stop.id or result.rows[i].is_for(planned[i], @pace)
  }

  // Every row has its stop just as it's saved, so a walk that isn't finished never passes for one
  // that has been timed, or clears a flag.
  claim every i in 0..planned.size { identical(result.rows[i].stop, planned[i].stop) }

  // The leg that's under way differs only in its walk.
  claim every i in 0..planned.size {
    result.rows[i].cost.is_for(planned[i].stop, result.rows[i].her_seconds, @pace)
  }

  claim every i in 0..planned.size {
    if @stopwatch is some(watch) and watch.to == planned[i].stop.id {
      result.rows[i].her_seconds == max(planned[i].her_seconds_spec(), @so_far(watch, now))
    }
  }

  var all = @route.legs()
  if @stopwatch is some(watch)
      and edit all.first_where(it => it.stop.id == watch.to) is some(leg)
      and @so_far(watch, now) > leg.her_seconds() {
    // It has run over, so it counts as it would if she arrived now. The stopwatch may have been
    // started somewhere else than the old walk was, and then takes on other walks.
    leg.own_seconds = watch.seconds(now)
    leg.taken_on = walks_taken_on(@route.above(watch.to), watch.from)
  }

  prove every later in 0..planned.size {
    every earlier in 0..later { planned[earlier].stop.id != planned[later].stop.id }
  }

  prove every i in 0..all.size {
    if @stopwatch is some(watch) and watch.to == planned[i].stop.id {
      all[i].her_seconds_spec() == max(planned[i].her_seconds_spec(), @so_far(watch, now))
    }
  }

  plan(all, @pace, @start, @bus)
}

// What a leg and its stop add to the day, apart from any waiting.
pub spec fn Trip.minutes_for(self, leg: Leg, now: Moment) -> Int {
  hers = if @stopwatch is some(watch) and watch.to == leg.stop.id {
    taken_on = walks_taken_on_spec(@route.above(watch.to), watch.from)
    max(leg.her_seconds_spec(), watch.seconds(now) + taken_on.sum(stop => Int(stop.her_seconds())))
  } else {
    leg.her_seconds_spec()
  }

  (hers * @pace.stretch_percent).ceil_div(60 * 100)
    + leg.stop.queues().sum(queue => queue.minutes(@pace))
    + leg.stop.stay
    + @pace.head_count_minutes()
}

pub proof fn the_day_is_the_sum_of_the_saved_stops(trip: Trip, now: Moment) {
  require trip.timetable(now) returns _

  spec minutes = trip.route.legs().sum(leg => trip.minutes_for(leg, now))
  spec waiting = trip.timetable(now).rows.sum(row => Int(row.cost.wait))
  claim trip.timetable(now).finish == trip.start + minutes + waiting

  (all, rows) = (trip.route.legs(), trip.timetable(now).rows)
  prove every i in 0..rows.size {
    rows[i].cost.total() == trip.minutes_for(all[i], now) + rows[i].cost.wait
  }
}

// If she timed the route in its order, all of her walking counts once, whichever stops are dropped.
pub proof fn no_drop_loses_her_walking(trip: Trip, now: Moment) {
  require trip.route.was_timed_in_order() and trip.stopwatch is none
  require trip.timetable(now) returns _

  spec walked = trip.route.stops.sum(stop => Int(stop.her_seconds()))
  claim trip.timetable(now).rows.sum(row => Int(row.her_seconds)) == walked

  (all, rows) = (trip.route.legs(), trip.timetable(now).rows)
  prove every i in 0..rows.size { rows[i].her_seconds == all[i].her_seconds_spec() }
  walking_is_counted_or_carried(trip.route, all, trip.route.stops.size)
}

// The way back has her seconds from each row of the timetable but the last, and nothing else.
pub proof fn the_way_back_is_the_timetables_way_out(trip: Trip, now: Moment) {
  require trip.stopwatch is none
  require trip.timetable(now) returns _ and trip.route.walk_out() returns _

  spec rows = trip.timetable(now).rows
  claim trip.route.walk_out() == rows[..rows.size - 1].sum(row => Int(row.her_seconds))

  all = trip.route.legs()
  prove every i in 0..rows.size { rows[i].her_seconds == all[i].her_seconds_spec() }
}

// `turn` is the position of the last stop that's kept before the bus home.
pub proof fn the_way_back_has_each_walk_out_once(route: Route, turn: Int) {
  require 0 <= turn < route.stops.size - 1 and not route.stops[turn].is_dropped
  require every i in turn + 1..route.stops.size - 1 { route.stops[i].is_dropped }
  require route.walk_out() returns _

  spec out = route.stops[..turn + 1]
  spec walked = out.sum(stop => Int(stop.her_seconds()))
  spec kept = out.sum(stop => if stop.is_dropped { 0 } else { Int(stop.her_seconds()) })

  // It misses no kept stop's walk, repeats none, and has nothing from beyond the turn.
  claim kept <= route.walk_out() <= walked

  // If she timed them in order, it has the dropped stops' walks too.
  claim if route.began_in_order(turn + 1) { route.walk_out() == walked }

  all = route.legs()
  prove out.count(stop => not stop.is_dropped) == all.size - 1
  no_walk_is_counted_twice(route, all, turn + 1, none)
  if route.began_in_order(turn + 1) { walking_is_counted_or_carried(route, all, turn + 1) }
}

// Nothing calls this. It's a function only because a claim can't make a call that edits.
pub fn putting_back_restores_the_day(trip: Trip, id: StopId, now: Moment) -> Bool {
  claim if trip.route.keeps(id) { result }

  var restored = copy trip
  restored.drop_stop(id)
  restored.change_stop(id, :restore)
  prove if trip.route.keeps(id) { identical(restored.route.stops, trip.route.stops) }
  prove if trip.route.keeps(id) { identical(restored.route, trip.route) }
  restored.timetable(now) == trip.timetable(now)
}

// Once she has been told on a leg that they'd be late, walking on never takes it back.
pub proof fn walking_on_never_shortens_the_day(trip: Trip, earlier: Moment, later: Moment) {
  require earlier <= later
  require trip.timetable(earlier) returns _ and trip.timetable(later) returns _
  claim trip.timetable(earlier).finish <= trip.timetable(later).finish
  claim if trip.timetable(later).keeps_bookings() { trip.timetable(earlier).keeps_bookings() }

  (short, long) = (trip.timetable(earlier).rows, trip.timetable(later).rows)
  prove every i in 0..short.size { short[i].her_seconds <= long[i].her_seconds }
  prove every i in 0..short.size { short[i].cost.walk <= long[i].cost.walk }
  longer_walks_never_help(trip.timetable(earlier), trip.timetable(later))
}

pub proof fn moving_the_bus_delays_nobody(trip: Trip, moved: Trip, now: Moment) {
  require moved.is_replanned(trip, trip.route, moved.bus)
  require moved.timetable(now) returns _
  claim if trip.timetable(now) returns was {
    day = moved.timetable(now)
    day.finish <= was.finish and (day.keeps_bookings() or not was.keeps_bookings())
  }

  if not (trip.timetable(now) returns _) { return }
  (after, before) = (moved.timetable(now).rows, trip.timetable(now).rows)
  prove every i in 0..after.size { after[i].her_seconds == before[i].her_seconds }
  prove every i in 0..after.size { after[i].cost.walk == before[i].cost.walk }
  longer_walks_never_help(moved.timetable(now), trip.timetable(now))
}

pub proof fn rows_have_the_saved_plans(trip: Trip, now: Moment) {
  require trip.timetable(now) returns _
  claim every row in trip.timetable(now).rows {
    every stop in trip.route.stops {
      stop.id != row.stop.id or (stop.stay == row.stop.stay and stop.booking == row.stop.booking)
    }
  }

  (all, rows) = (trip.route.legs(), trip.timetable(now).rows)
  prove every i in 0..rows.size { identical(all[i].stop, trip.route.kept()[i]) }
  prove every kept in trip.route.kept() {
    any stop in trip.route.stops { identical(stop, kept) }
  }
}
