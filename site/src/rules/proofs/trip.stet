// What's proved of a whole trip's day and its way back. The private lemmas at the end serve those.
part of trip

// What a leg and its stop add to the day, apart from any waiting.
pub spec fn Trip.minutes_for(self, leg: Leg, now: Moment) -> Int {
  hers = if @stopwatch is some(watch) and watch.to == leg.stop.id {
    taken_on = walks_taken_on_spec(@route.above(watch.to), watch.from)
    max(leg.her_seconds_spec(), watch.seconds(now) + taken_on.sum(stop => Int(stop.her_seconds())))
  } else {
    leg.her_seconds_spec()
  }

  (hers * @pace.stretch_percent).ceil_div(60 * 100)
    + leg.stop.queues().sum(queue => queue.minutes(@pace))
    + leg.stop.stay
    + @pace.head_count_minutes()
}

pub proof fn the_day_is_the_sum_of_the_saved_stops(trip: Trip, now: Moment) {
  require trip.timetable(now) returns _

  spec minutes = trip.route.legs().sum(leg => trip.minutes_for(leg, now))
  spec waiting = trip.timetable(now).rows.sum(row => Int(row.cost.wait))
  claim trip.timetable(now).finish == trip.start + minutes + waiting

  (all, rows) = (trip.route.legs(), trip.timetable(now).rows)
  prove every i in 0..rows.size {
    rows[i].cost.total() == trip.minutes_for(all[i], now) + rows[i].cost.wait
  }
}

// If she timed the route in its order, all of her walking counts once, whichever stops are dropped.
pub proof fn no_drop_loses_her_walking(trip: Trip, now: Moment) {
  require trip.route.was_timed_in_order() and trip.stopwatch is none
  require trip.timetable(now) returns _

  spec walked = trip.route.stops.sum(stop => Int(stop.her_seconds()))
  claim trip.timetable(now).rows.sum(row => Int(row.her_seconds)) == walked

  (all, rows) = (trip.route.legs(), trip.timetable(now).rows)
  prove every i in 0..rows.size { rows[i].her_seconds == all[i].her_seconds_spec() }
  walking_is_counted_or_carried(trip.route, all, trip.route.stops.size)
}

// The way back has her seconds from each row of the timetable but the last, and nothing else.
pub proof fn the_way_back_is_the_timetables_way_out(trip: Trip, now: Moment) {
  require trip.stopwatch is none
  require trip.timetable(now) returns _ and trip.route.walk_out() returns _

  spec rows = trip.timetable(now).rows
  claim trip.route.walk_out() == rows[..rows.size - 1].sum(row => Int(row.her_seconds))

  all = trip.route.legs()
  prove every i in 0..rows.size { rows[i].her_seconds == all[i].her_seconds_spec() }
}

// `turn` is the position of the last stop that's kept before the bus home.
pub proof fn the_way_back_has_each_walk_out_once(route: Route, turn: Int) {
  require 0 <= turn < route.stops.size - 1 and not route.stops[turn].is_dropped
  require every i in turn + 1..route.stops.size - 1 { route.stops[i].is_dropped }
  require route.walk_out() returns _

  spec out = route.stops[..turn + 1]
  spec walked = out.sum(stop => Int(stop.her_seconds()))
  spec kept = out.sum(stop => if stop.is_dropped { 0 } else { Int(stop.her_seconds()) })

  // It misses no kept stop's walk, repeats none, and has nothing from beyond the turn.
  claim kept <= route.walk_out() <= walked

  // If she timed them in order, it has the dropped stops' walks too.
  claim if route.began_in_order(turn + 1) { route.walk_out() == walked }

  all = route.legs()
  prove out.count(stop => not stop.is_dropped) == all.size - 1
  no_walk_is_counted_twice(route, all, turn + 1, none)
  if route.began_in_order(turn + 1) { walking_is_counted_or_carried(route, all, turn + 1) }
}

// Nothing calls this. It's a function only because a claim can't make a call that edits.
pub fn putting_back_restores_the_day(trip: Trip, id: StopId, now: Moment) -> Bool {
  claim if trip.route.keeps(id) { result }

  var restored = copy trip
  restored.drop_stop(id)
  restored.change_stop(id, :restore)
  prove if trip.route.keeps(id) { identical(restored.route.stops, trip.route.stops) }
  prove if trip.route.keeps(id) { identical(restored.route, trip.route) }
  restored.timetable(now) == trip.timetable(now)
}

// Once she has been told on a leg that they'd be late, walking on never takes it back.
pub proof fn walking_on_never_shortens_the_day(trip: Trip, earlier: Moment, later: Moment) {
  require earlier <= later
  require trip.timetable(earlier) returns _ and trip.timetable(later) returns _
  claim trip.timetable(earlier).finish <= trip.timetable(later).finish
  claim if trip.timetable(later).keeps_bookings() { trip.timetable(earlier).keeps_bookings() }

  (short, long) = (trip.timetable(earlier).rows, trip.timetable(later).rows)
  prove every i in 0..short.size { short[i].her_seconds <= long[i].her_seconds }
  prove every i in 0..short.size { short[i].cost.walk <= long[i].cost.walk }
  longer_walks_never_help(trip.timetable(earlier), trip.timetable(later))
}

// Each of the first `n` walks is in a leg by then, or is on its way to the next one.
proof fn walking_is_counted_or_carried(route: Route, all: [Leg], n: Int) {
  require 0 <= n <= route.stops.size and route.began_in_order(n)
  require identical(all.map(leg => leg.stop), route.kept())
  require every leg in all { leg.leads_to(leg.stop, route.above(leg.stop.id)) }

  spec first = route.stops[..n]
  spec counted = all[..first.count(stop => not stop.is_dropped)].sum(leg => leg.her_seconds_spec())
  spec carried = walks_taken_on_spec(first, first.last()?.id).sum(stop => Int(stop.her_seconds()))
  claim counted + carried == first.sum(stop => Int(stop.her_seconds()))

  if n > 0 {
    walking_is_counted_or_carried(route, all, n - 1)
    (stop, above) = (route.stops[n - 1], route.stops[..n - 1])
    place = above.count(it => not it.is_dropped)
    prove identical(first[..n - 1], above)
    prove identical(route.above(stop.id), above)
    prove stop.is_dropped or identical(all[place].stop, stop)
    prove stop.is_dropped or all[place].leads_to(stop, above)
  }
}

// In whatever order they were timed, each of the first `n` walks is counted or carried once at
// most, and a kept stop's is counted.
proof fn no_walk_is_counted_twice(route: Route, all: [Leg], n: Int, from: StopId?) {
  require 0 <= n <= route.stops.size
  require identical(all.map(leg => leg.stop), route.kept())
  require every leg in all { leg.leads_to(leg.stop, route.above(leg.stop.id)) }

  spec first = route.stops[..n]
  spec counted = all[..first.count(stop => not stop.is_dropped)].sum(leg => leg.her_seconds_spec())
  spec carried = walks_taken_on_spec(first, from).sum(stop => Int(stop.her_seconds()))
  claim counted + carried <= first.sum(stop => Int(stop.her_seconds()))
  claim counted >= first.sum(stop => if stop.is_dropped { 0 } else { Int(stop.her_seconds()) })

  if n > 0 {
    (stop, above) = (route.stops[n - 1], route.stops[..n - 1])
    no_walk_is_counted_twice(route, all, n - 1, from)
    no_walk_is_counted_twice(route, all, n - 1, legs.origin_spec(stop, above))
    place = above.count(it => not it.is_dropped)
    prove identical(route.above(stop.id), above)
    prove stop.is_dropped or identical(all[place].stop, stop)
  }
}
