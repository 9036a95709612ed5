// Facts that the lemmas in trip.stet use.
part of trip

spec fn differ_by_longer_walks(short: Timetable, long: Timetable) -> Bool {
  short.start == long.start
    and short.rows.size == long.rows.size
    and every i in 0..short.rows.size {
      (a, b) = (short.rows[i], long.rows[i])
      a.cost.walk <= b.cost.walk
        and a.stop.booking == b.stop.booking
        and a.cost == Cost { ..b.cost, walk: a.cost.walk, wait: a.cost.wait }
    }
}

proof fn longer_walks_never_help(short: Timetable, long: Timetable) {
  require differ_by_longer_walks(short, long)
  claim short.finish <= long.finish
  claim if long.keeps_bookings() { short.keeps_bookings() }

  // A wait can take up a longer walk, but never more than all of it.
  prove every i in 0..short.rows.size {
    short.rows[i].arrive() <= long.rows[i].arrive()
      and short.rows[i].leave() <= long.rows[i].leave()
  }
}

// Each of the first `n` walks is in a leg by then, or is on its way to the next one.
proof fn walking_is_counted_or_carried(route: Route, all: [Leg], n: Int) {
  require 0 <= n <= route.stops.size and route.began_in_order(n)
  require identical(all.map(leg => leg.stop), route.kept())
  require every leg in all { leg.leads_to(leg.stop, route.above(leg.stop.id)) }

  spec first = route.stops[..n]
  spec counted = all[..first.count(stop => not stop.is_dropped)].sum(leg => leg.her_seconds_spec())
  spec carried = walks_taken_on_spec(first, first.last()?.id).sum(stop => Int(stop.her_seconds()))
  claim counted + carried == first.sum(stop => Int(stop.her_seconds()))

  if n > 0 {
    walking_is_counted_or_carried(route, all, n - 1)
    (stop, above) = (route.stops[n - 1], route.stops[..n - 1])
    place = above.count(it => not it.is_dropped)
    prove identical(first[..n - 1], above)
    prove identical(route.above(stop.id), above)
    prove stop.is_dropped or identical(all[place].stop, stop)
    prove stop.is_dropped or all[place].leads_to(stop, above)
  }
}

// In whatever order they were timed, each of the first `n` walks is counted or carried once at
// most, and a kept stop's is counted.
proof fn no_walk_is_counted_twice(route: Route, all: [Leg], n: Int, from: StopId?) {
  require 0 <= n <= route.stops.size
  require identical(all.map(leg => leg.stop), route.kept())
  require every leg in all { leg.leads_to(leg.stop, route.above(leg.stop.id)) }

  spec first = route.stops[..n]
  spec counted = all[..first.count(stop => not stop.is_dropped)].sum(leg => leg.her_seconds_spec())
  spec carried = walks_taken_on_spec(first, from).sum(stop => Int(stop.her_seconds()))
  claim counted + carried <= first.sum(stop => Int(stop.her_seconds()))
  claim counted >= first.sum(stop => if stop.is_dropped { 0 } else { Int(stop.her_seconds()) })

  if n > 0 {
    (stop, above) = (route.stops[n - 1], route.stops[..n - 1])
    no_walk_is_counted_twice(route, all, n - 1, from)
    no_walk_is_counted_twice(route, all, n - 1, legs.origin_spec(stop, above))
    place = above.count(it => not it.is_dropped)
    prove identical(route.above(stop.id), above)
    prove stop.is_dropped or identical(all[place].stop, stop)
  }
}
