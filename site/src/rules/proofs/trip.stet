// Facts about sums, which the lemmas in trip.stet use.
part of trip

proof fn longer_stops_make_a_longer_day(short: [Row], long: [Row]) {
  require short.size == long.size
  require every i in 0..short.size { short[i].cost.total() <= long[i].cost.total() }
  claim short.sum(row => row.cost.total()) <= long.sum(row => row.cost.total())

  if short.size > 0 { longer_stops_make_a_longer_day(short[1..], long[1..]) }
}

// Each of the first `n` walks is in a leg by then, or is on its way to the next one.
proof fn walking_is_counted_or_carried(route: Route, all: [Leg], n: Int) {
  require route.was_timed_in_order() and 0 <= n <= route.stops.size
  require identical(all.map(leg => leg.stop), route.kept())
  require every leg in all { leg.leads_to(leg.stop, route.above(leg.stop.id)) }

  spec first = route.stops[..n]
  spec counted = all[..first.count(stop => not stop.is_dropped)].sum(leg => leg.total_seconds())
  spec carried = goes_by(first, first.last()?.id).sum(stop => Int(stop.her_seconds()))
  claim counted + carried == first.sum(stop => Int(stop.her_seconds()))

  if n > 0 {
    walking_is_counted_or_carried(route, all, n - 1)
    (stop, above) = (route.stops[n - 1], route.stops[..n - 1])
    place = above.count(it => not it.is_dropped)
    prove identical(first[..n - 1], above)
    prove identical(route.above(stop.id), above)
    prove stop.is_dropped or identical(all[place].stop, stop)
    prove stop.is_dropped or all[place].leads_to(stop, above)
  }
}
