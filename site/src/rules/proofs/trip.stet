// Facts about sums, which the lemmas in trip.stet use.
part of trip

proof fn longer_stops_make_a_longer_day(short: [Row], long: [Row]) {
  require short.size == long.size
  require every i in 0..short.size { short[i].cost.total() <= long[i].cost.total() }
  claim short.sum(row => row.cost.total()) <= long.sum(row => row.cost.total())

  if short.size > 0 { longer_stops_make_a_longer_day(short[1..], long[1..]) }
}

proof fn rows_cover_the_route(trip: Trip, now: Moment, rows: [Row]) {
  spec kept = trip.route.stops.filter(stop => not stop.is_dropped)

  require rows.size == kept.size
  require every i in 0..rows.size { rows[i].cost.total() == trip.minutes_for(kept[i], now) }

  claim rows.sum(row => row.cost.total())
    == trip.route.stops.sum(stop => trip.minutes_for(stop, now))

  prove rows.sum(row => row.cost.total()) == kept.sum(stop => trip.minutes_for(stop, now))
}
