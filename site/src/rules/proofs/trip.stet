// Facts about sums, which the lemmas in trip.stet use.
part of trip

proof fn longer_stops_make_a_longer_day(short: [Row], long: [Row]) {
  require short.size == long.size
  require every i in 0..short.size { short[i].cost.total() <= long[i].cost.total() }
  claim short.sum(row => row.cost.total()) <= long.sum(row => row.cost.total())

  if short.size > 0 { longer_stops_make_a_longer_day(short[1..], long[1..]) }
}
