import ./pace { Pace }
import ./sample { pond, trail }

type Lateness = Int where 1 <= it <= 60

test "each offer leaves just the time to spare that it promises" (
  pace: Pace,
  late: Lateness,
  is_walking: Bool,
) {
  now = Moment.from_ms(1_000_000_000)
  var trip = sample.unwalked()
  trip.pace = pace
  if is_walking { trip.set_off(trail, now - 20m) }
  trip.bus = (trip.timetable(now).finish - late).clamp(0, 1439)

  for offer in offers_for(trip, now) {
    var mended = copy trip
    expect offer.carry_out(edit mended, now) == offer.change
    expect mended.timetable(now).spare_minutes() == offer.spare
    expect mended.timetable(now).verdict() != :missed
  }
}

test "the ways to make up two minutes, worked out by hand" {
  var trip = sample.unwalked()
  trip.add_stop("Swings", :play, 60)
  trip.bus = 12 * 60 + 28

  offered = offers_for(trip, Moment.from_ms(0)).map(offer => match offer.change {
    :cut(stop, stay) => "{stop.name} for {stay} leaves {offer.spare}"
    :drop(stop) => "No {stop.name} leaves {offer.spare}"
    :rebook(stop, _, later_by) => "{stop.name} moved by {later_by} leaves {offer.spare}"
    :move_bus(bus) => "A bus at {bus / 60}:{bus % 60} leaves {offer.spare}"
  })

  expect offered == [
    "Drop-off for 3 leaves 0",
    "Woodland trail for 5 leaves 3",
    "Frog pond for 8 leaves 5",
    "Lunch for 18 leaves 10",
    "Swings for 10 leaves 8",
    "No Woodland trail leaves 32",
    "No Frog pond leaves 27",
    "No Swings leaves 22",
    "A bus at 12:40 leaves 10",
  ]
}

test "a booking isn't offered a move that would take it past midnight" {
  (out_by, moves) = each((23 * 60 + 54, 1), (23 * 60 + 55, 0))
  var trip = sample.unwalked()
  trip.change_stop(pond, :book(Booking { starts_at: 10 * 60 + 47, out_by }))
  expect offers_for(trip, Moment.from_ms(0)).count(it => it.change is :rebook(_, _, _)) == moves
}

test "an offer isn't carried out once a leg has run on too long for it" {
  start = Moment.from_ms(0)
  var trip = sample.walked()
  trip.set_off(trail, start)
  was = copy trip
  for offer in offers_for(was, start) { expect offer.carry_out(edit trip, start + 30m) is none }
  expect trip == was
}
