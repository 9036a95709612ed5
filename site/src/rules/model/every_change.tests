// A plain model of the offers, which finds them by trying every change on the model of a trip.
import random
import ../pace { Pace }
import ../offers { offers_for }
import ../sample { lunch, toilets }
import ../trip { Trip }
import ./dry_runs { compare }
import ./plain { Model, Place, Visit, can_leave, is_an_end }
import ./steps { Id, Offset, Step, take_step }

data PlainOffer { kind: Text, id: Int?, minutes: Int, spare: Int }

// This is none if they'd miss the bus or a booking.
fn time_to_spare(visits: [Visit], bus: Int) -> Int? {
  if not can_leave(visits, visits[0].leave(570), bus: bus) { return none }
  var minute = 570
  for visit in visits { minute = visit.leave(minute) }
  bus - minute
}

fn best_cut(visits: [Visit], at: Int, place: Place, bus: Int) -> PlainOffer? {
  var tried: List<Visit> = copy visits, best: PlainOffer? = none
  for minutes in 1..=place.stay / 2 {
    tried[at].there -= 1
    spare = time_to_spare(tried, bus) else continue
    if spare > (best?.spare else -1) {
      best = PlainOffer { kind: "cut", id: place.id, minutes, spare }
    }

    if spare >= 10 { break }
  }

  best
}

fn nearest_rebooking(visits: [Visit], at: Int, place: Place, bus: Int) -> PlainOffer? {
  times = [place.starts_at, place.out_by].filter_map(it => it)
  if times.is_empty() { return none }

  var tried: List<Visit> = copy visits
  for distance in 5..1440 by 5 {
    for minutes in [distance, -distance] {
      if times.any(it => not (0 <= it + minutes < 1440)) { continue }
      tried[at].starts_at = place.starts_at.map(it => it + minutes)
      tried[at].out_by = place.out_by.map(it => it + minutes)
      spare = time_to_spare(tried, bus) else continue
      return PlainOffer { kind: "rebook", id: place.id, minutes, spare }
    }
  }

  none
}

fn plain_offers(model: Model, pace: Pace, bus: Int) -> List<PlainOffer> {
  visits = model.visits(pace)
  if time_to_spare(visits, bus) is not none { return [] }

  var found = List<PlainOffer?>()
  places = model.places.filter(place => not place.is_dropped)
  for at, place in places { found.push(best_cut(visits, at, place, bus)) }
  for place in places {
    is_booked = place.starts_at is not none or place.out_by is not none
    is_needed = is_an_end(place.id) or place.id == toilets or place.id == lunch
    if is_needed or is_booked or model.leg?.to == place.id { continue }
    var tried = copy model
    tried.places[model.position(place.id) else panic("there's no such place")].is_dropped = true
    spare = time_to_spare(tried.visits(pace), bus) else continue
    found.push(PlainOffer { kind: "drop", id: place.id, minutes: 0, spare })
  }

  for at, place in places { found.push(nearest_rebooking(visits, at, place, bus)) }
  for minutes in 0..1440 by 5 {
    if time_to_spare(visits, minutes) is some(spare) and spare >= 10 {
      found.push(PlainOffer { kind: "bus", id: none, minutes, spare })
      break
    }
  }

  found.filter_map(it => it)
}

fn real_offers(trip: Trip, now: Moment) -> List<PlainOffer> {
  offers_for(trip, now).map(offer => {
    spare = offer.spare
    match offer.change {
      :cut(stop, stay) => PlainOffer { kind: "cut", id: stop.id, minutes: stop.stay - stay, spare }
      :drop(stop) => PlainOffer { kind: "drop", id: stop.id, minutes: 0, spare }
      :rebook(stop, _, minutes) => PlainOffer { kind: "rebook", id: stop.id, minutes, spare }
      :move_bus(minutes) => PlainOffer { kind: "bus", id: none, minutes, spare }
    }
  })
}

// One change seldom mends a day that's drawn freely, so each time here is near when they'd be
// there.
test "the offers are just those that trying every change finds" (seed: u64) {
  set_time_limit(120s)
  var dice = random.new(seed), now = Moment.from_ms(1_000_000_000)
  var trip = sample.unwalked(), model = Model {}
  for _ in 0..8 {
    rows = trip.timetable(now).rows
    row = rows[dice.below(rows.size - 1)]
    id = Id.of(row.stop.id) else continue
    starts_at = Offset.of(row.arrive() - 570 + dice.below(31) - 15)
    steps: List<Step> = match dice.below(8) {
      0 | 1 => [:book(id, starts_at, none)]
      2 => [:book(id, none, Offset.of(row.leave() - 570 + dice.below(21) - 12))]
      3 => [:book(id, starts_at, Offset.of(row.cost.queues + row.cost.stay + dice.below(12) - 3))]
      4 => [:enter_time(id, dice.below(900)), :stay(id, dice.below(41))]
      5 => [:set_off(id), :wait(dice.below(900))]
      6 => [:drop(id)]
      else => [:add]
    }

    for step in steps {
      take_step(edit trip, edit now, step)
      model.step(step)
    }

    compare(trip, now, model)
    var hurried = copy trip
    hurried.bus = trip.timetable(now).finish + dice.below(41) - 15
    expect real_offers(hurried, now) == plain_offers(model, trip.pace, hurried.bus)
  }
}
