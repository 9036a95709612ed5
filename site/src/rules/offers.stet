// The offers: single changes that would each get a late class to every booking, and onto the bus.
import ./bookings { Booking, MinuteOfDay }
import ./stops { StayMinutes, Stop }
import ./timetable { Row, Timetable, comfortable_minutes, longer_walks_never_help }
import ./trip { Trip }

part proofs/offers

// `later_by` is in minutes, and is negative if the new booking is earlier.
pub type OfferedChange =
  | cut(Stop, StayMinutes)
  | drop(Stop)
  | rebook(Stop, Booking, later_by: Int)
  | move_bus(MinuteOfDay)

// `spare` is how many minutes the class would then have in hand for the bus.
pub data Offer { change: OfferedChange, spare: Int }

pub fn offers_for(trip: Trip, now: Moment) -> List<Offer> {
  // Each has been tried out, and `try_out` claims that none leaves them late for the bus.
  claim every offer in result { try_out(offer.change, trip, now)?.spare == offer.spare }
  claim every offer in result { is_fair(offer.change, trip, trip.timetable(now)) }

  // Only a late class is offered any. One that's late for just the bus always is, unless a later
  // bus would be tomorrow's.
  spec finish = trip.timetable(now).finish
  spec keeps_bookings = trip.timetable(now).keeps_bookings()
  claim if keeps_bookings and finish <= trip.bus { result.is_empty() }
  claim if keeps_bookings and trip.bus < finish <= 23 * 60 + 45 { not result.is_empty() }

  day = trip.timetable(now)
  if day.is_on_time() { return [] }

  worth_trying(trip, day).filter_map(change => try_out(change, trip, now))
}

fn worth_trying(trip: Trip, day: Timetable) -> List<OfferedChange> {
  proved require not day.is_on_time()
  claim every change in result { is_fair(change, trip, day) }
  claim if day.keeps_bookings() and 0 <= day.finish <= 23 * 60 + 45 {
    result.last() is some(:move_bus(bus)) and day.finish <= bus
  }

  var changes = List<OfferedChange>()
  for i, row in day.rows {
    if shorter_stay(row, day.rows[i + 1..], day.spare_minutes()) is some(cut) { changes.push(cut) }
  }

  for row in day.rows {
    // Nobody is told to do without the toilets, lunch or what's booked.
    is_optional = row.stop.kind is :trail | :sight | :play and row.stop.booking.is_empty()
    if is_optional and not trip.is_timing(row.stop.id) { changes.push(:drop(row.stop)) }
  }

  for row in day.rows {
    if rebooking(row) is some(moved) { changes.push(moved) }
  }

  if day.keeps_bookings() and later_bus(day) is some(moved) { changes.push(moved) }

  changes
}

// Whether it asks no more of the class than it should.
spec fn is_fair(change: OfferedChange, trip: Trip, day: Timetable) -> Bool {
  match change {
    :cut(stop, stay) => stay < stop.stay <= stay * 2
      and any row in day.rows { identical(row.stop, stop) }
    :drop(stop) => stop.kind is not (:toilets | :lunch | :drop_off | :bus_home)
      and stop.booking.starts_at is none
      and stop.booking.out_by is none
      and trip.stopwatch?.to != stop.id
      and any row in day.rows { identical(row.stop, stop) }
    :rebook(stop, booking, later_by) => booking.is_later_by(stop.booking, later_by)
      and later_by % 5 == 0
      and later_by != 0
      and any row in day.rows { identical(row.stop, stop) }
    :move_bus(bus) => day.keeps_bookings() and bus > day.bus and bus % 5 == 0
  }
}

// A wait can use up what a change saves, and a drop changes the next leg too. So each change is
// tried out on a copy.
fn try_out(change: OfferedChange, trip: Trip, now: Moment) -> Offer? {
  claim if result is some(offer) { identical(offer.change, change) and offer.spare >= 0 }

  // A bus that waits for them always works.
  claim if change is :move_bus(bus)
      and trip.timetable(now) returns was
      and was.finish <= bus
      and was.keeps_bookings() {
    result is not none
  }

  var tried = copy trip
  change.apply(edit tried)
  day = tried.timetable(now)
  if change is :move_bus(_) {
    proof moving_the_bus_delays_nobody(trip, tried, now)
  }

  if day.is_on_time() { Offer { change, spare: day.spare_minutes() } } else { none }
}

// A stay is cut by no more than half, and by no more than it takes to be comfortable.
fn shorter_stay(row: Row, rest: [Row], spare: Int) -> OfferedChange? {
  (least, most) = (row.leave() - (try row.latest), row.stop.stay / 2)
  if not (0 < least <= most) { return none }

  // With a "Starts at" still to come, any more would only be spent in waiting for it.
  is_held_up = rest.any(it => it.stop.booking.starts_at is not none)
  cut = if is_held_up { least } else { (comfortable_minutes - spare).clamp(least, most) }
  :cut(row.stop, row.stop.stay - cut)
}

// A booking that they're late for has to move later, and one that holds them up, earlier.
fn rebooking(row: Row) -> OfferedChange? {
  claim if result is some(change) {
    change is :rebook(stop, booking, minutes)
      and identical(stop, row.stop)
      and booking.is_later_by(stop.booking, minutes)
      and minutes % 5 == 0
      and minutes != 0
  }

  later_by = if row.late_arriving() > 0 {
    up_to_five(row.late_arriving())
  } else if row.late_leaving() > 0 {
    up_to_five(row.late_leaving())
  } else if row.cost.wait > 0 and row.is_too_late() {
    -up_to_five(row.leave() - (try row.latest))
  } else {
    return none
  }

  :rebook(row.stop, try row.stop.booking.later_by(later_by), later_by)
}

fn up_to_five(minutes: Int) -> Int { minutes.ceil_div(5) * 5 }

// A bus is booked for a round five minutes.
fn later_bus(day: Timetable) -> OfferedChange? {
  :move_bus(try MinuteOfDay.of(up_to_five(day.finish + comfortable_minutes)))
}

// Whether it has done what it says to the trip, and nothing else.
spec fn OfferedChange.turns(self, was: Trip, mended: Trip) -> Bool {
  match self {
    :cut(stop, stay) => mended.route.differs_only_by(was.route, stop.id, it => Stop { ..it, stay })
      and mended.is_replanned(was, mended.route, was.bus)
    :drop(stop) => mended.is_after_dropping(was, stop.id)
    :rebook(stop, booking, _) => mended.route.differs_only_by(was.route, stop.id, it => Stop {
      ..it,
      booking: if it.kind.is_at_bus() { it.booking } else { booking },
    }) and mended.is_replanned(was, mended.route, was.bus)
    :move_bus(bus) => mended.is_replanned(was, was.route, bus)
  }
}

fn OfferedChange.apply(self, edit trip: Trip) {
  claim @turns(old trip, trip)

  match self {
    :cut(stop, stay) => trip.change_stop(stop.id, :stay(stay))
    :drop(stop) => trip.drop_stop(stop.id)
    :rebook(stop, booking, _) => trip.change_stop(stop.id, :book(booking))
    :move_bus(bus) => trip.bus = bus
  }
}

// Whether the two would read the same on a button. The rest of a stop, such as its note, may
// differ.
fn Offer.reads_as(self, other: Offer) -> Bool {
  claim if identical(self, other) { result }

  @spare == other.spare and match (@change, other.change) {
    (:cut(a, stay), :cut(b, other_stay)) => is_same_stop(a, b) and stay == other_stay
    (:drop(a), :drop(b)) => is_same_stop(a, b)
    (:rebook(a, _, minutes), :rebook(b, _, other_minutes)) =>
      is_same_stop(a, b) and a.booking == b.booking and minutes == other_minutes
    (:move_bus(bus), :move_bus(other_bus)) => bus == other_bus
    else => false
  }
}

fn is_same_stop(a: Stop, b: Stop) -> Bool { a.id == b.id and a.name == b.name }

// The trip may have changed since she was shown this, so it's carried out only if it would be
// offered now. This returns what was done.
pub fn Offer.carry_out(self, edit trip: Trip, now: Moment) -> OfferedChange? {
  claim (result is not none) == any offer in offers_for(old trip, now) { offer.reads_as(self) }
  claim if result is some(done) {
    done.turns(old trip, trip) and is_fair(done, old trip, (old trip).timetable(now))
  } else {
    identical(trip, old trip)
  }

  // Whatever was shown, they then keep the bus and every booking, with just that much to spare.
  claim if result is not none {
    day = trip.timetable(now)
    day.keeps_bookings() and day.finish <= day.bus and day.bus - day.finish == @spare
  }

  // It never drops a booked stop, or lengthens a stay.
  claim every i in 0..trip.route.stops.size {
    (was, stop) = ((old trip).route.stops[i], trip.route.stops[i])
    stop.stay <= was.stay and (stop.is_dropped == was.is_dropped or was.booking.is_empty())
  }

  offer = try offers_for(trip, now).first_where(it => it.reads_as(self))
  prove try_out(offer.change, trip, now)?.spare == offer.spare
  proof rows_have_the_saved_plans(trip, now)
  offer.change.apply(edit trip)
  offer.change
}
