// Single changes that would each get a late class onto the bus.
import ./bookings { MinuteOfDay }
import ./legs { Leg, goes_by }
import ./stops { StayMinutes, Stop, StopId }
import ./timetable { Row, Timetable, comfortable_minutes }
import ./trip { Trip, the_day_is_the_sum_of_the_saved_stops }

part proofs/rescues

pub type Remedy = shorten(Stop, StayMinutes) | drop(Stop) | later_bus(MinuteOfDay)

// `spare` is how many minutes the class would then have in hand.
pub data Rescue { remedy: Remedy, spare: Int }

pub fn rescues(trip: Trip, now: Moment) -> List<Rescue> {
  claim every rescue in result { rescue.spare >= 0 }
  claim every rescue in result { is_fair(rescue, trip, now) }

  // Only a late class is offered any. One always is, unless a later bus would be tomorrow's.
  spec finish = trip.timetable(now).finish
  claim if finish <= trip.bus { result.is_empty() }
  claim if trip.bus < finish <= 23 * 60 + 45 { not result.is_empty() }

  day = trip.timetable(now)
  if day.verdict() != :missed { return [] }

  var found = day.rows.filter_map(row => shorter_stay(day, row))
  for row in day.rows {
    // Nobody is told to do without the toilets or lunch.
    if row.stop.kind is :trail | :sight | :play and not trip.is_timing(row.stop.id) {
      found.push(Rescue { remedy: :drop(row.stop), spare: spare_without(trip, row.stop.id, now) })
    }
  }

  if later_bus(day) is some(rescue) { found.push(rescue) }

  found.filter(rescue => rescue.spare >= 0)
}

// Whether it asks no more of the class than it should, and promises just what it saves.
spec fn is_fair(rescue: Rescue, trip: Trip, now: Moment) -> Bool {
  day = trip.timetable(now)
  saved = rescue.spare - (day.bus - day.finish)
  match rescue.remedy {
    :shorten(stop, stay) => saved == stop.stay - stay
      and stay * 2 >= stop.stay
      and any row in day.rows { identical(row.stop, stop) }
    :drop(stop) => stop.kind is not (:toilets | :lunch | :drop_off | :bus_home)
      and trip.stopwatch?.to != stop.id
      and rescue.spare == spare_without(trip, stop.id, now)
      and any row in day.rows { identical(row.stop, stop) }
    :later_bus(bus) => saved == bus - day.bus and bus % 5 == 0
  }
}

// A drop changes the next leg too, so it's tried out on a copy.
fn spare_without(trip: Trip, id: StopId, now: Moment) -> Int {
  var tried = copy trip
  tried.drop_stop(id)
  tried.timetable(now).spare_minutes()
}

// A stay is cut by no more than half, and by no more than it takes to be comfortable.
fn shorter_stay(day: Timetable, row: Row) -> Rescue? {
  cut = min(comfortable_minutes - day.spare_minutes(), row.stop.stay / 2)
  stay = try StayMinutes.of(row.stop.stay - cut)
  Rescue { remedy: :shorten(row.stop, stay), spare: day.spare_minutes() + cut }
}

// A bus is booked for a round five minutes.
fn later_bus(day: Timetable) -> Rescue? {
  bus = try MinuteOfDay.of((day.finish + comfortable_minutes).ceil_div(5) * 5)
  Rescue { remedy: :later_bus(bus), spare: bus - day.finish }
}

// Whether it has done what it says to the trip, and nothing else.
spec fn Remedy.turns(self, was: Trip, mended: Trip) -> Bool {
  match self {
    :shorten(stop, stay) => mended.route.differs_only_by(was.route, stop.id, it => Stop {
      ..it,
      stay,
    }) and mended.is_replanned(was, mended.route, was.bus)
    :drop(stop) => mended.is_after_dropping(was, stop.id)
    :later_bus(bus) => mended.is_replanned(was, was.route, bus)
  }
}

pub fn Remedy.apply(self, edit trip: Trip) {
  claim @turns(old trip, trip)

  match self {
    :shorten(stop, stay) => trip.change_stop(stop.id, :stay(stay))
    :drop(stop) => trip.drop_stop(stop.id)
    :later_bus(bus) => trip.bus = bus
  }
}

// Each rescue leaves just the time to spare that it says. Nothing calls this. It's a function only
// because a claim can't make a call that edits.
pub fn keeps_its_promise(trip: Trip, now: Moment, choice: Size) -> Bool {
  claim result

  rescue = rescues(trip, now).get(choice) else return true
  var mended = copy trip
  rescue.remedy.apply(edit mended)
  spare = mended.timetable(now).spare_minutes()
  proof saves_what_it_says(trip, mended, now, rescue)
  spare == rescue.spare
}
