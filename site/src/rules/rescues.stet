// Single changes that would each get a late class onto the bus.
import ./stops { StayMinutes, Stop }
import ./timetable { Row, Timetable, comfortable_minutes }
import ./trip { MinuteOfDay, Trip }

pub type Remedy = shorten(Stop, StayMinutes) | drop(Stop) | later_bus(MinuteOfDay)

// `spare` is how many minutes the class would then have in hand.
pub data Rescue { remedy: Remedy, spare: Int }

pub fn rescues(trip: Trip, now: Moment) -> List<Rescue> {
  day = trip.timetable(now)
  if day.verdict() != :missed { return [] }

  var found = day.rows.filter_map(row => shorter_stay(day, row))
  for row in day.rows {
    // Nobody is told to do without the toilets or lunch.
    if row.stop.kind is :trail | :sight | :play and not trip.is_timing(row.stop.id) {
      found.push(Rescue { remedy: :drop(row.stop), spare: day.spare_minutes() + row.cost.total() })
    }
  }

  if later_bus(day) is some(rescue) { found.push(rescue) }

  found.filter(rescue => rescue.spare >= 0)
}

// A stay is cut by no more than half, and by no more than it takes to be comfortable.
fn shorter_stay(day: Timetable, row: Row) -> Rescue? {
  cut = min(comfortable_minutes - day.spare_minutes(), row.stop.stay / 2)
  stay = try StayMinutes.of(row.stop.stay - cut)
  Rescue { remedy: :shorten(row.stop, stay), spare: day.spare_minutes() + cut }
}

// A bus is booked for a round five minutes.
fn later_bus(day: Timetable) -> Rescue? {
  bus = try MinuteOfDay.of((day.finish + comfortable_minutes).ceil_div(5) * 5)
  Rescue { remedy: :later_bus(bus), spare: bus - day.finish }
}

pub fn Remedy.apply(self, edit trip: Trip) {
  // Each does what it says, and nothing else.
  claim if self is :shorten(stop, stay) {
    trip.route.differs_only_by((old trip).route, stop.id, it => Stop { ..it, stay })
      and identical(trip, Trip { ..old trip, route: trip.route })
  }

  claim if self is :drop(stop) { trip.is_after_dropping(old trip, stop.id) }
  claim if self is :later_bus(bus) { identical(trip, Trip { ..old trip, bus }) }

  match self {
    :shorten(stop, stay) => trip.route.change(stop.id, :stay(stay))
    :drop(stop) => trip.drop_stop(stop.id)
    :later_bus(bus) => trip.bus = bus
  }
}
