// The trip that a first visit begins with, and an example of how it might turn out.
import ./checks { Answer, Question }
import ./pace { WalkSeconds }
import ./route
import ./stops { Kind }
import ./trip { Trip }

pub fn unwalked() -> Trip {
  var trip = Trip("Willow Creek Nature Center", 9 * 60 + 30, 12 * 60 + 30)
  trip.add_stop("Toilets", :toilets, 2 * 60)
  trip.add_stop("Woodland trail", :trail, 12 * 60)
  trip.add_stop("Frog pond", :sight, 5 * 60)
  trip.add_stop("Lunch", :lunch, 4 * 60)
  trip
}

// The same trip after a Saturday's walk, on which she found that the class would miss the bus.
pub fn walked() -> Trip {
  var trip = unwalked()
  trip.is_example = true
  survey(edit trip, :drop_off, 74, [(:curb, :yes), (:gate, :count(2))])
  survey(edit trip, :toilets, 131, [(:stalls, :count(2)), (:sinks, :count(2))])
  survey(edit trip, :trail, 1045, [(:narrows, :yes), (:step_free, :no)])
  survey(edit trip, :sight, 322, [(:viewers, :count(6)), (:hazard, :yes)])
  survey(edit trip, :lunch, 265, [(:shelter, :no), (:seats, :count(24))])
  survey(edit trip, :bus_home, 458, [(:waiting, :yes)])
  trip.open(route.bus_home_id)
  trip
}

fn survey(edit trip: Trip, kind: Kind, seconds: WalkSeconds, answers: [(Question, Answer)]) {
  id = trip.route.stops.first_where(stop => stop.kind == kind)?.id
    else panic("the sample has no such stop")
  trip.enter_time(id, seconds)
  for (question, answer) in answers { trip.change_stop(id, :answer(question, answer)) }
}
