// Compares a trip with the plain model, after each of its generated steps.
import json
import ../clocks
import ../pace { Pace }
import ../reminders { stops_on_the_way }
import ../route { bus_home_id, drop_off_id }
import ../sample { Middle, lunch }
import ../trip { Trip }
import ./plain { Model, can_leave }
import ./steps { Id, Seconds, Step, take_step }

pub fn compare(trip: Trip, now: Moment, model: Model) {
  day = trip.timetable(now)
  places = model.places.filter(place => not place.is_dropped)
  expect day.rows.map(row => Int(row.stop.id)) == places.map(place => place.id)

  expect trip.open_stop().id == model.opened
  expect stops_on_the_way(trip).map(stop => Int(stop.id))
    == model.places.map(place => place.id).filter(id => model.is_on_the_way(id))

  shown = clocks.readings(trip, now)
  visits = model.visits(trip.pace)
  var theirs = 9 * 60 + 30, hers = theirs * 60
  for i, place in places {
    row = day.rows[i]
    leave = visits[i].leave(theirs)
    expect row.set_off == theirs and row.leave() == leave
    if row.latest is some(latest) {
      expect can_leave(visits[i..], latest) and not can_leave(visits[i..], latest + 1)
    } else {
      expect not can_leave(visits[i..], -1_000_000)
    }

    expect row.is_too_late() == not can_leave(visits[i..], leave)
    expect row.cost.wait == leave - theirs - visits[i].walk - visits[i].there
    arrive = theirs + visits[i].walk
    expect row.late_arriving() == arrive - min(arrive, place.starts_at else arrive)
    expect row.late_leaving() == leave - min(leave, place.out_by else leave)
    expect row.stop.is_complete() == (place.is_timed and place.replies.size == place.asks.size)
    is_flagged = place.is_timed and place.timed_from != model.previous(place.id)
    expect trip.route.was_timed_from_elsewhere(row.stop) == is_flagged

    if model.leg is some(leg) {
      if leg.to == place.id {
        expect shown.hers == hers + model.so_far(leg)
        expect shown.theirs == theirs * 60 + model.so_far(leg) * trip.pace.stretch_percent / 100
      }
    } else if model.opened == place.id {
      expect shown.hers == hers + if place.is_timed { model.counted(place) } else { 0 }
      expect shown.theirs == 60 * if place.is_timed { leave } else { theirs }
    }

    theirs = leave
    hers += model.counted(place)
  }

  expect day.finish == theirs
}

test "any dry run agrees with a plain model, and reads back as it was saved" (
  pace: Pace,
  steps: List<Step>,
) {
  set_time_limit(120s)
  var trip = sample.unwalked(), model = Model {}
  trip.pace = pace
  var now = Moment.from_ms(1_000_000_000)
  for step in steps {
    take_step(edit trip, edit now, step)
    model.step(step)
    compare(trip, now, model)
  }

  expect trip.pace == pace
  expect json.try_decode<Trip>(json.encode(trip)) == trip
}

test "whatever she does, no guess has a part in a time that's recorded" (
  untimed: List<Id>,
  steps: List<Step>,
) {
  set_time_limit(120s)
  var trip = sample.unwalked()
  for id in drop_off_id..=lunch {
    if not untimed.has(id) { trip.enter_time(id, 100) }
  }

  // This one differs in every guess, and in nothing else.
  var other = json.decode<Trip>(json.encode(trip).replace(`"guess":`, `"guess":1`))
  var now = Moment.from_ms(1_000_000_000), other_now = now
  for step in steps {
    take_step(edit trip, edit now, step)
    take_step(edit other, edit other_now, step)
    expect trip.route.stops.map(stop => stop.timing) == other.route.stops.map(stop => stop.timing)
  }
}

// These steps are all about the stops on the way, so runs of dropped stops are common.
type Rethink =
  | drop(Middle)
  | restore(Middle)
  | delete(Middle)
  | move(Middle, before: Middle)
  | enter_time(Middle, Seconds)
  | same_way_back
  | vouch_for(Middle)
  | retime(Middle, Seconds)
  | walk_on(Middle, Seconds)
  | finish_leg

fn Rethink.steps(self) -> List<Step> {
  match self {
    :drop(id) => [:drop(id)]
    :restore(id) => [:restore(id)]
    :delete(id) => [:delete(id)]
    :move(id, before) => [:move(id, before)]
    :enter_time(id, seconds) => [:enter_time(id, seconds)]
    :same_way_back => [:same_way_back]
    :vouch_for(id) => [:vouch_for(id)]
    :retime(id, seconds) => [:set_off(id), :wait(seconds)]
    :walk_on(id, seconds) => [:keep_timing(id), :wait(seconds)]
    :finish_leg => [:finish_leg]
  }
}

test "however she rethinks the route, the walking that's counted agrees with the model" (
  untimed: Id,
  dropped: (Middle, Middle, Middle),
  rethinks: List<Rethink>,
) {
  set_time_limit(120s)
  var steps = List<Step>()
  for id in drop_off_id..=lunch {
    if id != untimed { steps.push(:enter_time(id, 101 + 200 * id)) }
  }

  steps.extend([:drop(dropped.0), :drop(dropped.1), :drop(dropped.2), :open(bus_home_id)])
  steps.append(rethinks.flat_map(rethink => rethink.steps()))

  var trip = sample.unwalked(), model = Model {}
  var now = Moment.from_ms(1_000_000_000)
  for step in steps {
    take_step(edit trip, edit now, step)
    model.step(step)
    compare(trip, now, model)
  }
}
