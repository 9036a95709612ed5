import json
import ./route { bus_home_id, drop_off_id }
import ./sample { lunch }
import ./trip { Trip }

const lunch_room = Booking { starts_at: 690, out_by: 720 }

test are_in_order {
  690, 691   => true
  690, 690   => false
  690, 689   => false
  1439, none => true
  none, 0    => true
}

test "neither end of the route can be booked" {
  var trip = sample.unwalked()
  trip.change_stop(each(drop_off_id, bus_home_id), :book(lunch_room))
  expect trip == sample.unwalked()
}

test "a booking outlasts a drop and a save, and has no part in being complete" {
  is_walked = each(false, true)
  var trip = if is_walked { sample.walked() } else { sample.unwalked() }
  expect trip.route.stops.all(stop => stop.booking.is_empty())
  trip.change_stop(lunch, :book(lunch_room))
  trip.drop_stop(lunch)
  stop = json.decode<Trip>(json.encode(trip)).route.find(lunch) else panic("lunch has gone")
  expect stop.booking == lunch_room and stop.is_complete() == is_walked
}

test "a saved booking that she couldn't have made isn't read" {
  var trip = sample.unwalked()
  trip.change_stop(lunch, :book(lunch_room))
  (good, bad) = each((`"out_by":720`, `"out_by":690`), (`"booking":{}`, `"booking":{"out_by":5}`))
  expect json.try_decode<Trip>(json.encode(trip).replace(good, bad)) is none
}

// This is what the page wrote before it had bookings.
const older_trip: [u8] = embed "trip_before_bookings.json"

test "a trip that was saved before there were bookings opens as it was" {
  var trip = Trip("The park", 570, 660)
  trip.add_stop("Swings", :play, 60)
  trip.enter_time(2, 200)
  trip.change_stop(2, :answer(:in_sight, :yes))
  expect json.decode<Trip>(older_trip) == trip
}

test "a booking moves as a whole, and only within the day" {
  expect lunch_room.later_by(-690) == Booking { starts_at: 0, out_by: 30 }
  expect lunch_room.later_by(719) == Booking { starts_at: 1409, out_by: 1439 }
  expect lunch_room.later_by(-691) is none and lunch_room.later_by(720) is none
}
