// Changes to the sample, for tests that draw a few and then check something of the result.
import ./bookings { Booking }
import ./sample { Middle }
import ./trip { Trip }

pub type Minutes = Int where 0 <= it <= 40

pub type Edit =
  | drop(Middle)
  | restore(Middle)
  | delete(Middle)
  | move(Middle, before: Middle)
  | time(Middle, Minutes)
  | set_off(Middle)
  | pause_on_way_to(Middle, Minutes)
  | stay(Middle, Minutes)
  | book(Middle, Minutes)
  | note(Middle)
  | rename(Middle)
  | bus(Minutes)

pub fn Edit.apply(self, edit trip: Trip, now: Moment) {
  match self {
    :drop(id) => trip.drop_stop(id)
    :restore(id) => trip.change_stop(id, :restore)
    :delete(id) => {
      trip.drop_stop(id)
      trip.delete_stop(id)
    }
    :move(id, before) => trip.move_stop(id, before)
    :time(id, minutes) => trip.enter_time(id, minutes * 60)
    :set_off(id) => trip.set_off(id, now - 1h)
    :pause_on_way_to(id, minutes) => {
      trip.set_off(id, now - 1m * minutes)
      trip.pause(now)
    }
    :stay(id, minutes) => trip.change_stop(id, :stay(minutes))
    :book(id, minutes) => trip.change_stop(id, :book(Booking { starts_at: 11 * 60 + minutes }))
    :note(id) => trip.change_stop(id, :note("Mud"))
    :rename(id) => trip.change_stop(id, :rename("Meadow {id}"))
    :bus(minutes) => trip.bus = 12 * 60 + 15 + minutes
  }
}
