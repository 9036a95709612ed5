// The times that someone else has fixed for a stop, such as a ranger's talk.
pub type MinuteOfDay = Int where 0 <= it < 24 * 60

// A stop that isn't booked has neither time.
pub data Booking { starts_at: MinuteOfDay? = none, out_by: MinuteOfDay? = none }
  where are_in_order(starts_at, out_by)

pub fn are_in_order(starts_at: MinuteOfDay?, out_by: MinuteOfDay?) -> Bool {
  claim result == not (starts_at is some(start) and out_by is some(end) and end <= start)

  (starts_at else return true) < (out_by else return true)
}

pub fn Booking.is_empty(self) -> Bool { @starts_at is none and @out_by is none }

pub fn Booking.wait_from(self, arrival: Int) -> Size {
  max((@starts_at else return 0) - arrival, 0)
}

// `onward` is the last minute of leaving that suits the rest of the day, if any does.
pub fn Booking.latest_leaving(self, onward: Int?) -> Int? {
  min(try onward, @out_by else return onward)
}

// This is none if either time would leave the day.
pub fn Booking.later_by(self, minutes: Int) -> Booking? {
  claim if result is some(moved) { moved.is_later_by(self, minutes) }

  var starts_at = @starts_at, out_by = @out_by
  if @starts_at is some(start) { starts_at = try MinuteOfDay.of(start + minutes) }
  if @out_by is some(end) { out_by = try MinuteOfDay.of(end + minutes) }
  Booking { starts_at, out_by }
}

// Whether it has just the times that `was` has, each moved by this much.
pub spec fn Booking.is_later_by(self, was: Booking, minutes: Int) -> Bool {
  is_moved(was.starts_at, @starts_at, minutes) and is_moved(was.out_by, @out_by, minutes)
}

spec fn is_moved(from: MinuteOfDay?, to: MinuteOfDay?, minutes: Int) -> Bool {
  was = from else return to is none
  to is some(moved) and moved == was + minutes
}
