// The times that someone else has fixed for a stop, such as a ranger's talk.
pub type MinuteOfDay = Int where 0 <= it < 24 * 60

// A stop that isn't booked has neither time.
pub data Booking { starts_at: MinuteOfDay? = none, out_by: MinuteOfDay? = none }
  where are_in_order(starts_at, out_by)

pub fn are_in_order(starts_at: MinuteOfDay?, out_by: MinuteOfDay?) -> Bool {
  claim result == not (starts_at is some(start) and out_by is some(end) and end <= start)

  (starts_at else return true) < (out_by else return true)
}

pub fn Booking.is_empty(self) -> Bool { @starts_at is none and @out_by is none }

pub fn Booking.wait_from(self, arrival: Int) -> Size { max((@starts_at else return 0) - arrival, 0) }

// `onward` is the last minute of leaving that suits the rest of the day, if any does.
pub fn Booking.latest_leaving(self, onward: Int?) -> Int? { min(try onward, @out_by else return onward) }
