// A time field holds a TimeOfDay, and the rules count in minutes after midnight.
import time { TimeOfDay }
import ../rules/bookings { MinuteOfDay }

pub fn time_of_day(minute: MinuteOfDay) -> TimeOfDay {
  TimeOfDay.from_ms_since_midnight(minute * 60_000)
}

pub fn minute_of_day(chosen: TimeOfDay) -> MinuteOfDay { chosen.hour * 60 + chosen.minute }
