// How times and lists are written.
const minutes_a_day = 24 * 60

// This takes the place of a latest time, where there's none.
pub const no_time_works = "No time works"

// A stopwatch's reading, such as 4:05 or 1:04:05.
pub fn stopwatch(seconds: Int) -> Text {
  last = (seconds % 60).zero_pad(2)
  if seconds < 3600 { return "{seconds / 60}:{last}" }
  "{seconds / 3600}:{(seconds / 60 % 60).zero_pad(2)}:{last}"
}

pub fn minutes(count: Int) -> Text {
  if count < 60 { return "{count} min" }
  if count % 60 == 0 { "{count / 60} h" } else { "{count / 60} h {count % 60} min" }
}

// A time that falls outside the day of the trip says so, or it could pass for a good one.
pub fn clock(minute: Int) -> Text {
  hour = minute.floor_mod(minutes_a_day) / 60
  half = if hour < 12 { "am" } else { "pm" }
  time = "{(hour + 11) % 12 + 1}:{minute.floor_mod(60).zero_pad(2)} {half}"

  days = minute.floor_div(minutes_a_day)
  if days == 0 { return time }
  "{time}, {days.abs().with_noun("day", "days")} {if days < 0 { "before" } else { "later" }}"
}

pub fn list(names: [Text]) -> Text {
  if names.size < 2 { return names.join("") }
  "{names[..names.size - 1].join(", ")} and {names[names.size - 1]}"
}

expect stopwatch(245) == "4:05" and stopwatch(3845) == "1:04:05"
expect minutes(59) == "59 min" and minutes(120) == "2 h" and minutes(156) == "2 h 36 min"
expect clock(0) == "12:00 am" and clock(725) == "12:05 pm" and clock(1439) == "11:59 pm"
expect clock(-50) == "11:10 pm, 1 day before" and clock(1500) == "1:00 am, 1 day later"
expect list(["A"]) == "A" and list(["A", "B", "C"]) == "A, B and C"
