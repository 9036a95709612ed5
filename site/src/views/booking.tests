import test_tabs { BrowserTab, css, open_tab }
import ../helpers { book, shown }

with test_tabs

const refusal = "“Out by” has to be later than “Starts at”."

fn sample_at(stop: Str) -> BrowserTab {
  tab = open_tab("/")
  tab.click("{stop}: Not timed")
  tab
}

test "she can set and clear each time, on the card or under Route" {
  screen = each("Walk", "Route")
  tab = sample_at("Lunch")
  tab.click(screen)
  book(tab, "Lunch", starts_at: "11:31", out_by: "12:07")
  tab.reload()
  tab.click(screen)
  expect shown(tab, ".booking b") == ["Starts at 11:31 am", "Out by 12:07 pm"]

  for label in ["Booking for Lunch", "Clear Starts at", "Save booking"] { tab.click(label) }
  expect shown(tab, ".booking b") == ["Out by 12:07 pm"]
  for label in ["Booking for Lunch", "Clear Out by", "Save booking"] { tab.click(label) }
  expect shown(tab, ".booking b").is_empty()
}

test "the drop-off and the bus home can't be booked" {
  tab = sample_at(each("Drop-off", "Bus home"))
  expect tab.count(css(".booking")) == 0
  tab.click("Route")
  expect tab.count(css(".booking")) == 4 and tab.count(css(".fixed .booking")) == 0
}

test "times that are out of order are refused, and the old booking stays" {
  tab = sample_at("Lunch")
  book(tab, "Lunch", starts_at: "11:30")
  (starts_at, out_by) = each(("11:30", "11:30"), ("11:30", "11:29"), ("12:10", "12:00"))
  book(tab, "Lunch", starts_at: starts_at, out_by: out_by)
  expect tab.is_visible(refusal)
  tab.click("Cancel")
  tab.reload()
  expect shown(tab, ".booking b") == ["Starts at 11:30 am"]
}

test "a tab that's out of date doesn't undo the other time" {
  tab = sample_at("Lunch")
  book(tab, "Lunch", starts_at: "11:10")
  newer = tab.stored(:unsent, "trip")
  book(tab, "Lunch", starts_at: "11:00")
  tab.click(each("Walk", "Route"))
  tab.store(:unsent, "trip", newer, is_heard: false)
  book(tab, "Lunch", out_by: "12:00")
  expect shown(tab, ".booking b") == ["Starts at 11:10 am", "Out by 12:00 pm"]
}

test "a time can be typed a key at a time, and a half-typed one is neither saved nor stuck" {
  set_time_limit(120s)
  tab = sample_at("Lunch")
  tab.click(each("Walk", "Route"))
  book(tab, "Lunch", starts_at: "11:00", out_by: "11:50")
  tab.click("Booking for Lunch")

  // Asking about layout moves the test to Chromium, which has a real time field.
  expect not tab.overflows_horizontally("Out by")
  tab.focus("Out by")
  for key in ["1", "1", "4", "5", "enter"] { tab.press(key) }
  expect shown(tab, ".booking b") == ["Starts at 11:00 am", "Out by 11:45 am"]

  tab.click("Booking for Lunch")
  tab.press_in("Out by", "backspace")
  tab.click("Save booking")
  expect tab.is_visible("Save booking")
  tab.click("Clear Out by")
  tab.click("Save booking")
  expect shown(tab, "dialog, .booking b") == ["Starts at 11:00 am"]
}
