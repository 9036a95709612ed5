import test_tabs { BrowserTab, css, open_tab, wait }
import ../helpers {
  book, booked_example, column, copied_parts, enter, load, open_example, saved_trip, shown,
  store_unheard, type_time,
}
import ../rules/sample { lunch, pond, toilets }
import ../screens { Screen }

with test_tabs

const misses_a_booking = "They'd catch the bus, but miss a booking"
const refusal = "“Out by” has to be later than “Starts at”."

fn sample_at(stop: Str) -> BrowserTab {
  tab = open_tab("/")
  tab.click("{stop}: Not timed")
  tab
}

test "she can set and clear each time, on the card or under Route" {
  (screen, waited) = each(("Walk", ", after a wait of 13 min"), ("Route", ""))
  tab = sample_at("Lunch")
  tab.click(screen)
  book(tab, "Lunch", starts_at: "11:31", out_by: "12:07")
  tab.reload()
  tab.click(screen)
  expect shown(tab, ".booking b") == ["Starts at 11:31 am{waited}", "Out by 12:07 pm"]

  for label in ["Booking for Lunch", "Clear Starts at", "Save booking"] { tab.click(label) }
  expect shown(tab, ".booking b") == ["Out by 12:07 pm"]
  for label in ["Booking for Lunch", "Clear Out by", "Save booking"] { tab.click(label) }
  expect shown(tab, ".booking b").is_empty()
}

test "the drop-off and the bus home can't be booked" {
  tab = sample_at(each("Drop-off", "Bus home"))
  expect tab.count(css(".booking")) == 0
  tab.click("Route")
  expect tab.count(css(".booking")) == 4 and tab.count(css(".fixed .booking")) == 0
}

test "times that are out of order are refused, and the old booking stays" {
  tab = sample_at("Lunch")
  book(tab, "Lunch", starts_at: "11:30")
  (starts_at, out_by) = each(("11:30", "11:30"), ("11:30", "11:29"), ("12:10", "12:00"))
  book(tab, "Lunch", starts_at: starts_at, out_by: out_by)
  expect tab.is_visible(refusal)
  tab.click("Cancel")
  tab.reload()
  expect shown(tab, ".booking b") == ["Starts at 11:30 am, after a wait of 12 min"]
}

test "a tab that's out of date doesn't undo the other time" {
  tab = sample_at("Lunch")
  book(tab, "Lunch", starts_at: "11:10")
  newer = saved_trip(tab)
  book(tab, "Lunch", starts_at: "11:00")
  tab.click(each("Walk", "Route"))
  store_unheard(tab, newer)
  book(tab, "Lunch", out_by: "12:00")
  expect shown(tab, ".booking b") == ["Starts at 11:10 am", "Out by 12:00 pm"]
}

test "if another tab changes a booking while her form is open, her save wins" {
  (first, second) = (sample_at("Lunch"), open_tab("/"))
  first.click("Booking for Lunch")
  first.type("Out by", "12:00")
  book(second, "Lunch", starts_at: "11:10", out_by: "12:15")
  first.click("Save booking")
  expect shown(second, ".booking b") == ["Out by 12:00 pm"]
}

test "a time can be typed a key at a time, and a half-typed one is neither saved nor stuck" {
  set_time_limit(120s)
  tab = sample_at("Lunch")
  tab.click(each("Walk", "Route"))
  book(tab, "Lunch", starts_at: "11:00", out_by: "11:50")
  tab.click("Booking for Lunch")

  // Asking about layout moves the test to Chromium, which has a real time field.
  expect not tab.overflows_horizontally("Out by")
  tab.focus("Out by")
  for key in ["1", "1", "4", "5", "enter"] { tab.press(key) }
  expect shown(tab, ".booking b") == ["Starts at 11:00 am", "Out by 11:45 am"]

  tab.click("Booking for Lunch")
  tab.press_in("Out by", "backspace")
  tab.click("Save booking")
  expect tab.is_visible("Save booking")
  tab.click("Clear Out by")
  tab.click("Save booking")
  expect shown(tab, "dialog, .booking b") == ["Starts at 11:00 am"]
}

test "a class that's early for the pond waits, and the day still adds up" {
  booked = "Starts at 11:00 am, after a wait of 10 min"
  tab = sample_at("Frog pond")
  book(tab, "Frog pond", starts_at: "11:00")
  expect shown(tab, ".booking b") == [booked]

  tab.click("Timetable")
  expect column(tab, 3) == "9:32 am, 9:48 am, 10:29 am, 10:50 am, 11:28 am, 12:11 pm"
  expect column(tab, 4) == "0 min, 0 min, 0 min, 10 min, 0 min, 0 min"
  expect column(tab, 8) == "9:44 am, 10:07 am, 10:41 am, 11:20 am, 12:00 pm, 12:16 pm"
  expect shown(tab, ".times .booked") == [booked]
  expect shown(tab, ".cost-sum dd") == ["56", "10", "28", "60", "12", "166"]
  expect tab.is_visible("They'd make it, with 14 min to spare")

  bar = css(".day-chart svg:nth-of-type(4) .part-wait")
  expect tab.attribute(bar, "x") == "650" and tab.attribute(bar, "width") == "10"
  expect tab.attribute(css(".day-chart svg:nth-of-type(4) .part-queues"), "x") == "660"
  expect copied_parts(tab)[4] == [
    "10:50 am to 11:20 am: Frog pond",
    "Leave by 11:34 am at the latest.",
    "Not timed.",
    "{booked}.",
  ]
}

test "a booking doesn't count while its stop is dropped, or once it's cleared" {
  waiting = css(".part-wait, .times .waiting")
  tab = sample_at("Frog pond")
  book(tab, "Frog pond", starts_at: "11:00")
  tab.click("Timetable")
  before = shown(tab, ".timetable")
  expect tab.count(waiting) > 0

  tab.click("Route")
  tab.click("Drop Frog pond")
  expect shown(tab, ".dropped .booking b") == ["Starts at 11:00 am"]
  tab.click("Timetable")
  expect tab.count(waiting) == 0 and tab.is_visible("They'd make it, with 53 min to spare")

  tab.click("Route")
  tab.click("Put back Frog pond")
  tab.reload()
  tab.click("Timetable")
  expect shown(tab, ".timetable") == before

  for label in ["Route", "Booking for Frog pond", "Clear Starts at", "Save booking", "Timetable"] {
    tab.click(label)
  }

  expect tab.count(waiting) == 0 and tab.is_visible("They'd make it, with 24 min to spare")
}

test "the card's sum and the children's clock count the wait, and her clock doesn't" {
  tab = open_example(at: "Frog pond")
  expect shown(tab, ".scene time") == ["9:56 am", "11:38 am"]
  book(tab, "Frog pond", starts_at: "11:20")
  expect shown(tab, ".cost-sum dd") == ["10", "4", "5", "15", "2", "36"]
  expect shown(tab, ".scene time") == ["9:56 am", "11:42 am"]
}

test "the very minute is on time, and a late class carries on with nothing cut" {
  tab = sample_at("Frog pond")
  book(tab, "Frog pond", starts_at: "10:50", out_by: "11:10")
  expect shown(tab, ".forecast li, .booking b") == ["Starts at 10:50 am", "Out by 11:10 am"]
  expect tab.is_visible("They'd make it, with 24 min to spare") and tab.count(css(".frown")) == 0

  book(tab, "Frog pond", starts_at: "10:47")
  expect tab.count(css(".frown")) == 1
  expect shown(tab, ".forecast p, .forecast li") == [
    misses_a_booking,
    "3 min late for Frog pond.",
    "All aboard at 12:06 pm, for the bus at 12:30 pm.",
    "A guess so far: 0 of 6 stops complete.",
  ]
}

test "each broken time is listed in the route's order, on the page and in the copied text" {
  tab = open_tab("/")
  tab.click("Route")
  book(tab, "Lunch", starts_at: "10:00", out_by: "11:49")
  book(tab, "Toilets", out_by: "10:05")
  tab.click("Timetable")
  broken: List<Text> = [
    "2 min late leaving Toilets.",
    "1 h 18 min late for Lunch.",
    "1 min late leaving Lunch.",
  ]
  expect shown(tab, ".forecast li") == broken
  copied = copied_parts(tab)[0]
  expect copied[2] == "{misses_a_booking}. A guess so far: 0 of 6 stops complete."
  expect copied[3..] == broken
}

test "she's told of a broken booking in mid-leg, once the wait has been used up" {
  tab = sample_at("Frog pond")
  book(tab, "Frog pond", starts_at: "11:00")
  tab.click("Woodland trail: Not timed")
  tab.click("Start walking")
  tab.close()
  wait(17m + 46s)
  later = open_tab("/")
  expect shown(later, ".forecast li, .hers dd") == ["17:46"]
  expect later.is_visible("They'd make it, with 14 min to spare")

  wait(1s)
  expect shown(later, ".forecast li, .hers dd") == ["1 min late for Frog pond.", "17:47"]
  expect later.is_visible("All aboard at 12:17 pm, for the bus at 12:30 pm.")
}

fn latest_times(tab: BrowserTab) -> Text { shown(tab, ".latest").join(", ") }

test "the latest times get them to a talk, and only those that they'd overstay are marked" {
  (starts_at, before_the_pond, marked) = each(
    ("11:00", "9:54 am, 10:17 am, 10:51 am", ""),
    ("10:50", "9:44 am, 10:07 am, 10:41 am", ""),
    ("10:47", "9:41 am, 10:04 am, 10:38 am", "9:41 am, 10:04 am, 10:38 am"),
  )
  tab = sample_at("Frog pond")
  book(tab, "Frog pond", starts_at: starts_at)
  tab.click("Timetable")
  expect latest_times(tab) == "{before_the_pond}, 11:34 am, 12:14 pm, 12:30 pm"
  expect shown(tab, ".too-late").join(", ") == marked
}

test "no time works before a lunch that doesn't fit its own booking" {
  tab = sample_at("Lunch")
  book(tab, "Lunch", starts_at: "11:30", out_by: "12:00")
  tab.click("Timetable")
  expect shown(tab, ".forecast li") == ["2 min late leaving Lunch."]
  expect latest_times(tab) == "{"No time works, ".repeat(4)}12:00 pm, 12:30 pm"
  expect tab.count(css(".too-late")) == 5
  for number in 1..=4 {
    expect copied_parts(tab)[number][1..] == ["No time works.", "Not timed."]
  }

  expect copied_parts(tab)[5] == [
    "11:18 am to 12:02 pm: Lunch",
    "Leave by 12:00 pm at the latest.",
    "Not timed.",
    "Starts at 11:30 am, after a wait of 12 min.",
    "Out by 12:00 pm.",
  ]

  tab.click("Walk")
  tab.click("Frog pond: Not timed")
  type_time(tab, 5, 0)
  expect shown(tab, ".leave")
    == ["They'd leave at 11:10 am. No time works for the rest of the day."]
}

test "no time works before two bookings that are too close together" {
  tab = open_tab("/")
  tab.click("Route")
  book(tab, "Frog pond", starts_at: "11:00")
  book(tab, "Lunch", starts_at: "11:25")
  tab.click("Timetable")
  expect shown(tab, ".forecast li") == ["3 min late for Lunch."]
  expect latest_times(tab) == "{"No time works, ".repeat(3)}11:17 am, 12:14 pm, 12:30 pm"
}

test "the first and last minutes of the day can be set, and the day can run past midnight" {
  set_time_limit(120s)
  tab = open_example()
  tab.click("Class")
  enter(tab, "The bus drops you off", "23:00")
  enter(tab, "The bus leaves for home", "23:59")
  tab.click("Route")
  book(tab, "Toilets", starts_at: "00:00", out_by: "23:59")

  tab.reload()
  expect shown(tab, ".forecast [role=status], .forecast li")
    == ["They'd miss the bus by 2 h 8 min", "23 h 19 min late for Toilets."]
  expect tab.is_visible("All aboard at 2:07 am, 1 day later, for the bus at 11:59 pm.")
  expect tab.is_visible("No single change would do it.")
  for label in ["Route", "Booking for Toilets"] { tab.click(label) }
  expect (tab.value("Starts at"), tab.value("Out by")) == ("00:00", "23:59")
}

test "with bookings and a long name, every screen and the form fit a small phone" {
  set_time_limit(120s)
  name = "Sandwichesandapples".repeat(3)
  var trip = booked_example()
  trip.change_stop(lunch, :rename(name))
  tab = open_tab("/")
  tab.resize(340, 640)
  load(tab, trip)
  for screen in Screen.all {
    tab.click(screen.label)
    expect not tab.overflows_horizontally(css("html, .forecast, .cost-sum, .booking"))
  }

  tab.click("Route")
  tab.press_in("Booking for {name}", "enter")
  form = tab.bounding_box(css("dialog"))
  expect form.x >= 0
    and form.x + form.width <= 340
    and not tab.overflows_horizontally(css("dialog"))
}

test "on a phone, news of a broken booking leaves the big button in reach" {
  set_time_limit(120s)
  var trip = sample.unwalked()
  trip.change_stop(pond, :book(Booking { starts_at: 10 * 60 + 47 }))
  tab = open_tab("/")
  tab.resize(375, 660)
  load(tab, trip)
  start = tab.bounding_box("Start walking")
  expect start.y + start.height < tab.bounding_box(css(".screens")).y
}

test "on a phone, a long list of broken times scrolls out of the way" {
  set_time_limit(120s)
  var trip = sample.unwalked()
  for id in toilets..=lunch {
    trip.change_stop(id, :book(Booking { starts_at: 570, out_by: 580 }))
  }

  tab = open_tab("/")
  tab.resize(375, 660)
  load(tab, trip)
  (screen, last_field) = each(("Walk", "Notes"), ("Class", "Having a look"))
  tab.click(screen)
  tab.focus(last_field)
  expect tab.bounding_box(css(".forecast")).y < 0
}
