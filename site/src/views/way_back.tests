import test_tabs { BrowserTab, css, open_tab, wait }
import ../helpers {
  answer, book, column, load, open_example, saved_trip, shown, store_unheard, type_time,
}
import ../rules/route { bus_home_id, drop_off_id }
import ../rules/sample { lunch, pond, toilets, trail }
import ../rules/trip { Trip }

with test_tabs

// The sample at Bus home, with each walk out timed at its guess. They add up to 24:00.
fn timed_out() -> Trip {
  var trip = sample.unwalked()
  for stop in sample.unwalked().route.untimed_out() { trip.enter_time(stop.id, stop.guess) }
  trip.open(bus_home_id)
  trip
}

fn go_back(tab: BrowserTab, sum: Str) {
  tab.click(css(".trail li:last-child button"))
  tab.click("Same way back")
  tab.click("Use {sum}")
}

fn card(tab: BrowserTab) -> List<Text> { shown(tab, ".stop-card .badge, .comparison dd") }

fn question(earlier: Str, sum: Str) -> Text {
  "Your walks out add up to {sum}. That would replace your {earlier} for the walk back."
}

fn time_first(names: Str) -> Text {
  "Time {names} first, so that the walk back has no guess in it."
}

test "she's shown both times first, and nothing changes if she declines" {
  tab = open_example()
  tab.click("Same way back")
  expect tab.is_visible(question("7:38", "30:37"))
  if each(false, true) { tab.press("escape") } else { tab.click("Keep my time") }
  expect tab.is_visible("They'd miss the bus by 7 min")
  expect saved_trip(tab) == sample.walked()
}

test "the way back takes as long as the walks out, and is saved" {
  tab = open_example()
  tab.click("Same way back")
  tab.click("Keep my time")
  go_back(tab, "30:37")
  if each(false, true) { tab.reload() }
  expect card(tab) == ["Complete", "30:37", "56 min"]
  expect tab.is_visible("All aboard at 1:19 pm, for the bus at 12:30 pm.")
  expect tab.is_visible("They'd miss the bus by 49 min")
  tab.click("Timetable")
  expect column(tab, 8) == "8:56 am, 9:30 am, 10:17 am, 10:49 am, 11:29 am, 12:30 pm"
}

test "it follows a later change only when she presses it again" {
  tab = open_example()
  go_back(tab, "30:37")
  tab.click("Woodland trail: Complete")
  type_time(tab, 10, 0)
  tab.click("Bus home: Complete")
  expect card(tab) == ["Complete", "30:37", "56 min"]
  expect tab.is_visible("They'd miss the bus by 35 min")

  go_back(tab, "23:12")
  expect card(tab) == ["Complete", "23:12", "42 min"]
  expect tab.is_visible("They'd miss the bus by 21 min")
}

test "it counts a walk that an earlier leg took on, until that stop is deleted" {
  tab = open_example(without: ["Woodland trail"])
  go_back(tab, "30:37")
  expect tab.is_visible("They'd miss the bus by 34 min")
  tab.click("Route")
  expect shown(tab, ".about small").filter(it => it.starts_with("Needs"))
    == ["Needs retiming · 5:22"]

  for label in ["Delete Woodland trail", "Delete", "Walk"] { tab.click(label) }
  go_back(tab, "13:12")
  expect card(tab) == ["Complete", "13:12", "24 min"]
  expect tab.is_visible("They'd make it, with 30 min to spare")
}

test "it leaves out what the walk back had taken on, and is timed from the kept stop before it" {
  tab = open_example(without: ["Lunch"])
  expect tab.count(css(".stop-card .alert, .taken-on")) == 2
  tab.click("Same way back")
  expect tab.is_visible(question("7:38", "26:12"))
  tab.click("Use 26:12")
  expect card(tab) == ["Complete", "26:12", "48 min"]
  expect tab.is_visible("They'd miss the bus by 1 min")
  expect tab.count(css(".stop-card .alert, .taken-on")) == 0

  tab.click("Route")
  tab.click("Put back Lunch")
  expect shown(tab, ".fixed small") == ["Complete · 1:14", "Needs retiming · 26:12"]
}

test "waiting isn't repeated" {
  tab = open_example(at: "Lunch")
  book(tab, "Lunch", starts_at: "12:00")
  expect shown(tab, ".booking b") == ["Starts at 12:00 pm, after a wait of 14 min"]
  go_back(tab, "30:37")
  expect tab.is_visible("All aboard at 1:33 pm, for the bus at 12:30 pm.")
}

test "only Bus home has the button, and she isn't asked if it has no time" {
  tab = open_tab("/")
  for i, name in ["Drop-off", "Toilets", "Woodland trail", "Frog pond", "Lunch"] {
    tab.click("{name}: Not timed")
    expect not tab.is_visible("Same way back")
    type_time(tab, [1, 2, 5, 3, 2][i], 0)
    expect not tab.is_visible("Same way back")
  }

  tab.click("Bus home: Not timed")
  tab.click("Same way back")
  expect card(tab) == ["1 check left", "13:00", "24 min"]
  expect tab.is_visible("All aboard at 11:59 am, for the bus at 12:30 pm.")
  answer(tab, :waiting, "Yes")
  expect card(tab) == ["Complete", "13:00", "24 min"]
}

test "like Type a time, it's away while any stopwatch is on" {
  tab = open_example()
  tab.click("{each("Lunch", "Bus home")}: Complete")
  tab.click("Retime")
  tab.click(css(".trail li:last-child button"))
  expect not tab.is_visible("Type a time") and not tab.is_visible("Same way back")
}

test "she's told if the walks out come to over 24 hours, and nothing changes" {
  var trip = each(timed_out(), sample.walked())
  for id in [trail, pond] { trip.enter_time(id, 12 * 60 * 60) }
  trip.open(bus_home_id)
  tab = open_tab("/")
  load(tab, trip)
  tab.click("Same way back")
  expect tab.is_visible("Your walks out add up to over 24 hours, so the walk back hasn't been set.")
  expect saved_trip(tab) == trip
}

test "a tab that's out of date asks about the newest times" {
  tab = open_example()
  type_time(tab, 9, 0)
  newer = saved_trip(tab)
  load(tab, sample.unwalked())
  tab.click("Bus home: Not timed")
  store_unheard(tab, newer)
  tab.click("Same way back")
  expect tab.is_visible(question("9:00", "30:37"))
}

test "a late yes changes nothing if another tab has changed a time, or set off" {
  (first, second) = (open_example(), open_tab("/"))
  first.click("Same way back")
  second.click("{each("Lunch", "Bus home")}: Complete")
  if each(false, true) { second.click("Retime") } else { type_time(second, 9, 0) }
  wait(5s)
  changed = saved_trip(second)
  first.click("Use 30:37")
  expect first.is_visible("The trip was changed in another tab, so the walk back hasn't been set.")
  expect saved_trip(first) == changed
}

test "a late yes keeps whatever else another tab has entered" {
  (first, second) = (open_example(), open_tab("/"))
  first.click("Same way back")
  second.type("Notes", "Bay 4")
  first.click("Use 30:37")
  expect card(second) == ["Complete", "30:37", "56 min"] and first.value("Notes") == "Bay 4"
}

test "the button is as easy to press as Type a time, and it and its question fit a small phone" {
  set_time_limit(120s)
  var trip = timed_out()
  trip.enter_time(trail, 23 * 60 * 60)
  tab = open_tab("/")
  tab.resize(340, 640)
  load(tab, trip)

  // The first press gives the stop a time, so the second one asks.
  for _ in 0..2 {
    expect not tab.overflows_horizontally(css("html, .extras"))
    expect tab.bounding_box("Same way back").height == tab.bounding_box("Type a time").height
    tab.click("Same way back")
    wait(1s)
  }

  asked = tab.bounding_box(css("dialog"))
  expect tab.is_visible("Use 23:12:00") and not tab.overflows_horizontally(css("dialog"))
  expect asked.x >= 0 and asked.x + asked.width <= 340
}

test "a double tap sets the walk back, and presses nothing that takes the button's place" {
  set_time_limit(120s)
  tab = open_tab("/")
  tab.resize(each(340, 1280), 800)
  load(tab, timed_out())
  tab.double_click("Same way back")
  expect card(tab) == ["1 check left", "24:00", "44 min"]
  expect tab.count(css("dialog, .ticking")) == 0
}

test "in the unwalked sample, she's told to time the five earlier stops" {
  tab = open_tab("/")
  tab.click("Bus home: Not timed")
  before = saved_trip(tab)
  tab.click("Same way back")
  expect card(tab) == ["Not timed"] and tab.is_visible("They'd make it, with 24 min to spare")
  expect tab.is_visible(time_first("Drop-off, Toilets, Woodland trail, Frog pond and Lunch"))
  expect saved_trip(tab) == before
}

test "a stop that she skipped holds it up, until she times it or drops it" {
  var trip = sample.unwalked()
  for stop in sample.walked().route.stops {
    for question, reply in stop.answers { trip.change_stop(stop.id, :answer(question, reply)) }
  }

  for (id, seconds) in [(drop_off_id, 74), (toilets, 131), (pond, 322), (lunch, 265)] {
    trip.enter_time(id, seconds)
  }

  trip.open(bus_home_id)
  tab = open_tab("/")
  load(tab, trip)
  tab.click("Same way back")
  expect saved_trip(tab) == trip
  expect tab.is_visible(time_first("Woodland trail"))

  // The notice covers the foot of the card until it goes.
  wait(11s)
  tab.click("Woodland trail: Not timed")
  is_dropped = each(false, true)
  if is_dropped { tab.click("Drop this stop") } else { type_time(tab, 17, 25) }
  tab.click("Bus home: Not timed")
  tab.click("Same way back")
  if is_dropped {
    expect card(tab) == ["Complete", "13:12", "24 min"]
  } else {
    expect card(tab) == ["Complete", "30:37", "56 min"]
    expect tab.is_visible("They'd miss the bus by 49 min")
  }
}

test "a way back of over 999 minutes can be typed again, and so can any time up to 24 hours" {
  tab = open_example(at: "Woodland trail")
  type_time(tab, 999, 0)
  go_back(tab, "16:52:12")
  tab.click("Type a time")
  expect tab.value("Minutes") == "1012" and tab.value("Seconds") == "12"
  tab.click("Save time")
  expect card(tab)[1] == "16:52:12"

  type_time(tab, 1440, 1)
  expect tab.is_visible("A walk can't take over 24 hours.")
  tab.click("Cancel")
  expect card(tab)[1] == "16:52:12"
  type_time(tab, 1440, 0)
  expect card(tab)[1] == "24:00:00"
}
