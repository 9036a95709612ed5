import test_tabs { css, open_tab, wait }
import ../helpers { book, column, load, open_example, saved_trip, shown, store_unheard, type_time }
import ../rules/deletion { loss_from_deleting }
import ../rules/sample { pond, trail }
import ../wording/about_stop { deletion_warning }

with test_tabs

test "two dropped walks are added to the next before it's rounded, in either order" {
  tab = open_example(
    without: each(["Woodland trail", "Frog pond"], ["Frog pond", "Woodland trail"])
  )
  if each(false, true) { tab.reload() }
  expect shown(tab, ".stop-card h2, .comparison dd") == ["Lunch", "4:25", "49 min"]
  expect shown(tab, ".taken-on") == [
    "Includes the walks to Woodland trail and Frog pond, which you dropped. That's your 22:47, plus 4:25 for this leg, or 27:12 in all.",
  ]
  expect tab.is_visible("They'd make it, with 31 min to spare")
}

test "a typed time stands alone, and passes on nothing but itself" {
  tab = open_example(without: ["Woodland trail"])
  type_time(tab, 6, 0)
  expect shown(tab, ".comparison dd, .taken-on") == ["6:00", "11 min"]
  expect tab.is_visible("They'd make it, with 39 min to spare")

  tab.click("Drop this stop")
  expect shown(tab, ".comparison dd") == ["4:25", "19 min"]
  expect shown(tab, ".taken-on") == [
    "Includes the walk to Frog pond, which you dropped. That's your 6:00, plus 4:25 for this leg, or 10:25 in all.",
  ]
  expect tab.is_visible("They'd make it, with 1 h 1 min to spare")
}

test "a walk that she vouches for keeps only its own time" {
  tab = open_example(without: ["Woodland trail"])
  tab.click("It's about the same as my 5:22")
  expect shown(tab, ".comparison dd, .stop-card .alert, .taken-on") == ["5:22", "10 min"]
  expect tab.is_visible("They'd make it, with 40 min to spare")
  expect tab.is_visible("All 5 stops are timed and checked.")
}

const deleting = "Its time, answers and notes will be lost."

fn shortens_by(minutes: Int) -> Text {
  "That shortens the day by {minutes} min, though the class may still have to go that way."
}

test "she's told that a deleted stop's walk will no longer count, and the next is still flagged" {
  tab = open_example(without: ["Woodland trail"])
  tab.click("Route")
  tab.click("Delete Woodland trail")
  expect tab.is_visible("{deleting} Its walk will no longer count. {shortens_by(32)}")
  tab.click("Delete")
  tab.click("Timetable")
  expect column(tab, 2) == "3 min, 4 min, 10 min, 8 min, 14 min"
  expect shown(tab, ".times small") == ["Needs retiming"]
  expect tab.is_visible("They'd make it, with 40 min to spare")
}

test "she's told of any other walk that would go with a deleted stop" {
  tab = open_example(without: ["Woodland trail", "Frog pond"])
  tab.click("Route")
  tab.click("Delete Frog pond")
  warning = "Its walk will no longer count, and nor will the walk to Woodland trail."
  expect tab.is_visible("{deleting} {warning} {shortens_by(41)}")
  tab.click("Delete")
  expect tab.is_visible("They'd make it, with 1 h 12 min to spare")
}

const walk_is_lost =
  "Its walk will no longer count, though the class may still have to go that way."

test "she's warned of a lost walk even if waiting takes up the difference" {
  tab = open_example(without: ["Woodland trail"])
  book(tab, "Frog pond", starts_at: "11:05")
  tab.click("Route")
  tab.click("Delete Woodland trail")
  expect tab.is_visible("{deleting} {walk_is_lost}")
  tab.click("Delete")
  tab.click("Timetable")
  expect column(tab, 3) == "9:33 am, 9:49 am, 10:29 am, 11:35 am, 12:21 pm"
  expect column(tab, 4) == "0 min, 0 min, 36 min, 0 min, 0 min"
  expect tab.is_visible("It's tight, with 4 min to spare")
}

test "if waiting takes up part of a lost walk, she's told only of the rest" {
  tab = open_example(without: ["Woodland trail"])
  book(tab, "Frog pond", starts_at: "10:55")
  tab.click("Route")
  book(tab, "Woodland trail", out_by: "11:00")
  tab.click("Delete Woodland trail")
  expect tab.is_visible(
    "{deleting} So will its booking. Its walk will no longer count. {shortens_by(6)}"
  )
}

test "she's warned of a lost walk that rounding hides, or whose place a longer one takes" {
  var trip = sample.unwalked()
  if each(false, true) {
    trip.enter_time(trail, 900)
    trip.drop_stop(trail)
  }

  trip.enter_time(pond, 10)
  trip.drop_stop(pond)
  expect loss_from_deleting(trip, pond, Moment.from_ms(0)).map(deletion_warning) == walk_is_lost
}

test "deleting a stop whose walk isn't counted brings no warning" {
  tab = open_example(without: ["Woodland trail"])
  type_time(tab, 6, 0)
  tab.click("Route")
  tab.click("Delete Woodland trail")
  expect tab.is_visible(deleting)
  tab.click("Delete")
  expect tab.is_visible("They'd make it, with 39 min to spare")
}

test "a tab that's out of date still warns her before a deletion" {
  tab = open_example(without: ["Woodland trail"])
  counted = saved_trip(tab)
  type_time(tab, 6, 0)
  tab.click("Route")
  store_unheard(tab, counted)
  tab.click("Delete Woodland trail")
  expect tab.is_visible("{deleting} Its walk will no longer count. {shortens_by(32)}")
}

test "a guess is never passed on" {
  tab = open_tab("/")
  tab.click("Woodland trail: Not timed")
  tab.click("Drop this stop")
  tab.click("Timetable")
  expect column(tab, 2) == "2 min, 4 min, 9 min, 8 min, 11 min"
  expect shown(tab, ".times small") == List.filled(5, Text("Not timed"))
  expect tab.is_visible("They'd make it, with 58 min to spare")
}

test "an untimed leg takes on a timed walk, and is still not timed" {
  tab = open_tab("/")
  tab.click("Woodland trail: Not timed")
  type_time(tab, 10, 0)
  tab.click("Drop this stop")
  expect shown(tab, ".stop-card h2, .stop-card .badge") == ["Frog pond", "Not timed"]
  if each(false, true) { tab.click("Start walking") }
  expect shown(tab, ".taken-on") == [
    "Includes the walk to Woodland trail, which you dropped. That's your 10:00, plus a guess of 5:00 for this leg, or 15:00 in all.",
  ]
  tab.click("Timetable")
  expect column(tab, 2) == "2 min, 4 min, 27 min, 8 min, 11 min"
  expect tab.is_visible("They'd make it, with 40 min to spare")
}

test "once the stopwatch runs past the guess, the card gives its reading in the guess's place" {
  included = "Includes the walk to Woodland trail, which you dropped. That's your 10:00"
  var trip = sample.unwalked()
  trip.enter_time(trail, 600)
  trip.open(pond)
  tab = open_tab("/")
  load(tab, trip)
  for label in ["Start walking", "Route", "Drop Woodland trail", "Walk"] { tab.click(label) }
  wait(5m)
  expect shown(tab, ".taken-on")
    == ["{included}, plus a guess of 5:00 for this leg, or 15:00 in all."]
  wait(1s)
  expect shown(tab, ".taken-on") == ["{included}, plus 5:01 for this leg, or 15:01 in all."]
}

test "the clocks, the latest times and the chart all count a walk that's taken on" {
  tab = open_example(without: ["Woodland trail"])
  expect shown(tab, ".scene time, .her-clock small") == ["9:56 am", "26:12 of walking", "11:23 am"]
  tab.click("Timetable")
  expect column(tab, 8) == "9:53 am, 10:27 am, 11:31 am, 12:11 pm, 12:30 pm"
  expect tab.attribute(css(".day-chart svg:nth-of-type(3) .part-walk"), "width") == "42"
}

test "a walk that's carried on keeps what it took on, and a retiming starts from nothing" {
  (button, readings) = each(
    ("Not there yet", ["27:12 of walking", "11:01 am", "6:22", "42:48"]),
    ("Retime", ["4:25 of walking", "10:20 am", "1:00", "1:48"]),
  )
  tab = open_example(without: ["Woodland trail"])
  tab.click(button)
  wait(1m)
  expect shown(tab, ".her-clock small, .their-clock time, .comparison dd")
    == readings.map(it => Text(it))
}

test "a long name and a long walk that are taken on still fit a small phone" {
  set_time_limit(120s)
  var trip = sample.walked()
  trip.change_stop(trail, :rename("Oaksandashesandelms".repeat(3)))
  trip.enter_time(pond, 36_000)
  trip.drop_stop(trail)
  trip.open(pond)
  tab = open_tab("/")
  tab.resize(340, 640)
  load(tab, trip)
  expect not tab.overflows_horizontally(css("html, .stop-card .alert, .taken-on"))
  tab.click("Timetable")
  expect not tab.overflows_horizontally(css("html, .times"))
}
