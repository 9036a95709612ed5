import test_tabs { css, open_tab, wait }
import ../helpers {
  answer, copied_text, enter, open_example, saved_trip, shown, store_unheard, type_time,
  walk_whole_route,
}
import ../rules/sample { lunch, pond }
import ../rules/stops { Timing }

with test_tabs

test "retiming one stop and dropping another leaves the rest of her times alone" {
  tab = open_tab("/")
  walk_whole_route(tab)
  tab.click("Toilets: Complete")
  tab.click("Retime")
  wait(30s)
  tab.click("I'm here")
  tab.click("Route")
  tab.click("Drop Frog pond")

  expect shown(tab, ".stop-row small") == [
    "Complete · 1:20",
    "Complete · 0:30",
    "Complete · 15:00",
    "Dropped · 5:40",
    "Needs retiming · 4:10",
    "Complete · 7:00",
  ]
  expect tab.is_visible("They'd make it, with 32 min to spare")
  expect tab.is_visible("The route has changed: 1 walk to retime.")

  tab.click("Put back Frog pond")
  expect tab.is_visible("They'd make it, with 10 min to spare")
  expect tab.is_visible("All 6 stops are timed and checked.")
}

test "a stop can be dropped on the walk, and she can vouch for the next one's time" {
  tab = open_tab("/")
  walk_whole_route(tab)
  tab.click("Frog pond: Complete")
  tab.click("Drop this stop")
  expect shown(tab, ".stop-card h2, .stop-card .alert p") == [
    "Lunch",
    "This walk now begins at Woodland trail, which isn't where you timed it from. Retime it if it's changed.",
  ]
  tab.click("Bus home: Complete")
  tab.click("Still to do: Lunch")
  tab.click("It's about the same as my 4:10")
  expect shown(tab, ".comparison dd") == ["4:10", "8 min"]
  expect tab.is_visible("All 5 stops are timed and checked.")
}

test "a drop can be undone" {
  tab = open_tab("/")
  tab.click("Toilets: Not timed")
  tab.click("Drop this stop")
  expect tab.count(css(".trail li")) == 5
  tab.click("Undo")
  expect tab.count(css(".trail li")) == 6 and shown(tab, ".stop-card h2") == ["Toilets"]
}

test "a stop that's added and renamed is asked its own checks, and counts in the day" {
  tab = open_tab("/")
  tab.click("Route")
  tab.type("Kind of stop", "Play or activity")
  tab.click("Add to the route")
  expect tab.is_focused("Add to the route")
  enter(tab, "Name of Play or activity", " Swings ")
  enter(tab, "Name of Swings", "  ")
  tab.click("Walk")
  tab.click("Swings: Not timed")
  expect shown(tab, ".check b") == ["Can you watch everyone from one spot?"]
  expect tab.is_visible("Stop 6 of 7") and tab.is_visible("They'd miss the bus by 6 min")
}

test "a stop can be moved to the end, and another deleted" {
  tab = open_tab("/")
  tab.click("Route")
  tab.focus(css(".stops li:first-child > button"))
  for key in ["space", "down", "down", "down", "space"] { tab.press(key) }
  tab.click("Drop Frog pond")
  tab.click("Delete Frog pond")
  tab.click("Delete")
  expect tab.count(css(".stop-row")) == 5
  tab.click("Walk")
  expect shown(tab, ".trail .name")
    == ["Drop-off", "Woodland trail", "Lunch", "Toilets", "Bus home"]
}

test "two tabs that work on the trip at once lose nothing" {
  (first, second) = (open_tab("/"), open_tab("/"))
  second.click("Route")
  type_time(first, 1, 0)
  first.click("Start walking to Toilets")
  second.click("Drop Lunch")
  expect second.is_disabled("Drop Toilets")
  answer(first, :stalls, "3")
  enter(second, "Name of Toilets", "Restrooms")
  wait(20s)
  first.click("I'm here")
  expect first.is_visible("Restrooms: 1 check left") and first.is_visible("Stop 2 of 5")
  expect second.is_visible("1 check left · 0:20")
}

// A tab that's asleep in the background may not have heard what another one saved.
test "a tab that's out of date doesn't undo a newer timing" {
  tab = open_tab("/")
  tab.click("Lunch: Not timed")
  type_time(tab, 4, 0)
  tab.click("Frog pond: Not timed")
  tab.click("Drop this stop")
  var newer = saved_trip(tab)
  newer.change_stop(lunch, :time(Timing { seconds: 420, from: pond }))
  store_unheard(tab, newer)

  tab.click(each("Yes", "Drop this stop", "It's about the same as my 4:00"))
  tab.reload()
  tab.click("Route")
  expect shown(tab, ".stop-row small")[4].ends_with("7:00")
}

test "swapping two stops keeps every time, and flags the three walks that changed" {
  tab = open_example()
  tab.click("Route")
  tab.focus(css(".stops li:first-child > button"))
  for key in ["space", "down", "space"] { tab.press(key) }
  expect shown(tab, ".stop-row small") == [
    "Complete · 1:14",
    "Needs retiming · 17:25",
    "Needs retiming · 2:11",
    "Needs retiming · 5:22",
    "Complete · 4:25",
    "Complete · 7:38",
  ]
}

test "deleting the stop that she dropped doesn't send her back to the drop-off" {
  tab = open_tab("/")
  tab.click("Frog pond: Not timed")
  tab.click("Drop this stop")
  type_time(tab, 4, 0)
  tab.click("Route")
  tab.click("Delete Frog pond")
  tab.click("Delete")
  tab.click("Walk")
  expect shown(tab, ".stop-card h2, .hers dd") == ["Lunch", "4:00"]
}

test "Route gives the guess for an untimed walk, dropped or not, and says which is being timed" {
  tab = open_tab("/")
  tab.click("Route")
  expect shown(tab, ".stop-row small")[2] == "Not timed · guessing 12:00"
  tab.click("Drop Woodland trail")
  expect shown(tab, ".stop-row small")[2] == "Dropped · guessing 12:00"
  for label in ["Walk", "Start walking", "Route"] { tab.click(label) }
  expect shown(tab, ".stop-row small")[0] == "Being timed"
}

test "Route puts retiming before an unanswered check, and the other places put the check first" {
  set_time_limit(120s)
  tab = open_example()
  for label in ["Drop Frog pond", "Lunch: Complete"] { tab.click(label) }
  answer(tab, :seats, "")
  expect shown(tab, ".stop-card .badge") == ["1 check left"]
  expect not tab.screen().contains("Needs retiming")
  expect tab.is_visible("They'd make it, with 15 min to spare")
  expect tab.is_visible("A guess so far: 4 of 5 stops complete.")

  tab.click("Route")
  expect shown(tab, ".stop-row small")[4] == "Needs retiming · 4:25"

  tab.click("Timetable")
  expect shown(tab, ".times .warning") == ["1 check left"]
  text = copied_text(tab)
  expect text.lines().has("1 check left.") and not text.contains("Needs retiming")
}
