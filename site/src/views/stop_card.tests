import test_tabs { css, open_tab, wait }
import ../helpers { answer, shown, type_time, walk_whole_route }

with test_tabs

test "a stop is complete only when it's timed and checked" {
  tab = open_tab("/")
  expect shown(tab, "[aria-pressed=true]").is_empty()
  answer(tab, :curb, "Yes")
  expect shown(tab, "[aria-pressed=true]") == ["Yes"]
  answer(tab, :gate, "3")
  expect shown(tab, ".stop-card .badge") == ["Not timed"] and tab.count(css(".tick")) == 0
  type_time(tab, 1, 0)
  expect shown(tab, ".stop-card .badge") == ["Complete"] and tab.count(css(".tick")) == 1
  answer(tab, :gate, "")
  expect shown(tab, ".stop-card .badge") == ["1 check left"] and tab.count(css(".tick")) == 0
}

test "she can look at another stop while the stopwatch runs" {
  tab = open_tab("/")
  type_time(tab, 1, 0)
  tab.click("Start walking to Toilets")
  tab.click("Lunch: Not timed")
  expect shown(tab, ".trail .walked .name") == ["Drop-off"]
  expect shown(tab, ".trail .walking .name") == ["Toilets"]
  expect shown(tab, ".trail [aria-current] .name") == ["Lunch"]
  expect tab.is_visible("You're still timing the walk to Toilets.")
  wait(30s)
  tab.click("Back to the stopwatch")
  tab.click("I'm here")
  expect shown(tab, ".stop-card h2, .comparison dd") == ["Toilets", "0:30", "1 min"]
}

test "at the end she's led back to what she skipped" {
  tab = open_tab("/")
  tab.click("Bus home: Not timed")
  type_time(tab, 5, 0)
  tab.click("Still to do: Drop-off")
  expect shown(tab, ".stop-card h2") == ["Drop-off"] and tab.is_visible("Start walking")
}

test "with one check left, nothing says that she has finished" {
  tab = open_tab("/")
  walk_whole_route(tab)
  tab.click("Toilets: Complete")
  expect tab.is_visible("See the timetable") and tab.count(css(".badge.success")) == 1

  answer(tab, :sinks, "")
  expect not tab.is_visible("See the timetable") and tab.count(css(".badge.success")) == 0
  expect tab.is_visible("A guess so far: 5 of 6 stops complete.")

  // It has been timed, so going back to it doesn't start the stopwatch.
  tab.click("Drop-off: Complete")
  tab.click("Still to do: Toilets")
  expect shown(tab, ".hers dd") == ["2:30"] and tab.count(css(".ticking")) == 0
}

test "the stop that she's walking to isn't offered for dropping" {
  tab = open_tab("/")
  tab.click("Lunch: Not timed")
  expect tab.is_visible("Drop this stop")
  tab.click("Start walking")
  expect not tab.is_visible("Drop this stop")
}

test "a double tap drops one stop, and not the next one too" {
  tab = open_tab("/")
  tab.click("Toilets: Not timed")
  tab.double_click("Drop this stop")
  expect shown(tab, ".trail .name")
    == ["Drop-off", "Woodland trail", "Frog pond", "Lunch", "Bus home"]
}

test "when a button brings up another stop, the keyboard goes to its name" {
  tab = open_tab("/")
  tab.click("Toilets: Not timed")
  type_time(tab, 1, 0)
  tab.press_in(each("Drop this stop", "Start walking to Woodland trail"), "enter")
  expect tab.is_focused(css("h2", text: "Woodland trail"))
}
