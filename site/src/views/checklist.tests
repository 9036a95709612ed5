import test_tabs { open_tab }
import ../helpers { answer, shown, type_time }

with test_tabs

test "a count replaces the guess, and shows its queue" {
  tab = open_tab("/")
  tab.click("Toilets: Not timed")
  tab.click("More: How many stalls are working?")
  tab.click("More: How many stalls are working?")
  expect shown(tab, ".check small")
    == ["Waiting for a stall: 23 min", "Washing hands: 5 min, guessing 2"]
}

test "an impossible count is turned down, and the last one stands" {
  tab = open_tab("/")
  answer(tab, :gate, "3")
  answer(tab, :gate, each("-1", "-2", "1000", "lots"))
  tab.reload()
  expect tab.value("How many can go through the entrance at once?") == "3"
}

test "what's half typed stays with its own stop" {
  tab = open_tab("/")
  tab.type("Notes", "Gate code 1234")
  tab.type("Minutes to spend here", "12")
  tab.click("Lunch: Not timed")
  expect tab.value("Notes") == "" and tab.value("Minutes to spend here") == "30"
  tab.click("Drop-off: Not timed")
  expect tab.value("Notes") == "Gate code 1234" and tab.value("Minutes to spend here") == "12"
}

test "a count that she has just typed outlasts a reload" {
  tab = open_tab("/")
  tab.click("Toilets: Not timed")
  tab.type("How many stalls are working?", "1")
  tab.reload()
  expect tab.value("How many stalls are working?") == "1"
}

test "a stay is tapped down five minutes at a time" {
  tab = open_tab("/")
  tab.click("Lunch: Not timed")
  tab.click("Less: Minutes to spend here")
  expect tab.value("Minutes to spend here") == "25"
  expect tab.is_visible("They'd make it, with 29 min to spare")
}

test "toilets with no sink in reach can be completed truthfully" {
  tab = open_tab("/")
  tab.click("Toilets: Not timed")
  type_time(tab, 2, 0)
  answer(tab, :stalls, "4")
  answer(tab, :sinks, "0")
  tab.reload()
  expect shown(tab, ".stop-card .badge, .check small") == [
    "Complete",
    "Waiting for a stall: 12 min",
    "Washing hands: 10 min",
    "No sink is in reach, so bring a step or hand wipes.",
  ]
}
