import test_tabs { open_tab, wait }
import ../helpers { answer, enter, saved_trip, shown, store_unheard, type_time }

with test_tabs

test "a leg is timed, without its pause, and stretched" {
  tab = open_tab("/")
  tab.click("Start walking")
  wait(50s)
  expect shown(tab, ".comparison dd") == ["0:50", "1:30"]
  tab.click("Pause")
  wait(5m)
  tab.click("Resume")
  wait(20s)
  tab.click("I'm here")
  expect shown(tab, ".comparison dd") == ["1:10", "3 min"]
}

test "the stopwatch runs on while the page is closed" {
  first = open_tab("/")
  first.click("Start walking")
  first.close()
  wait(10m)
  expect shown(open_tab("/"), ".comparison dd") == ["10:00", "18:00"]
}

test "a retiming counts only once it's finished" {
  tab = open_tab("/")
  type_time(tab, 2, 0)
  tab.click("Retime")
  wait(9s)
  tab.click("Cancel timing")
  tab.click("Throw it away")
  expect shown(tab, ".comparison dd") == ["2:00", "4 min"]

  tab.click("Retime")
  wait(9s)
  tab.click("I'm here")
  expect shown(tab, ".comparison dd") == ["0:09", "1 min"]
}

test "a leg that was ended too soon carries on" {
  tab = open_tab("/")
  type_time(tab, 2, 0)
  tab.click("Not there yet")
  wait(15s)
  tab.click("I'm here")
  expect shown(tab, ".comparison dd") == ["2:15", "5 min"]
}

test "a blank or impossible time isn't saved" {
  tab = open_tab("/")
  tab.click("Type a time")
  tab.click("Save time")
  expect tab.is_visible("A walk takes at least a second.")
  tab.type("Minutes", "2")
  tab.type("Seconds", "75")
  tab.click("Save time")
  tab.click("Cancel")
  expect shown(tab, ".stop-card .badge") == ["Not timed"]
}

test "a leg that's started in one tab can be ended in another" {
  (first, second) = (open_tab("/"), open_tab("/"))
  first.click("Start walking")
  wait(20s)
  second.click("I'm here")
  wait(5s)
  expect shown(first, ".comparison dd") == ["0:20", "1 min"]
}

test "however a stop is retimed, it keeps its answers, its stay and its note" {
  tab = open_tab("/")
  type_time(tab, 2, 5)
  answer(tab, :curb, "No")
  answer(tab, :gate, "3")
  enter(tab, "Minutes to spend here", "12")
  tab.type("Notes", "Gate code 1234")

  (button, retimed) = each(("Retime", "0:09"), ("Not there yet", "2:14"), ("Type a time", "2:09"))
  tab.click(button)
  if button == "Type a time" {
    expect tab.value("Minutes") == "2" and tab.value("Seconds") == "5"
    tab.type("Seconds", "9")
    tab.click("Save time")
  } else {
    wait(9s)
    tab.click("I'm here")
  }

  tab.reload()
  expect shown(tab, ".stop-card .badge, .hers dd, [aria-pressed=true]")
    == ["Complete", retimed, "No"]
  expect tab.value("How many can go through the entrance at once?") == "3"
  expect tab.value("Minutes to spend here") == "12" and tab.value("Notes") == "Gate code 1234"
}

test "a walk goes on while she thinks better of throwing it away" {
  tab = open_tab("/")
  tab.click("Start walking")
  wait(10s)
  tab.click("Cancel timing")
  wait(5s)
  tab.click("Keep timing")
  wait(5s)
  tab.click("I'm here")
  expect shown(tab, ".hers dd") == ["0:20"]
}

test "a late yes to throwing away one walk doesn't throw away the next" {
  (first, second) = (open_tab("/"), open_tab("/"))
  first.click("Start walking")
  wait(20s)
  first.click("Cancel timing")
  second.click("I'm here")
  wait(2s)
  second.click(each("Start walking to Toilets", "Retime"))
  wait(30s)
  first.click("Throw it away")
  expect shown(first, ".hers dd") == ["0:30"]
}

test "a tab that hasn't heard of the next walk can't throw it away" {
  (asleep, awake) = (open_tab("/"), open_tab("/", browser: "phone"))
  asleep.click("Start walking")
  wait(20s)
  asleep.click("Cancel timing")

  type_time(awake, 0, 20)
  awake.click("Start walking to Toilets")
  store_unheard(asleep, saved_trip(awake))
  wait(30s)
  asleep.click("Throw it away")
  asleep.reload()
  expect shown(asleep, ".stop-card h2, .hers dd") == ["Toilets", "0:30"]
}

test "a double tap on Pause leaves the stopwatch paused" {
  tab = open_tab("/")
  tab.click("Start walking")
  wait(5s)
  tab.double_click("Pause")
  wait(20s)
  expect shown(tab, ".hers dd") == ["0:05"] and tab.is_focused("Resume")
}
