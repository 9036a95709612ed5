import test_tabs { open_tab, wait }
import ../helpers { shown, type_time }

with test_tabs

test "a leg is timed, without its pause, and stretched" {
  tab = open_tab("/")
  tab.click("Start walking")
  wait(50s)
  expect shown(tab, ".comparison dd") == ["0:50", "1:30"]
  tab.click("Pause")
  wait(5m)
  tab.click("Resume")
  wait(20s)
  tab.click("I'm here")
  expect shown(tab, ".comparison dd") == ["1:10", "3 min"]
}

test "the stopwatch runs on while the page is closed" {
  first = open_tab("/")
  first.click("Start walking")
  first.close()
  wait(10m)
  expect shown(open_tab("/"), ".comparison dd") == ["10:00", "18:00"]
}

test "a retiming counts only once it's finished" {
  tab = open_tab("/")
  type_time(tab, 2, 0)
  tab.click("Retime")
  wait(9s)
  tab.click("Cancel timing")
  tab.click("Throw it away")
  expect shown(tab, ".comparison dd") == ["2:00", "4 min"]

  tab.click("Retime")
  wait(9s)
  tab.click("I'm here")
  expect shown(tab, ".comparison dd") == ["0:09", "1 min"]
}

test "a leg that was ended too soon carries on" {
  tab = open_tab("/")
  type_time(tab, 2, 0)
  tab.click("Not there yet")
  wait(15s)
  tab.click("I'm here")
  expect shown(tab, ".comparison dd") == ["2:15", "5 min"]
}

test "a blank or impossible time isn't saved" {
  tab = open_tab("/")
  tab.click("Type a time")
  tab.click("Save time")
  expect tab.is_visible("A walk takes at least a second.")
  tab.type("Minutes", "2")
  tab.type("Seconds", "75")
  tab.click("Save time")
  tab.click("Cancel")
  expect shown(tab, ".stop-card .badge") == ["Not timed"]
}

test "a leg that's started in one tab can be ended in another" {
  (first, second) = (open_tab("/"), open_tab("/"))
  first.click("Start walking")
  wait(20s)
  second.click("I'm here")
  wait(5s)
  expect shown(first, ".comparison dd") == ["0:20", "1 min"]
}
