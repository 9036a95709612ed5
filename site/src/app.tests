import test_tabs { css, open_tab, wait }
import ./helpers { enter, shown }
import ./screens { Screen }

with test_tabs

test "every screen fits a small phone, even with a long name" {
  set_time_limit(120s)
  tab = open_tab("/")
  tab.resize(340, 640)
  tab.click("Show a finished example")
  tab.click("Route")
  enter(tab, "Name of Frog pond", "Frogsandtoadsandnewts".repeat(3))
  for screen in Screen.all {
    tab.click(screen.label)
    expect not tab.overflows_horizontally(css("html"))
  }
}

test "on a phone the big button needs no scrolling, and a double tap on it does no harm" {
  set_time_limit(120s)
  tab = open_tab("/")
  tab.resize(375, 660)
  start = tab.bounding_box("Start walking")
  expect start.y + start.height < tab.bounding_box(css(".screens")).y

  tab.double_click("Start walking")
  wait(5s)
  expect tab.count(css(".ticking")) == 1
  tab.double_click("I'm here")
  expect shown(tab, ".stop-card .badge, .comparison dd") == ["2 checks left", "0:05", "1 min"]
  expect tab.count(css(".ticking")) == 0
}

test "on a phone, arriving brings the checks and the way on into sight" {
  tab = open_tab("/")
  tab.resize(375, 660)
  tab.click("Start walking")
  wait(5s)
  tab.click("I'm here")
  wait(2s)
  onward = tab.bounding_box("Start walking to Toilets")
  expect onward.y + onward.height < tab.bounding_box(css(".screens")).y
  expect tab.bounding_box("Yes").y > tab.bounding_box(css(".forecast")).height
}

test "the page survives random steps" {
  set_time_limit(120s)
  tab = open_tab("/")
  if each(false, true) { tab.click("Show a finished example") }
  tab.run_random_steps(60)
}
