import test_tabs { BrowserTab, css, open_tab }
import ../helpers { column, shown, type_time, walk_whole_route }

with test_tabs

fn bar(tab: BrowserTab, stop: Int, part: Str) -> Text {
  target = css(".day-chart svg:nth-of-type({stop}) .{part}")
  "{tab.attribute(target, "x") else ""}+{tab.attribute(target, "width") else ""}"
}

test "a whole walk gives the timetable that was worked out by hand" {
  set_time_limit(120s)
  tab = open_tab("/")
  walk_whole_route(tab)
  tab.click("See the timetable")

  expect column(tab, 1) == "Drop-off, Toilets, Woodland trail, Frog pond, Lunch, Bus home"
  expect column(tab, 2) == "3 min, 5 min, 27 min, 11 min, 8 min, 13 min"
  expect column(tab, 3) == "9:33 am, 9:50 am, 10:39 am, 11:05 am, 11:34 am, 12:19 pm"
  expect column(tab, 4) == "5 min, 20 min, 3 min, 4 min, 0 min, 3 min"
  expect column(tab, 5) == "5 min, 0 min, 10 min, 15 min, 30 min, 0 min"
  expect column(tab, 6) == "2 min, 2 min, 2 min, 2 min, 2 min, 2 min"
  expect column(tab, 7) == "9:45 am, 10:12 am, 10:54 am, 11:26 am, 12:06 pm, 12:24 pm"
  expect column(tab, 8) == "9:51 am, 10:18 am, 11:00 am, 11:32 am, 12:12 pm, 12:30 pm"
  expect shown(tab, ".cost-sum dd") == ["67", "35", "60", "12", "174"]
  expect shown(tab, ".forecast p") == [
    "It's tight, with 6 min to spare",
    "All aboard at 12:24 pm, for the bus at 12:30 pm.",
    "All 6 stops are timed and checked.",
  ]
}

test "the chart puts each part in its place, and shades what comes after the bus" {
  tab = open_tab("/")
  type_time(tab, 20, 0)
  tab.click("Timetable")
  toilets = ["walk", "queues", "stay", "head_count"].map(part => bar(tab, 2, "part-{part}"))
  expect toilets == ["618+4", "622+17", "639+0", "639+2"]
  expect bar(tab, 6, "bus-gone") == "750+10"
  expect tab.count(css(`.day-chart line[x1="750"][x2="750"]`)) == 6
  expect tab.count(css(".too-late")) == 6
}

test "the timetable marks the stops that are still guesses" {
  tab = open_tab("/")
  type_time(tab, 1, 0)
  expect not tab.is_visible("See the timetable")
  tab.click("Timetable")
  expect shown(tab, ".times small") == ["2 checks left"] + List.filled(5, Text("Not timed"))
  expect tab.count(css(".too-late, .bus-gone")) == 0
}
