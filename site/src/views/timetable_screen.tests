import test_tabs { BrowserTab, css, open_tab, wait }
import ../helpers {
  booked_example, column, enter, load, open_example, shown, type_time, walk_whole_route,
}

with test_tabs

fn bar(tab: BrowserTab, stop: Int, part: Str) -> Text {
  target = css(".day-chart svg:nth-of-type({stop}) .{part}")
  "{tab.attribute(target, "x") else ""}+{tab.attribute(target, "width") else ""}"
}

test "a whole walk gives the timetable that was worked out by hand" {
  set_time_limit(120s)
  tab = open_tab("/")
  walk_whole_route(tab)
  tab.click("See the timetable")

  expect column(tab, 1) == "Drop-off, Toilets, Woodland trail, Frog pond, Lunch, Bus home"
  expect column(tab, 2) == "3 min, 5 min, 27 min, 11 min, 8 min, 13 min"
  expect column(tab, 3) == "9:33 am, 9:50 am, 10:39 am, 11:05 am, 11:34 am, 12:19 pm"
  expect column(tab, 4) == "5 min, 20 min, 3 min, 4 min, 0 min, 3 min"
  expect column(tab, 5) == "5 min, 0 min, 10 min, 15 min, 30 min, 0 min"
  expect column(tab, 6) == "2 min, 2 min, 2 min, 2 min, 2 min, 2 min"
  expect column(tab, 7) == "9:45 am, 10:12 am, 10:54 am, 11:26 am, 12:06 pm, 12:24 pm"
  expect column(tab, 8) == "9:51 am, 10:18 am, 11:00 am, 11:32 am, 12:12 pm, 12:30 pm"
  expect shown(tab, ".cost-sum dd") == ["67", "35", "60", "12", "174"]
  expect shown(tab, ".forecast p") == [
    "It's tight, with 6 min to spare",
    "All aboard at 12:24 pm, for the bus at 12:30 pm.",
    "All 6 stops are timed and checked.",
  ]
}

test "the chart puts each part in its place, and shades what comes after the bus" {
  tab = open_tab("/")
  type_time(tab, 20, 0)
  tab.click("Timetable")
  toilets = ["walk", "queues", "stay", "head_count"].map(part => bar(tab, 2, "part-{part}"))
  expect toilets == ["618+4", "622+17", "639+0", "639+2"]
  expect bar(tab, 6, "bus-gone") == "750+10"
  expect tab.count(css(`.day-chart line[x1="750"][x2="750"]`)) == 6
  expect tab.count(css(".too-late")) == 6
}

test "the timetable marks the stops that are still guesses" {
  tab = open_tab("/")
  type_time(tab, 1, 0)
  expect not tab.is_visible("See the timetable")
  tab.click("Timetable")
  expect shown(tab, ".times small") == ["2 checks left"] + List.filled(5, Text("Not timed"))
  expect tab.count(css(".too-late, .bus-gone")) == 0
}

// The trail was guessed at 12 minutes, which is 22 for the class. Her 20 so far are 36.
test "while a leg runs over, only its walk grows, and the timetable still adds up" {
  tab = open_tab("/")
  tab.click("Woodland trail: Not timed")
  tab.click("Start walking")
  tab.close()
  wait(20m)
  later = open_tab("/")
  later.click("Timetable")

  expect column(later, 2) == "2 min, 4 min, 36 min, 9 min, 8 min, 11 min"
  expect column(later, 7) == "9:44 am, 10:07 am, 10:55 am, 11:24 am, 12:04 pm, 12:20 pm"
  expect column(later, 8) == "9:54 am, 10:17 am, 11:05 am, 11:34 am, 12:14 pm, 12:30 pm"
  expect shown(later, ".cost-sum dd") == ["70", "28", "60", "12", "170"]
  expect shown(later, ".times small") == List.filled(6, Text("Not timed"))
}

test "the timetable flags the walk that began at a dropped stop" {
  tab = open_example()
  tab.click("Timetable")
  expect shown(tab, ".times small").is_empty()
  tab.click("Drop Frog pond")
  expect shown(tab, ".times .stop b, .times small") == [
    "Drop-off",
    "Toilets",
    "Woodland trail",
    "Lunch",
    "Needs retiming",
    "Includes the walk to Frog pond",
    "Bus home",
  ]
}

test "on a tablet, the latest times aren't cut off" {
  tab = open_tab("/")
  tab.resize(820, 1180)
  tab.click("Timetable")
  expect not tab.overflows_horizontally(css(".times"))
}

test "the whole timetable is in sight at any width, on a screen or on paper" {
  set_time_limit(120s)
  tab = open_tab("/")
  tab.click("Route")
  enter(tab, "Name of Frog pond", "Frogsandtoadsandnewts".repeat(each(1, 3)))
  tab.click("Timetable")
  (is_printing, narrowest) = each((false, 340), (true, 560))
  tab.set_printing(is_printing)

  var too_narrow = List<Int>()
  for width in narrowest..1100 by 20 {
    tab.resize(width, 900)
    if tab.overflows_horizontally(css("html, .times")) { too_narrow.push(width) }
  }

  expect too_narrow == [] and shown(tab, ".latest").size == 6
}

test "with bookings and waiting, it still fits any width, and leaves the names room" {
  set_time_limit(120s)
  tab = open_tab("/")
  load(tab, booked_example())
  tab.click("Timetable")
  (is_printing, narrowest) = each((false, 340), (true, 560))
  tab.set_printing(is_printing)

  var too_narrow = List<Int>()
  for width in narrowest..1200 by 20 {
    tab.resize(width, 900)
    name = tab.bounding_box(css(".times .stop b", text: "Frog pond"))
    if tab.overflows_horizontally(css("html, .times")) or name.height > 25 {
      too_narrow.push(width)
    }
  }

  expect too_narrow == [] and shown(tab, ".times .booked").size == 3
}

// Inside the usual margins, A4 is 718 pixels wide and Letter is 980 high.
test "the printout has the bookings and the broken times, on one sheet" {
  set_time_limit(120s)
  tab = open_tab("/")
  load(tab, booked_example())
  tab.click("Timetable")
  tab.resize(718, 600)
  tab.set_printing(true)
  expect tab.bounding_box(css(".page")).height <= 980
  expect shown(tab, ".forecast li, .times .booked") == [
    "3 min late for Lunch.",
    "2 min late leaving Lunch.",
    "Starts at 11:20 am, after a wait of 4 min",
    "Starts at 11:47 am",
    "Out by 12:20 pm",
  ]
}
