import test_tabs { BrowserTab, css, open_tab, wait }
import ../helpers { enter, load, saved_trip, shown, type_time }
import ../rules/sample

with test_tabs

fn retime(tab: BrowserTab, button: Str = "Retime") {
  tab.click(button)
  wait(2s)
  tab.click("I'm here")
  wait(2s)
}

fn ways_back(tab: BrowserTab) -> List<Text> {
  shown(tab, ".stop-card button").filter(label => label.starts_with("Back to"))
}

fn slip_at_the_trail() -> BrowserTab {
  tab = open_tab("/")
  tab.click("Show a finished example")
  tab.click("Woodland trail: Complete")
  retime(tab)
  expect ways_back(tab) == ["Back to 17:25"]
  tab
}

test "a slip on Retime can be taken back" {
  tab = slip_at_the_trail()
  expect tab.is_visible("They'd make it, with 24 min to spare")
  tab.click("Back to 17:25")
  tab.reload()
  expect shown(tab, ".hers dd") == ["17:25"] and tab.is_visible("They'd miss the bus by 7 min")
}

test "going back restores where it was timed from, and keeps a newer stay" {
  set_time_limit(120s)
  tab = open_tab("/")
  for label in ["Show a finished example", "Drop Woodland trail", "Frog pond: Complete"] {
    tab.click(label)
  }

  retime(tab)
  enter(tab, "Minutes to spend here", "10")
  tab.click("Back to 5:22")
  expect shown(tab, ".hers dd") == ["5:22"] and ways_back(tab) == []
  expect tab.has_text(css(".taken-on"), "Includes the walk to Woodland trail")
  expect tab.is_visible("The route has changed: 1 walk to retime.")
  expect tab.value("Minutes to spend here") == "10"
  expect tab.is_visible("They'd make it, with 13 min to spare")
}

test "a stop that's timed for the first time has nothing to go back to" {
  tab = open_tab("/")
  retime(tab, button: "Start walking")
  expect shown(tab, ".hers dd") == ["0:02"] and ways_back(tab) == []
}

type Middle = Int where 2 <= it <= 5
type Position = Int where 0 <= it <= 5

test "no time is lost to the stopwatch for good, on any route" (
  dropped: List<Middle>,
  moved: (Middle, Middle),
  position: Position,
  carries_on: Bool,
) {
  set_time_limit(120s)
  var trip = sample.walked()
  for id in dropped { trip.drop_stop(id) }
  trip.move_stop(moved.0, moved.1)
  stop = trip.route.kept()[position % trip.route.kept().size]
  trip.open(stop.id)
  tab = open_tab("/")
  load(tab, trip)
  was = shown(tab, ".hers dd")[0]

  retime(tab, button: if carries_on { "Not there yet" } else { "Retime" })
  tab.type("Notes", "Mud")
  expect ways_back(tab) == ["Back to {was}"]
  tab.click("Back to {was}")
  trip.change_stop(stop.id, :note("Mud"))
  expect saved_trip(tab) == trip and ways_back(tab) == []
}
