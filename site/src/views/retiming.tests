import test_tabs { BrowserTab, css, open_tab, wait }
import ../helpers { enter, load, open_example, saved_trip, shown, store_unheard, type_time }
import ../rules/sample { Middle, trail }

with test_tabs

fn retime(tab: BrowserTab, button: Str = "Retime") {
  tab.click(button)
  wait(2s)
  tab.click("I'm here")
  wait(2s)
}

fn back_to_buttons(tab: BrowserTab) -> List<Text> {
  shown(tab, ".stop-card button").filter(label => label.starts_with("Back to"))
}

fn slip_at_the_trail() -> BrowserTab {
  tab = open_example(at: "Woodland trail")
  retime(tab)
  expect back_to_buttons(tab) == ["Back to 17:25"]
  tab
}

test "a slip on Retime can be taken back" {
  tab = slip_at_the_trail()
  expect tab.is_visible("They'd make it, with 24 min to spare")
  tab.click("Back to 17:25")
  tab.reload()
  expect shown(tab, ".hers dd") == ["17:25"] and tab.is_visible("They'd miss the bus by 7 min")
}

test "going back restores where it was timed from, and keeps a newer stay" {
  set_time_limit(120s)
  tab = open_example()
  for label in ["Drop Woodland trail", "Frog pond: Complete"] { tab.click(label) }
  retime(tab)
  enter(tab, "Minutes to spend here", "10")
  tab.click("Back to 5:22")
  expect shown(tab, ".hers dd") == ["5:22"] and back_to_buttons(tab) == []
  expect tab.has_text(css(".taken-on"), "Includes the walk to Woodland trail")
  expect tab.is_visible("The route has changed: 1 walk to retime.")
  expect tab.value("Minutes to spend here") == "10"
  expect tab.is_visible("They'd make it, with 13 min to spare")
}

test "a stop that's timed for the first time has nothing to go back to" {
  tab = open_tab("/")
  retime(tab, button: "Start walking")
  expect shown(tab, ".hers dd") == ["0:02"] and back_to_buttons(tab) == []
}

test "the button is on that stop's card alone, and waits while she looks elsewhere" {
  tab = slip_at_the_trail()
  tab.click("Lunch: Complete")
  expect back_to_buttons(tab) == []
  type_time(tab, 5, 0)
  tab.click("Woodland trail: Complete")
  expect back_to_buttons(tab) == ["Back to 17:25"]
}

test "the button goes for good once the time changes again, or any stopwatch starts, in any tab" {
  tab = slip_at_the_trail()
  used = if each(false, true) { open_tab("/") } else { tab }
  if each(false, true) {
    type_time(used, 9, 0)
    type_time(used, 0, 2)
  } else {
    used.click("{each("Woodland trail", "Lunch")}: Complete")
    used.click("Retime")
    wait(1s)
    for label in ["Cancel timing", "Throw it away", "Woodland trail: Complete"] {
      used.click(label)
    }
  }

  expect shown(tab, ".hers dd") == ["0:02"] and back_to_buttons(tab) == []
}

test "the button outlasts a no to Same way back, and goes with a yes" {
  tab = open_example()
  retime(tab)
  tab.click("Same way back")
  expect tab.is_visible(
    "Your walks out add up to 30:37. That would replace your 0:02 for the walk back."
  )
  tab.click("Keep my time")
  expect back_to_buttons(tab) == ["Back to 7:38"]

  for label in ["Same way back", "Use 30:37"] { tab.click(label) }
  expect back_to_buttons(tab) == [] and tab.is_visible("They'd miss the bus by 49 min")
}

test "a tab that's out of date doesn't put its old time over a newer one" {
  tab = slip_at_the_trail()
  var newer = saved_trip(tab)
  if each(false, true) {
    newer.enter_time(trail, 900)
  } else {
    newer.set_off(trail, Moment.from_ms(0))
  }

  store_unheard(tab, newer)
  tab.click("Back to 17:25")
  expect saved_trip(tab) == newer and back_to_buttons(tab) == []
  expect tab.is_visible(
    "The trip was changed in another tab, so your earlier time hasn't been put back."
  )
}

test "on a phone the button is in sight after she arrives, and a double tap on it does no more" {
  set_time_limit(120s)
  tab = open_example(at: "Woodland trail", is_phone: true)
  var expected = saved_trip(tab)
  retime(tab)
  (button, forecast) = (tab.bounding_box("Back to 17:25"), tab.bounding_box(css(".forecast")))
  expect button.y > forecast.y + forecast.height and button.y < 600.0
  expect button.height == tab.bounding_box("Retime").height
  tab.double_click("Back to 17:25")
  expect saved_trip(tab) == expected and tab.count(css("dialog")) == 0
}

type Position = Int where 0 <= it <= 5

test "no time is lost to the stopwatch for good, on any route" (
  dropped: List<Middle>,
  moved: (Middle, Middle),
  position: Position,
  carries_on: Bool,
) {
  set_time_limit(120s)
  var trip = sample.walked()
  for id in dropped { trip.drop_stop(id) }
  trip.move_stop(moved.0, moved.1)
  stop = trip.route.kept()[position % trip.route.kept().size]
  trip.open(stop.id)
  tab = open_tab("/")
  load(tab, trip)
  was = shown(tab, ".hers dd")[0]

  retime(tab, button: if carries_on { "Not there yet" } else { "Retime" })
  tab.type("Notes", "Mud")
  expect back_to_buttons(tab) == ["Back to {was}"]
  tab.click("Back to {was}")
  trip.change_stop(stop.id, :note("Mud"))
  expect saved_trip(tab) == trip and back_to_buttons(tab) == []
}
