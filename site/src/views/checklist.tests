import test_tabs { BrowserTab, css }
import ../helpers {
  load, open_example, open_on, press_at, saved_trip, scroll_until, shown, type_time,
}
import ../rules/sample { lunch }

with test_tabs

const stay = "Minutes to spend here"

// A height of 0 is as far down as the page goes.
test "three presses in one place move the stay by 15 minutes, and change nothing else" {
  set_time_limit(300s)
  (is_phone, height) = each((false, 0), (true, 100), (true, 260), (true, 350), (true, 640))
  tab = open_example(at: "Lunch", is_phone: is_phone)
  scroll_until(tab, stay, F64(height))
  (less, more) = (tab.bounding_box("Less: {stay}"), tab.bounding_box("More: {stay}"))
  var expected = saved_trip(tab)

  for (button, minutes, verdict) in [
    (less, 15, "It's tight, with 8 min to spare"),
    (more, 30, "They'd miss the bus by 7 min"),
  ] {
    for _ in 0..3 { press_at(tab, button, is_phone) }
    expect tab.value(stay) == "{minutes}" and tab.is_visible(verdict)
    expected.change_stop(lunch, :stay(minutes))
    expect saved_trip(tab) == expected
  }
}

test "one tap saves a typed stay that gets them onto the bus, and starts the next walk" {
  set_time_limit(120s)
  tab = open_on(true)
  for (stop, minutes) in [("Woodland trail", 27), ("Frog pond", 5)] {
    tab.click("{stop}: Not timed")
    type_time(tab, minutes, 0)
  }

  expect tab.is_visible("They'd miss the bus by 3 min")
  scroll_until(tab, stay, each(200.0, 400.0))
  tab.type(stay, "5")
  press_at(tab, tab.bounding_box("Start walking to Lunch"), true)
  expect tab.is_visible("It's tight, with 7 min to spare")
  expect shown(tab, ".trail .walking .name") == ["Lunch"]
}

test "a press on + counts from the stay that she has just typed" {
  set_time_limit(120s)
  is_phone = each(false, true)
  tab = open_example(at: "Lunch", is_phone: is_phone)
  scroll_until(tab, stay, 260.0)
  tab.type(stay, "20")
  press_at(tab, tab.bounding_box("More: {stay}"), is_phone)
  expect tab.value(stay) == "25" and tab.is_visible("They'd miss the bus by 2 min")
}
