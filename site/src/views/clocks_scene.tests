import test_tabs { BrowserTab, css, open_tab, wait }
import ../helpers { answer, shown, type_time }

with test_tabs

fn angles(tab: BrowserTab, clock: Str) -> List<F64> {
  ["hour", "minute", "second"].map(hand => {
    style = tab.attribute(css(".{clock} .{hand}"), "style") else ""
    degrees = style.replace("rotate:", "").cut('d').0.trim().to_float() else panic("no angle")
    degrees % 360.0
  })
}

test "the clocks start together, and the children's runs faster" {
  tab = open_tab("/")
  expect shown(tab, ".scene time") == ["9:30 am", "9:30 am"]
  tab.click("Start walking")
  wait(150s)
  expect shown(tab, ".scene time") == ["9:32 am", "9:34 am"]
  expect angles(tab, "her-clock") == [286.25, 195.0, 180.0]
  expect angles(tab, "their-clock") == [287.25, 207.0, 180.0]
}

test "at a stop, only the children's clock takes on the queues, the stay and the head count" {
  tab = open_tab("/")
  type_time(tab, 1, 0)
  expect shown(tab, ".scene time") == ["9:31 am", "9:44 am"]
  answer(tab, :curb, "No")
  expect shown(tab, ".scene time") == ["9:31 am", "9:47 am"]
  expect shown(tab, ".cost-sum dd") == ["2", "8", "5", "2", "17"]
  expect shown(tab, ".leave b") == ["9:47 am", "10:08 am"]

  tab.click("Start walking to Toilets")
  wait(2m)
  tab.click("Lunch: Not timed")
  expect shown(tab, ".scene time, .scene small")
    == ["9:33 am", "3:00 of walking", "9:50 am", "on the way"]
}

test "she learns that they'd miss the bus while she's still walking" {
  tab = open_tab("/")
  expect shown(tab, ".forecast p") == [
    "They'd make it, with 24 min to spare",
    "All aboard at 12:06 pm, for the bus at 12:30 pm.",
    "A guess so far: 0 of 6 stops complete.",
  ]
  expect tab.count(css(".their-clock .smile")) == 1

  tab.click("Start walking")
  wait(10m)
  expect tab.is_visible("It's tight, with 8 min to spare")
  wait(5m)
  expect tab.is_visible("They'd miss the bus by 1 min")
  expect tab.count(css(".their-clock .frown")) == 1
}
