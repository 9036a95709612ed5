import test_tabs { BrowserTab, css, open_tab, wait }
import ../helpers { enter, load, saved_trip, shown, type_time }
import ../rules/sample

with test_tabs

fn retime(tab: BrowserTab, button: Str = "Retime") {
  tab.click(button)
  wait(2s)
  tab.click("I'm here")
  wait(2s)
}

fn ways_back(tab: BrowserTab) -> List<Text> {
  shown(tab, ".stop-card button").filter(label => label.starts_with("Back to"))
}

fn slip_at_the_trail() -> BrowserTab {
  tab = open_tab("/")
  tab.click("Show a finished example")
  tab.click("Woodland trail: Complete")
  retime(tab)
  expect ways_back(tab) == ["Back to 17:25"]
  tab
}

test "a slip on Retime can be taken back" {
  tab = slip_at_the_trail()
  expect tab.is_visible("They'd make it, with 24 min to spare")
  tab.click("Back to 17:25")
  tab.reload()
  expect shown(tab, ".hers dd") == ["17:25"] and tab.is_visible("They'd miss the bus by 7 min")
}

test "going back restores where it was timed from, and keeps a newer stay" {
  set_time_limit(120s)
  tab = open_tab("/")
  for label in ["Show a finished example", "Drop Woodland trail", "Frog pond: Complete"] {
    tab.click(label)
  }

  retime(tab)
  enter(tab, "Minutes to spend here", "10")
  tab.click("Back to 5:22")
  expect shown(tab, ".hers dd") == ["5:22"] and ways_back(tab) == []
  expect tab.has_text(css(".taken-on"), "Includes the walk to Woodland trail")
  expect tab.is_visible("The route has changed: 1 walk to retime.")
  expect tab.value("Minutes to spend here") == "10"
  expect tab.is_visible("They'd make it, with 13 min to spare")
}

test "a stop that's timed for the first time has nothing to go back to" {
  tab = open_tab("/")
  retime(tab, button: "Start walking")
  expect shown(tab, ".hers dd") == ["0:02"] and ways_back(tab) == []
}
