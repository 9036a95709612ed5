import test_tabs { open_tab }
import ../helpers { load, saved_trip }
import ../rules/pace { WalkSeconds }
import ../rules/route { drop_off_id }
import ../rules/sample

// A walk takes at least a second.
type Walked = WalkSeconds where it >= 1

test "any time that a walk can have is shown, and is saved as it was" (seconds: Walked)
    with test_tabs {
  set_time_limit(120s)
  var trip = sample.unwalked()
  trip.enter_time(drop_off_id, seconds)
  tab = open_tab("/")
  load(tab, trip)
  tab.click("Type a time")
  expect (tab.value("Minutes"), tab.value("Seconds")) == ("{seconds / 60}", "{seconds % 60}")
  tab.click("Save time")
  expect saved_trip(tab) == trip and not tab.is_visible("Save time")
}
