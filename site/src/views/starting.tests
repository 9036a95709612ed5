import test_tabs { open_tab }
import ../helpers { enter, open_example, saved_trip, shown, store_unheard, type_time }

with test_tabs

test "the example is a finished walk, and leaves nothing behind" {
  tab = open_example()
  expect tab.is_visible("They'd miss the bus by 7 min")
  expect tab.is_visible("All 6 stops are timed and checked.")
  tab.click("Lunch: Complete")
  tab.click("Start my own")
  expect tab.is_visible("A guess so far: 0 of 6 stops complete.")
}

test "her own work is erased only if she says so" {
  tab = open_tab("/")
  type_time(tab, 1, 0)
  expect not tab.is_visible("Show a finished example")
  tab.click("Route")
  tab.click("Start over")
  tab.click("Cancel")
  expect tab.is_visible("2 checks left · 1:00")
  tab.click("Start over")
  tab.click("Erase it")
  expect shown(tab, ".stop-card .badge") == ["Not timed"]
}

test "a saved trip that breaks the rules is reported, and the page still works" {
  tab = open_tab("/")
  tab.store(:unsent, "trip", `{"place":"","start":1,"bus":2,"route":{"stops":[],"next_id":0}}`)
  tab.reload()
  expect tab.is_visible("The saved trip couldn't be read, so this is the sample.")
  type_time(tab, 1, 0)
  expect shown(tab, ".comparison dd") == ["1:00", "2 min"]
}

test "any work of hers is asked about, even on the example" {
  tab = if each(false, true) { open_example() } else { open_tab("/") }
  (screen, label, typed) = each(
    ("Walk", "Notes", "Bay 2"),
    ("Route", "Where you're going", "The zoo"),
    ("Class", "Children", "22"),
    ("Class", "The bus leaves for home", "13:00"),
  )
  tab.click(screen)
  enter(tab, label, typed)
  tab.click("Route")
  tab.click("Start over")
  expect tab.is_visible("Erase this trip?")
}

test "a tab that still shows the sample asks before it erases another tab's work" {
  (asleep, awake) = (open_tab("/"), open_tab("/", browser: "phone"))
  type_time(awake, 1, 0)
  store_unheard(asleep, saved_trip(awake))
  asleep.click("Show a finished example")
  asleep.click("Cancel")
  asleep.reload()
  expect shown(asleep, ".comparison dd") == ["1:00", "2 min"]
}

test "a saved stopwatch that leads to no stop doesn't leave her unable to time anything" {
  tab = open_tab("/")
  tab.click("Start walking")
  saved = tab.stored(:unsent, "trip") else panic("nothing was saved")
  tab.store(:unsent, "trip", saved.replace(`"to":0`, `"to":9`))
  tab.reload()
  expect tab.is_visible("Start walking")
  expect tab.is_visible("The saved trip couldn't be read, so this is the sample.")
}
