import test_tabs { open_tab }
import ../helpers { enter, shown, type_time }

with test_tabs

// The sample begins with 24 minutes to spare.
test "each setting moves the forecast by its own amount" {
  (label, typed, spare) = each(
    ("Children", "20", "33 min"),
    ("Being counted", "6", "18 min"),
    ("Filing through a door or a gap", "10", "19 min"),
    ("Using a toilet stall", "60", "28 min"),
    ("Washing hands", "8", "27 min"),
    ("Having a look", "200", "17 min"),
    ("The bus drops you off", "09:15", "39 min"),
    ("The bus leaves for home", "13:45", "1 h 39 min"),
    ("Their time, as a percentage of yours", "100", "50 min"),
  )
  tab = open_tab("/")
  tab.click("Class")
  enter(tab, label, typed)
  tab.reload()
  expect tab.is_visible("They'd make it, with {spare} to spare")
}

test "younger children stretch her time further, and leave it as it was" {
  tab = open_tab("/")
  type_time(tab, 5, 0)
  tab.click("Class")
  tab.click("4–5 yrs")
  expect shown(tab, ".stretch b") == ["22 min"]
  tab.click("Walk")
  expect shown(tab, ".comparison dd") == ["5:00", "11 min"]
}

test "a bus at 12:30 at night is pointed out" {
  tab = open_tab("/")
  tab.click("Class")
  enter(tab, "The bus leaves for home", "00:30")
  expect tab.is_visible("The bus home has to leave after the drop-off.")
}

test "a class can't be left with no children" {
  tab = open_tab("/")
  tab.click("Class")
  enter(tab, "Children", "")
  expect tab.value("Children") == "30"
  enter(tab, "Children", "0")
  expect tab.value("Children") == "30" and tab.is_visible("Use 1 to 200.")
}

test "a bus time can be typed a key at a time" {
  tab = open_tab("/")
  tab.click("Class")

  // Asking about layout moves the test to Chromium, which has a real time field.
  expect not tab.overflows_horizontally("The bus leaves for home")
  tab.focus("The bus leaves for home")
  for key in ["0", "1", "4", "5", "p", "enter"] { tab.press(key) }
  tab.click("Walk")
  expect tab.is_visible("All aboard at 12:06 pm, for the bus at 1:45 pm.")
}

test "each age has its own pace" {
  tab = open_tab("/")
  tab.click("Class")
  for (age, minutes) in [("10+ yrs", 13), ("8–9 yrs", 15), ("6–7 yrs", 18)] {
    tab.click(age)
    expect shown(tab, ".stretch b") == ["{minutes} min"]
  }
}
