import json
import test_tabs { BrowserTab, css, open_tab, wait }
import ./helpers { answer, enter, load, open_example, saved_trip, shown }
import ./rules/bookings { Booking }
import ./rules/sample
import ./rules/trip { Trip }
import ./screens { Screen }

with test_tabs

test "the dry run in README.md goes as it's shown" {
  set_time_limit(120s)
  tab = open_tab("/")
  expect tab.is_visible("They'd make it, with 24 min to spare")

  tab.click("Type a time")
  tab.type("Minutes", "2")
  tab.click("Save time")
  expect shown(tab, ".comparison dd") == ["2:00", "4 min"]
  expect tab.is_visible("They'd make it, with 22 min to spare")

  answer(tab, :curb, "Yes")
  answer(tab, :gate, "2")
  expect shown(tab, ".stop-card .badge") == ["Complete"]

  tab.click("Toilets: Not timed")
  answer(tab, :stalls, "1")
  expect tab.is_visible("Waiting for a stall: 45 min")
  expect tab.is_visible("They'd miss the bus by 11 min")

  tab.click("Cut Lunch to 15 min")
  expect tab.is_visible("It's tight, with 4 min to spare")

  tab.click("Timetable")
  expect shown(tab, ".times tbody .time-of-day")[3..6] == ["9:50 am", "10:42 am", "10:46 am"]

  for label in ["Route", "Start over", "Erase it", "Show a finished example"] { tab.click(label) }
  expect tab.is_visible("All 6 stops are timed and checked.")
}

test "every screen fits a small phone, even with a long name" {
  set_time_limit(120s)
  tab = open_example()
  tab.resize(340, 640)
  tab.click("Route")
  enter(tab, "Name of Frog pond", "Frogsandtoadsandnewts".repeat(3))
  for screen in Screen.all {
    tab.click(screen.label)
    expect not tab.overflows_horizontally(css("html"))
  }
}

test "on a phone the big button needs no scrolling, and a double tap on it does no harm" {
  set_time_limit(120s)
  tab = open_tab("/")
  tab.resize(375, 660)
  start = tab.bounding_box("Start walking")
  expect start.y + start.height < tab.bounding_box(css(".screens")).y

  tab.double_click("Start walking")
  wait(5s)
  expect tab.count(css(".ticking")) == 1
  tab.double_click("I'm here")
  expect shown(tab, ".stop-card .badge, .comparison dd") == ["2 checks left", "0:05", "1 min"]
  expect tab.count(css(".ticking")) == 0
}

type Stage = ready | walking | arrived | planning

// The two stops are alike, so that a second tap finds the next one's button under it.
fn begin_at(tab: BrowserTab, stage: Stage) {
  var trip = Trip("The park", 9 * 60 + 30, 10 * 60 + 30)
  for i, name in ["Swings", "Slide"] {
    trip.add_stop(name, :play, 60)
    if stage == :arrived { trip.enter_time(i + 2, 60) }
  }

  trip.open(2)
  if stage == :planning {
    trip.drop_stop(3)
    trip.change_stop(3, :book(Booking { starts_at: 600 }))
  }

  load(tab, trip)
  if stage == :planning { tab.click("Route") }
  if stage == :walking { tab.click("Start walking") }
  wait(1s)
}

fn outcome(tab: BrowserTab) -> Text {
  trip = saved_trip(tab)
  json.encode((trip.route, trip.opened, trip.bus, trip.stopwatch.map(it => it.is_paused())))
}

test "a double tap on any button does just what one tap does" {
  set_time_limit(300s)
  stage = each(Stage.all)
  tab = open_tab("/")
  tab.resize(1280, 1600)
  begin_at(tab, stage)

  // A stepper's buttons have no words, and each of their taps is meant to count.
  labels = shown(tab, "main button").filter(label => not label.is_empty())
  doubled = labels.filter(label => {
    button = css("main button", text: label)
    begin_at(tab, stage)
    tab.click(button)
    once = outcome(tab)
    begin_at(tab, stage)
    tab.double_click(button)
    outcome(tab) != once
  })

  expect labels.size >= 4 and doubled == []
}

test "on a phone, arriving brings the checks and the way on into sight" {
  tab = open_tab("/")
  tab.resize(375, 660)
  tab.click("Start walking")
  wait(5s)
  tab.click("I'm here")
  wait(2s)
  onward = tab.bounding_box("Start walking to Toilets")
  expect onward.y + onward.height < tab.bounding_box(css(".screens")).y
  expect tab.bounding_box("Yes").y > tab.bounding_box(css(".forecast")).height
}

test "what's typed in any field outlasts a reload, though she hasn't left the field" {
  set_time_limit(120s)
  screen = each("Walk", "Route", "Class")
  tab = open_tab("/")
  tab.click(screen)

  // `screen` writes a field as <Label: "text">. A new stop is hers only once she has added it.
  labels = tab.screen().split('<').list()[1..].map(field => Text(field.cut(':').0))
  lost = labels.filter(label => {
    if label is "Kind of stop" | "Name" { return false }
    typed = if tab.attribute(label, "type") == "time" { "10:15" } else { "120" }
    load(tab, sample.unwalked())
    tab.click(screen)
    tab.type(label, typed)
    tab.reload()
    tab.click(screen)
    not tab.screen().contains(": \"{typed}\"")
  })

  expect labels.size >= 3 and lost == []
}

test "the page survives random steps" {
  set_time_limit(120s)
  tab = if each(false, true) { open_example() } else { open_tab("/") }
  tab.run_random_steps(60)
}
