import json
import random
import test_tabs { BrowserTab, css, in_row, wait }
import ../helpers {
  enter, load, open_example, open_on, press_at, saved_trip, scroll_until, shown, type_time,
}
import ../rules/bookings { Booking }
import ../rules/route { drop_off_id }
import ../rules/sample { lunch, pond }
import ../rules/trip { Trip }

with test_tabs

const stay = "Minutes to spend here"

// A tall window shows all of the page, so it has nowhere to scroll to.
table Device | is_phone: Bool | width: Int | height: Int {
  laptop     | false          | 1280       | 800
  tall       | false          | 1280       | 1500
  phone      | true           | 390        | 750
  small      | true           | 340        | 640
}

fn Device.open(self) -> BrowserTab {
  tab = open_on(@is_phone)
  tab.resize(@width, @height, pixel_ratio: if @is_phone { 2.625 } else { 1.0 })
  tab
}

// Draws a day on which any small change makes or breaks the bus or a booking, so that lines come
// and go all over the page.
fn close_run_trip(seed: u64) -> Trip {
  var dice = random.new(seed), trip = sample.walked()
  now = Moment.from_ms(0)
  for row in trip.timetable(now).rows {
    (start, end) = (row.arrive() + dice.below(5) - 3, row.leave() + dice.below(5) - 3)
    if dice.below(3) == 0 {
      trip.change_stop(row.stop.id, :book(Booking { starts_at: start, out_by: end }))
    }

    if dice.below(4) == 0 {
      trip.change_stop(row.stop.id, :unanswer(row.stop.kind.questions()[0]))
    }
  }

  trip.bus = trip.timetable(now).finish + dice.below(9) - 6
  trip.open(dice.below(6))
  trip
}

// `place` is 0 for the top of the page, 1 for the bottom, and 2 for just under the forecast. Where
// she couldn't press the control there, it's brought to the middle.
fn bring_into_reach(tab: BrowserTab, device: Device, control: Str, place: Int) {
  under_forecast = tab.bounding_box(css(".forecast")).height + 6.0
  scroll_until(tab, control, [5000.0, -5000.0, under_forecast][place])
  box = tab.bounding_box(control)
  if not (0.0 <= box.y <= F64(device.height - 120))
      or box.overlaps(tab.bounding_box(css(".forecast"))) {
    scroll_until(tab, control, F64(device.height / 2))
  }
}

fn fields_of(trip: Trip) -> List<Text> {
  counts = trip.open_stop().kind.questions().filter(question => question.is_counted)
  counts.map(question => Text(question.text)) + [Text(stay)]
}

fn choices_of(trip: Trip) -> List<Text> {
  asked = trip.open_stop().kind.questions().filter(question => not question.is_counted)
  asked.flat_map(question => [in_row(question.text, "Yes"), in_row(question.text, "No")])
}

test "whatever she sets, its control stays where it was, with nothing over it" {
  set_time_limit(600s)
  device = each(Device.all)
  tab = device.open()
  var dice = random.new(u64(Int(device)))
  for _ in 0..12 {
    trip = close_run_trip(u64(dice.below(1_000_000)))
    load(tab, trip)
    var fields = fields_of(trip), choices = choices_of(trip)
    if dice.below(3) == 0 {
      tab.click("Class")
      fields = ["Children", "Being counted", "Using a toilet stall", "Having a look"]
      choices = ["4–5 yrs", "10+ yrs"]
    }

    controls = choices + fields.flat_map(field => [field, "Less: {field}", "More: {field}"])
    for _ in 0..3 {
      control = controls[dice.below(controls.size)]
      bring_into_reach(tab, device, control, dice.below(3))
      was = tab.bounding_box(control)
      for _ in 0..2 {
        if tab.is_disabled(control) { break }
        press_at(tab, was, device.is_phone)
        if fields.has(control) { enter(tab, control, ["0", "1", "30", "5000"][dice.below(4)]) }

        box = tab.bounding_box(control)
        expect (box.x - was.x).abs() < 1.5 and (box.y - was.y).abs() < 1.5

        // This step fails if anything covers that point.
        if tab.is_enabled(control) { tab.point_at(control, box.width / 2.0, 4.0) }
      }
    }
  }
}

fn outcome(tab: BrowserTab) -> Text {
  trip = saved_trip(tab)
  json.encode((trip.route, trip.opened, trip.bus, trip.stopwatch?.to, tab.count(css("dialog"))))
}

test "a press that ends her typing does just what it would after Enter" {
  set_time_limit(600s)
  device = each(Device.all)
  tab = device.open()
  var dice = random.new(u64(Int(device))), tried = 0
  for _ in 0..12 {
    trip = close_run_trip(u64(dice.below(1_000_000)))
    fields = fields_of(trip)
    (field, typed) = (fields[dice.below(fields.size)], ["1", "8", "25", "5000"][dice.below(4)])
    load(tab, trip)
    enter(tab, field, typed)
    buttons = (
      choices_of(trip) + [
        "More: {stay}",
        "Retime",
        "Type a time",
        "Drop this stop",
        "Drop Frog pond",
        css(".stop-card > .big"),
        css(".trail li:first-child button"),
      ]
    ).filter(button => tab.count(button) == 1)
    button = buttons[dice.below(buttons.size)]
    tab.click(button)
    expected = outcome(tab)

    load(tab, trip)
    if tab.count(button) == 0 { continue }
    tab.type(field, typed)
    bring_into_reach(tab, device, button, dice.below(3))
    press_at(tab, tab.bounding_box(button), device.is_phone)
    expect outcome(tab) == expected
    tried += 1
  }

  expect tried >= 8
}

// The typed stay gets them to lunch in time, so a line goes from the forecast above the button.
test "a mouse that rests on a button while she types still presses it" {
  set_time_limit(120s)
  var trip = sample.walked()
  trip.change_stop(lunch, :book(Booking { starts_at: 11 * 60 + 40, out_by: 12 * 60 + 15 }))
  trip.open(pond)
  tab = Device.tall.open()
  load(tab, trip)
  tab.type(stay, "")
  first_stop = css(".trail li:first-child button")
  was = tab.bounding_box(first_stop)
  tab.hover(first_stop)
  tab.press("5")
  tab.pointer_down()
  expect tab.count(css(".forecast li")) == 0
  expect (tab.bounding_box(first_stop).y - was.y).abs() < 1.5
  tab.pointer_up()
  expect saved_trip(tab).opened == drop_off_id

  // The room that was made for that goes with the card.
  expect tab.bounding_box(css(".page")).y == 0.0
}

test "an offer can be pressed while a typed stay puts others before it" {
  set_time_limit(120s)
  tab = Device.laptop.open()
  load(tab, sample.walked())
  tab.click("Lunch: Complete")
  tab.type(stay, "25")
  scroll_until(tab, "Drop Frog pond", 600.0)
  press_at(tab, tab.bounding_box("Drop Frog pond"), each(false, true))
  expect tab.is_visible("They'd make it, with 20 min to spare")
}

test "she isn't scrolled to the checks if she's already changing them" {
  set_time_limit(120s)
  tab = Device.phone.open()
  tab.click("Start walking")
  wait(5s)
  tab.click("I'm here")
  scroll_until(tab, stay, 620.0)
  was = tab.bounding_box("More: {stay}")
  for _ in 0..3 { press_at(tab, was, true) }
  expect tab.value(stay) == "20"
}

test "the room that the offers leave goes as she scrolls up" {
  set_time_limit(120s)
  tab = Device.phone.open()
  load(tab, sample.walked())
  tab.click("Lunch: Complete")
  scroll_until(tab, stay, 100.0)
  enter(tab, stay, "15")
  expect tab.bounding_box(css("body")).height > tab.bounding_box(css(".page")).height + 100.0
  scroll_until(tab, stay, 600.0)
  expect tab.bounding_box(css("body")).height == tab.bounding_box(css(".page")).height
}

// A height of 0 is as far down as the page goes.
test "three presses in one place move the stay by 15 minutes, and change nothing else" {
  set_time_limit(300s)
  (is_phone, height) = each((false, 0), (true, 100), (true, 260), (true, 350), (true, 640))
  tab = open_example(at: "Lunch", is_phone: is_phone)
  scroll_until(tab, stay, F64(height))
  (less, more) = (tab.bounding_box("Less: {stay}"), tab.bounding_box("More: {stay}"))
  var expected = saved_trip(tab)

  for (button, minutes, verdict) in [
    (less, 15, "It's tight, with 8 min to spare"),
    (more, 30, "They'd miss the bus by 7 min"),
  ] {
    for _ in 0..3 { press_at(tab, button, is_phone) }
    expect tab.value(stay) == "{minutes}" and tab.is_visible(verdict)
    expected.change_stop(lunch, :stay(minutes))
    expect saved_trip(tab) == expected
  }
}

test "one tap saves a typed stay that gets them onto the bus, and starts the next walk" {
  set_time_limit(120s)
  tab = open_on(true)
  for (stop, minutes) in [("Woodland trail", 27), ("Frog pond", 5)] {
    tab.click("{stop}: Not timed")
    type_time(tab, minutes, 0)
  }

  expect tab.is_visible("They'd miss the bus by 3 min")
  scroll_until(tab, stay, each(200.0, 400.0))
  tab.type(stay, "5")
  press_at(tab, tab.bounding_box("Start walking to Lunch"), true)
  expect tab.is_visible("It's tight, with 7 min to spare")
  expect shown(tab, ".trail .walking .name") == ["Lunch"]
}

test "a press on + counts from the stay that she has just typed" {
  set_time_limit(120s)
  is_phone = each(false, true)
  tab = open_example(at: "Lunch", is_phone: is_phone)
  scroll_until(tab, stay, 260.0)
  tab.type(stay, "20")
  press_at(tab, tab.bounding_box("More: {stay}"), is_phone)
  expect tab.value(stay) == "25" and tab.is_visible("They'd miss the bus by 2 min")
}
