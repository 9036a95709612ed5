import json
import test_tabs { BoundingBox, BrowserTab, css, in_row, open_blank_tab, wait }
import ./rules/bookings { Booking }
import ./rules/checks { Question }
import ./rules/sample { lunch, pond }
import ./rules/trip { Trip }

pub fn shown(tab: BrowserTab, selector: Str) -> List<Text> { tab.texts(css(selector)) }

pub fn type_time(tab: BrowserTab, minutes: Int, seconds: Int) {
  tab.click("Type a time")
  tab.type("Minutes", "{minutes}")
  tab.type("Seconds", "{seconds}")
  tab.click("Save time")
}

pub fn enter(tab: BrowserTab, label: Str, text: Str) {
  tab.type(label, text)
  tab.press("enter")
}

pub fn answer(tab: BrowserTab, question: Question, reply: Str) {
  if question.is_counted {
    enter(tab, question.text, reply)
  } else {
    tab.click(in_row(question.text, reply))
  }
}

// The stop's card or Route has to be showing. A time that's left out stays as it was.
pub fn book(tab: BrowserTab, stop: Str, starts_at: Str? = none, out_by: Str? = none) {
  tab.click("Booking for {stop}")
  if starts_at is some(typed) { tab.type("Starts at", typed) }
  if out_by is some(typed) { tab.type("Out by", typed) }
  tab.click("Save booking")
}

// What a column of the timetable says, counting from 1.
pub fn column(tab: BrowserTab, number: Int) -> Text {
  shown(tab, ".times tbody tr > :nth-child({number})")
    .filter(text => not text.is_empty())
    .join(", ")
}

pub fn walk_whole_route(tab: BrowserTab) {
  survey(tab, "Drop-off", 80, [(:curb, "Yes"), (:gate, "2")])
  survey(tab, "Toilets", 150, [(:stalls, "3"), (:sinks, "2")])
  survey(tab, "Woodland trail", 900, [(:narrows, "Yes"), (:step_free, "Yes")])
  survey(tab, "Frog pond", 340, [(:viewers, "8"), (:hazard, "Yes")])
  survey(tab, "Lunch", 250, [(:shelter, "No"), (:seats, "24")])
  survey(tab, "Bus home", 420, [(:waiting, "Yes")])
}

fn survey(tab: BrowserTab, stop: Str, seconds: Int, replies: [(Question, Str)]) {
  tab.click("{stop}: Not timed")
  type_time(tab, seconds / 60, seconds % 60)
  for (question, reply) in replies { answer(tab, question, reply) }
}

// The example with a wait at the pond, two broken times at lunch, and stops where no time works.
pub fn booked_example() -> Trip {
  var trip = sample.walked()
  trip.change_stop(pond, :book(Booking { starts_at: 11 * 60 + 20 }))
  trip.change_stop(lunch, :book(Booking { starts_at: 11 * 60 + 47, out_by: 12 * 60 + 20 }))
  trip.bus = 12 * 60 + 50
  trip.open(pond)
  trip
}

// Loads the page afresh, with this as its saved trip.
pub fn load(tab: BrowserTab, trip: Trip) {
  tab.store(:unsent, "trip", json.encode(trip))
  tab.reload()
}

// Saves this trip as another tab would, while this one is asleep.
pub fn store_unheard(tab: BrowserTab, trip: Trip) {
  tab.store(:unsent, "trip", json.encode(trip), is_heard: false)
}

pub fn saved_trip(tab: BrowserTab) -> Trip {
  json.decode<Trip>(tab.stored(:unsent, "trip") else panic("nothing was saved"))
}

// The timetable has to be showing.
pub fn copied_text(tab: BrowserTab) -> Text {
  tab.click("Copy as text")
  tab.copied() else panic("nothing was copied")
}

// The lines of each paragraph of the copied text. The first is about the whole day.
pub fn copied_parts(tab: BrowserTab) -> List<List<Text>> {
  copied_text(tab).split_text("\n\n").list().map(part => part.lines().map(line => Text(line)))
}

// She comes with a mouse at 1280 by 800, or with a phone.
pub fn open_on(is_phone: Bool) -> BrowserTab {
  tab = open_blank_tab()
  if is_phone {
    tab.add_touch_screen()
    tab.resize(390, 750)
  }

  tab.visit("/")
  tab
}

// Opens the finished example, which shows Bus home. She then drops each of `without` from its card,
// and goes to the card of `at`. Her walks are 1:14, 2:11, 17:25, 5:22, 4:25 and 7:38.
pub fn open_example(without: [Str] = [], at: Str? = none, is_phone: Bool = false) -> BrowserTab {
  tab = open_on(is_phone)
  tab.click("Show a finished example")
  for name in without {
    tab.click("{name}: Complete")
    tab.click("Drop this stop")
  }

  if at is some(name) { tab.click("{name}: Complete") }
  tab
}

// Scrolls until the target is this far from the top of the window, or as near as the page allows.
pub fn scroll_until(tab: BrowserTab, target: Str, y: F64) {
  tab.scroll_by(css("html"), 0.0, tab.bounding_box(target).y - y)
  wait(700ms)
}

// Presses whatever is now at the middle of this part of the window.
pub fn press_at(tab: BrowserTab, box: BoundingBox, by_finger: Bool) {
  whole = tab.bounding_box(css("html"))
  (x, y) = (box.x + box.width / 2.0 - whole.x, box.y + box.height / 2.0 - whole.y)
  if by_finger {
    tab.finger_down(css("html"), x, y)
    tab.finger_up()
  } else {
    tab.point_at(css("html"), x, y)
    tab.pointer_down()
    tab.pointer_up()
  }

  wait(700ms)
}
