import test_tabs { BrowserTab, css, open_tab, wait }
import ../helpers {
  answer, book, enter, load, open_example, saved_trip, shown, store_unheard, type_time,
}
import ../rules/bookings { Booking }
import ../rules/edits { Edit }
import ../rules/sample { lunch, pond }
import ../rules/stops { Change }

test "one stall misses the bus, and each offer does what it says" with test_tabs {
  tab = open_tab("/")
  tab.click("Toilets: Not timed")
  answer(tab, :stalls, "1")
  expect tab.is_visible("They'd miss the bus by 9 min")

  labels = shown(tab, ".offers span")
  promises = shown(tab, ".offers small")
  expect labels
    == ["Cut Lunch to 15 min", "Drop Woodland trail", "Drop Frog pond", "Move the bus to 12:50 pm"]
  expect promises == ["6 min to spare", "25 min to spare", "20 min to spare", "11 min to spare"]

  chosen = each(0..4)
  tab.click(labels[chosen])
  expect shown(tab, ".forecast p")[0].ends_with("with {promises[chosen]}")
  expect shown(tab, ".offers span").is_empty()
}

test "she's told what a cut or a later bus has done" with test_tabs {
  (offer, told, verdict) = each(
    (
      "Cut Lunch to 15 min",
      "Lunch now has 15 min, down from 30 min.",
      "It's tight, with 8 min to spare",
    ),
    (
      "Move the bus to 12:50 pm",
      "Remember to book the bus for 12:50 pm.",
      "They'd make it, with 13 min to spare",
    ),
  )
  tab = open_example()
  tab.click(offer)
  expect tab.is_visible(told) and tab.is_visible(verdict)
}

test "two stops with the same name are each offered" with test_tabs {
  tab = open_tab("/")
  tab.click("Route")
  for _ in 0..2 { tab.click("Add to the route") }
  tab.click("Drop Toilets")
  tab.click("Walk")
  expect shown(tab, ".offers span").count(text => text == "Drop Something to see") == 2
}

test "as a leg runs over, no button turns into a different offer" with test_tabs {
  set_time_limit(120s)
  tab = open_tab("/")
  tab.click("Toilets: Not timed")
  answer(tab, :stalls, "1")
  tab.click("Start walking")
  (chosen, becomes) = each(
    ("Cut Lunch to 15 min", ""),
    ("Drop Woodland trail", "Drop Woodland trail"),
    ("Drop Frog pond", "Drop Frog pond"),
    ("Move the bus to 12:50 pm", "Move the bus to 1:00 pm"),
  )
  tab.focus(chosen)
  wait(6m)
  expect shown(tab, ".offers button:focus span").join("") == becomes
}

test "dropping the trail doesn't save the walk that still leads to the pond" with test_tabs {
  tab = open_example()
  expect shown(tab, `[aria-label="Drop Woodland trail"] .success`) == ["8 min to spare"]
  expect shown(tab, `[aria-label="Drop Frog pond"] .success`) == ["15 min to spare"]

  tab.click("Drop Woodland trail")
  tab.click("Frog pond: Complete")
  expect shown(tab, ".comparison dd") == ["5:22", "42 min"]
  expect shown(tab, ".forecast p") == [
    "It's tight, with 8 min to spare",
    "All aboard at 12:22 pm, for the bus at 12:30 pm.",
    "The route has changed: 1 walk to retime.",
  ]

  tab.click("Route")
  expect tab.is_visible("Needs retiming · 5:22")
  tab.click("Put back Woodland trail")
  expect tab.is_visible("They'd miss the bus by 7 min")
}

test "only an offer to drop a timed stop says that a shorter way could save more" with test_tabs {
  tab = open_tab("/")
  tab.click("Toilets: Not timed")
  answer(tab, :stalls, "1")
  tab.click("Woodland trail: Not timed")
  type_time(tab, 12, 0)
  expect shown(tab, ".offers span, .offers .hint") == [
    "Cut Lunch to 15 min",
    "Drop Woodland trail",
    "A shorter way, once timed, could save more.",
    "Drop Frog pond",
    "Move the bus to 12:50 pm",
  ]
}

const no_offer = "No single change would do it."

fn listed(tab: BrowserTab) -> List<Text> {
  shown(tab, ".offers span, .offers .success").chunks(2).map(pair => pair.join(": "))
}

test "a lunch that overruns its booking is cut by just enough" with test_tabs {
  tab = open_tab("/")
  tab.click("Route")
  book(tab, "Lunch", starts_at: "11:30", out_by: "12:00")
  tab.click("Timetable")
  expect tab.is_visible("Any one of these would catch the bus and keep every booking")
  expect listed(tab) == ["Cut Lunch to 28 min: 14 min to spare"]

  tab.click("Cut Lunch to 28 min")
  expect shown(tab, ".latest")
    == ["9:56 am", "10:19 am", "10:53 am", "11:22 am", "12:00 pm", "12:30 pm"]
  expect shown(tab, ".offers, .too-late").is_empty()
}

test "a drop is offered only if it would get them to the talk in time" with test_tabs {
  tab = open_example(at: "Frog pond")
  book(tab, "Frog pond", starts_at: "11:00")
  expect shown(tab, ".forecast [role=status], .forecast li, .offers h2")
    == ["They'd miss the bus by 7 min", "16 min late for Frog pond.", no_offer]

  book(tab, "Frog pond", starts_at: "11:05")
  expect listed(tab) == ["Drop Woodland trail: 4 min to spare"] and not tab.is_visible(no_offer)
  tab.click("Drop Woodland trail")
  expect shown(tab, ".their-clock time, .booking b")
    == ["11:27 am", "Starts at 11:05 am, after a wait of 4 min"]
  expect tab.is_visible("It's tight, with 4 min to spare")
}

test "she's told that nothing would do if the day ends too late for any bus" with test_tabs {
  tab = open_tab("/")
  tab.click("Class")
  enter(tab, "The bus drops you off", "22:00")
  tab.click("Walk")
  expect tab.is_visible(no_offer)
}

test "each offer around a booking leaves just the time that it says" with test_tabs {
  set_time_limit(120s)
  (pond_starts, lunch_starts, expected) = each(
    (
      "10:47",
      "",
      [
        ("Cut Woodland trail to 7 min", 27),
        ("Drop Woodland trail", 27),
        ("Rebook Frog pond 5 min later", 22),
      ],
    ),
    (
      "",
      "11:50",
      [
        ("Cut Lunch to 15 min", 7),
        ("Rebook Lunch 10 min earlier", 2),
        ("Move the bus to 12:50 pm", 12),
      ],
    ),
    (
      "11:00",
      "11:25",
      [
        ("Cut Frog pond to 12 min", 17),
        ("Rebook Frog pond 5 min earlier", 17),
        ("Rebook Lunch 5 min later", 12),
      ],
    ),
  )
  tab = open_tab("/")
  tab.click("Route")
  book(tab, "Frog pond", starts_at: pond_starts)
  book(tab, "Lunch", starts_at: lunch_starts)
  tab.click("Walk")
  expect listed(tab) == expected.map(((label, spare)) => "{label}: {spare} min to spare")

  (chosen, promised) = expected[each(0..3)]
  tab.click(chosen)
  expect shown(tab, ".forecast p")[0].ends_with("with {promised} min to spare")
  expect shown(tab, ".offers, .forecast li").is_empty()
}

fn late_lunch() -> BrowserTab {
  tab = open_tab("/")
  tab.click("Lunch: Not timed")
  book(tab, "Lunch", starts_at: "11:50")
  tab
}

test "rebooking moves both times, and reminds her to arrange it" with test_tabs {
  tab = late_lunch()
  expect tab.is_visible("Starts at 11:50 am, after a wait of 32 min")
  expect tab.is_visible("They'd miss the bus by 8 min")

  book(tab, "Lunch", out_by: "12:25")
  tab.click("Rebook Lunch 10 min earlier")
  expect shown(tab, ".booking b")
    == ["Starts at 11:40 am, after a wait of 22 min", "Out by 12:15 pm"]
  expect tab.is_visible(
    "Remember to arrange the new booking for Lunch. Starts at 11:40 am. Out by 12:15 pm."
  )
}

test "an offer that's out of date doesn't undo a newer booking" with test_tabs {
  tab = late_lunch()
  book(tab, "Lunch", out_by: "12:25")
  newer = saved_trip(tab)
  book(tab, "Lunch", out_by: "")
  store_unheard(tab, newer)
  tab.click("Rebook Lunch 10 min earlier")
  expect shown(tab, ".booking b")
    == ["Starts at 11:50 am, after a wait of 32 min", "Out by 12:25 pm"]
  expect tab.is_visible(
    "The booking for Lunch was changed in another tab, so it hasn't been moved."
  )
}

const out_of_date =
  "The trip was changed in another tab, so that offer no longer stands. Nothing has been done."

test "an offer that's out of date doesn't drop a booked stop, or lengthen a stay" with test_tabs {
  (id, change, offer, verdict) = each(
    (
      pond,
      Change.book(Booking { starts_at: 11 * 60 + 20 }),
      "Drop Frog pond",
      "They'd miss the bus by 11 min",
    ),
    (lunch, Change.stay(10), "Cut Lunch to 15 min", "They'd make it, with 13 min to spare"),
  )
  tab = open_example()
  var newer = sample.walked()
  newer.change_stop(id, change)
  store_unheard(tab, newer)
  tab.click(offer)
  expect tab.is_visible(verdict) and saved_trip(tab) == newer
  expect tab.is_visible(out_of_date)
}

type Position = Int where 0 <= it <= 9

// The two tabs are read at different moments, so no stopwatch is left running. Nothing in the
// example is dropped, so there's nothing to put back.
type Meanwhile = Edit where it is not (:set_off(_) | :restore(_))

test "whatever another tab did, an offer is carried out only if a fresh tab would show it too" (
  first: Meanwhile,
  second: Meanwhile?,
  has_booking: Bool,
  position: Position,
) with test_tabs {
  set_time_limit(120s)
  var older = sample.walked()
  if has_booking {
    older.change_stop(lunch, :book(Booking { starts_at: 11 * 60 + 45 }))
    older.bus = 12 * 60 + 40
  }

  now = Moment.from_ms(1_000_000_000)
  var newer = copy older
  first.apply(edit newer, now)
  if second is some(more) { more.apply(edit newer, now) }
  (asleep, fresh) = (open_tab("/"), open_tab("/", browser: "phone"))
  load(asleep, older)
  load(fresh, newer)
  store_unheard(asleep, newer)

  offer = listed(asleep)[position % listed(asleep).size]
  label = offer.cut(':').0
  asleep.click(css(".offers button", showing: label))
  if listed(fresh).has(offer) {
    fresh.click(css(".offers button", showing: label))
    expect saved_trip(asleep) == saved_trip(fresh) and saved_trip(asleep) != newer
    expect shown(asleep, ".toast") == shown(fresh, ".toast")
  } else {
    expect saved_trip(asleep) == newer and asleep.has_text(css(".toast"), "changed in another tab")
  }
}

test "a double tap on an offer that's out of date doesn't take the one that replaces it"
    with test_tabs {
  tab = open_example()
  var newer = sample.walked()
  newer.change_stop(lunch, :stay(31))
  store_unheard(tab, newer)
  tab.double_click("Drop Frog pond")
  expect saved_trip(tab) == newer and tab.is_visible(out_of_date)

  wait(1s)
  tab.click("Drop Frog pond")
  expect tab.is_visible("They'd make it, with 14 min to spare")
}

test "two tabs that take an offer each carry out only the first" with test_tabs {
  (first, second) = (open_example(), open_tab("/", browser: "phone"))
  second.click("Show a finished example")
  second.click("Cut Lunch to 15 min")
  store_unheard(first, saved_trip(second))
  first.click(each("Cut Lunch to 15 min", "Drop Frog pond", "Move the bus to 12:50 pm"))
  expect saved_trip(first) == saved_trip(second) and first.is_visible(out_of_date)
}
