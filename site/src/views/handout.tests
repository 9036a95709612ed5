import test_tabs { BrowserTab, open_tab, wait }
import ../helpers {
  answer, copied_parts, copied_text, enter, load, open_example, shown, type_time, walk_whole_route,
}
import ../rules/edits { Edit }
import ../rules/sample { lunch, pond, toilets, trail }

test "her findings are listed, and copied along with the times" with test_tabs {
  set_time_limit(120s)
  tab = open_tab("/")
  walk_whole_route(tab)
  tab.type("Notes", "Bay 2")
  tab.click("Route")
  tab.click("Drop Frog pond")
  tab.click("Timetable")

  expect shown(tab, ".reminder h3, .reminder p") == [
    "Passing Frog pond",
    "Keep an adult between the children and the edge.",
    "Lunch",
    "There's no shelter, so have a plan for rain.",
    "Bring mats for 6 to sit on.",
    "Bus home",
    "Bay 2",
  ]
  expect copied_text(tab) == """
    Willow Creek Nature Center
    Drop-off at 9:30 am, and the bus home at 12:30 pm.
    They'd make it, with 28 min to spare. The route has changed: 1 walk to retime.

    9:33 am to 9:45 am: Drop-off
    Leave by 10:13 am at the latest.

    9:50 am to 10:12 am: Toilets
    Leave by 10:40 am at the latest.

    10:39 am to 10:54 am: Woodland trail
    Leave by 11:22 am at the latest.

    Passing Frog pond
    Keep an adult between the children and the edge.

    11:12 am to 11:44 am: Lunch
    Leave by 12:12 pm at the latest.
    Needs retiming.
    Includes the walk to Frog pond.
    There's no shelter, so have a plan for rain.
    Bring mats for 6 to sit on.

    11:57 am to 12:02 pm: Bus home
    Leave by 12:30 pm at the latest.
    Bay 2
    """
}

test "the mats are counted for her own class, wherever they're mentioned" with test_tabs {
  fewer_mats = "Bring mats for 3 to sit on."
  tab = open_example()
  tab.click("Class")
  enter(tab, "Children", "27")
  tab.click("Walk")
  tab.click("Lunch: Complete")
  expect tab.is_visible(fewer_mats)
  tab.click("Timetable")
  expect tab.is_visible(fewer_mats)
  expect copied_text(tab).contains(fewer_mats)
}

test "the copied example says that it's one, and marks the walk that took on another"
    with test_tabs {
  tab = open_example()
  tab.click("Drop Woodland trail")
  tab.click("Timetable")
  parts = copied_parts(tab)
  expect parts[0][1] == "These times are only an example."
  expect parts[3] == ["Passing Woodland trail", "Ask about a path with no steps."]
  expect parts[4] == [
    "11:01 am to 11:23 am: Frog pond",
    "Leave by 11:31 am at the latest.",
    "Needs retiming.",
    "Includes the walk to Woodland trail.",
    "Keep an adult between the children and the edge.",
  ]
}

test "the copied sample marks each guess, and isn't called an example" with test_tabs {
  tab = open_tab("/")
  tab.click("Route")
  tab.click("Drop Woodland trail")
  tab.click("Timetable")
  text = copied_text(tab)
  expect text.lines().count(line => line == "Not timed.") == 5
  expect not text.contains("example") and not text.contains("Includes")
}

test "the copied text has each warning that the page has, in its place" with test_tabs {
  set_time_limit(120s)
  var trip = if each(false, true) { sample.walked() } else { sample.unwalked() }
  trip.enter_time(each(trail, pond), 100)
  if each(false, true) { trip.change_stop(pond, :unanswer(:hazard)) }
  for id in trail..trail + each(0..=2) { trip.drop_stop(id) }

  tab = open_tab("/")
  load(tab, trip)
  tab.click("Timetable")
  parts = copied_parts(tab).filter(part => not part[0].starts_with("Passing"))

  // The place comes before the notice, and the bus and the forecast after it.
  expect parts[0][1..parts[0].size - 2] == shown(tab, ".example p")
  for i, stop in trip.route.kept() {
    marks =
      shown(tab, ".times tbody tr:nth-child({i + 1} of :has(.stop)) small").map(mark => "{mark}.")
    expect parts[i + 1][2..] == marks + stop.advice(30)
  }
}

const edge = "Keep an adult between the children and the edge."
const steps = "Ask about a path with no steps."
const rain = "There's no shelter, so have a plan for rain."
const mats = "Bring mats for 6 to sit on."
const wasps = "Wasps by the gate"

// Each of these is on the page, on paper and in the copied text, and no other reminder is.
fn expect_reminders(tab: BrowserTab, expected: [Str]) {
  tab.click("Timetable")
  for is_printing in [true, false] {
    tab.set_printing(is_printing)
    expect shown(tab, ".reminder h3, .reminder p") == expected.map(line => Text(line))
  }

  text = copied_text(tab)
  is_sought = [edge, steps, rain, mats, wasps]
  expect text.lines().filter(line => is_sought.has(line) or line.starts_with("Passing"))
    == expected.filter(line => is_sought.has(line) or line.starts_with("Passing"))
}

test "a dropped stop's edge and her note stay for as long as a leg goes by it" with test_tabs {
  set_time_limit(120s)
  tab = open_example(at: "Frog pond")
  tab.type("Notes", wasps)
  tab.click("Drop Frog pond")
  expect tab.is_visible("They'd make it, with 15 min to spare")
  expect_reminders(tab, [
    "Woodland trail",
    steps,
    "Passing Frog pond",
    edge,
    wasps,
    "Lunch",
    rain,
    mats,
  ])

  tab.click("Walk")
  type_time(tab, 6, 0)
  expect_reminders(tab, ["Woodland trail", steps, "Lunch", rain, mats])

  tab.click("Route")
  tab.click("Put back Frog pond")
  expect_reminders(tab, ["Woodland trail", steps, "Frog pond", edge, wasps, "Lunch", rain, mats])
}

test "a dropped stop's steps are still mentioned, but not its rain or its mats" with test_tabs {
  set_time_limit(120s)
  var trip = sample.walked()
  is_trail = each(false, true)
  trip.drop_stop(if is_trail { trail } else { lunch })
  tab = open_tab("/")
  load(tab, trip)
  if is_trail {
    expect_reminders(tab, ["Passing Woodland trail", steps, "Frog pond", edge, "Lunch", rain, mats])
  } else {
    expect_reminders(tab, ["Woodland trail", steps, "Frog pond", edge])
  }
}

test "dropped stops that were never timed are passed too, in the route's order" with test_tabs {
  set_time_limit(120s)
  var trip = sample.unwalked()
  trip.change_stop(trail, :answer(:step_free, :no))
  trip.change_stop(pond, :answer(:hazard, :yes))
  trip.change_stop(pond, :answer(:viewers, :count(0)))
  for id in [pond, trail] { trip.drop_stop(id) }
  tab = open_tab("/")
  load(tab, trip)
  expect_reminders(tab, ["Passing Woodland trail", steps, "Passing Frog pond", edge])
}

test "one child needs no mat, but still needs a plan for rain" with test_tabs {
  set_time_limit(120s)
  tab = open_example()
  tab.click("Class")
  enter(tab, "Children", "1")
  expect_reminders(tab, ["Woodland trail", steps, "Frog pond", edge, "Lunch", rain])
  expect tab.is_visible("Timetable for 1 child")
  expect tab.is_visible("All aboard at 11:55 am, for the bus at 12:30 pm.")
  expect tab.is_visible("They'd make it, with 35 min to spare")
}

test "a dropped stop is passed until a retiming ends, and again once that's taken back"
    with test_tabs {
  set_time_limit(120s)
  passing = ["Woodland trail", steps, "Passing Frog pond", edge, "Lunch", rain, mats]
  tab = open_example()
  for label in ["Drop Frog pond", "Lunch: Complete", "Retime"] { tab.click(label) }
  expect_reminders(tab, passing)

  tab.click("Walk")
  wait(2s)
  tab.click("I'm here")
  expect tab.is_visible("They'd make it, with 32 min to spare")
  expect_reminders(tab, ["Woodland trail", steps, "Lunch", rain, mats])

  for label in ["Walk", "Back to 4:25"] { tab.click(label) }
  expect_reminders(tab, passing)
  expect shown(tab, ".times small") == ["Needs retiming", "Includes the walk to Frog pond"]
  expect tab.is_visible("They'd make it, with 15 min to spare")
}

test "a passed stop's note is trimmed, and is a paragraph of its own in the copied text"
    with test_tabs {
  set_time_limit(120s)
  tab = open_tab("/")
  tab.click("Timetable")
  expect shown(tab, ".reminders p")[0].starts_with("Nothing so far.")

  for label in ["Walk", "Bus home: Not timed"] { tab.click(label) }
  answer(tab, :waiting, "No")
  tab.click("Lunch: Not timed")
  answer(tab, :shelter, "No")
  tab.type("Notes", "  Locked gate ")
  tab.click("Drop this stop")
  driver = "Ask the driver to be there before you are."
  expect_reminders(tab, ["Passing Lunch", "Locked gate", "Bus home", driver])
  expect tab.is_visible("They'd make it, with 1 h 4 min to spare")

  parts = copied_parts(tab)
  expect parts[4][0].ends_with(": Frog pond") and parts[6][0].ends_with(": Bus home")
  expect parts[5] == ["Passing Lunch", "Locked gate"]
}

// These are the edits that change which stops a leg goes by.
type Reroute = Edit where it is :drop(_) | :restore(_) | :move(_, _) | :time(_, _) | :set_off(_)

test "if the timetable counts the walk to a stop, her helpers hear of its dangers, once" (
  reroutes: List<Reroute>,
) {
  now = Moment.from_ms(1_000_000_000)
  var trip = sample.walked()
  for id in toilets..=lunch { trip.change_stop(id, :note("Note {id}")) }
  for reroute in reroutes {
    reroute.apply(edit trip, now)
    day = trip.timetable(now)
    text = message(trip, day)
    for stop in day.rows.flat_map(row => row.taken_on + [row.stop]) {
      for (id, line) in [
        (toilets, "Note {toilets}"),
        (trail, "Note {trail}"),
        (trail, steps),
        (pond, "Note {pond}"),
        (pond, edge),
        (lunch, "Note {lunch}"),
      ] {
        if id == stop.id { expect text.lines().count(it => it == line) == 1 }
      }
    }
  }
}
