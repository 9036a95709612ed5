import ./route { Route, drop_off_id }
import ./stops { Timing }

// It begins at 10:00, and takes 14 + 34 + 16 minutes.
fn toilet_run(bus: Int) -> Timetable {
  var stops = Route()
  stops.add("Toilets", :toilets, 60)
  stops.change(2, :time(Timing { seconds: 400, from: drop_off_id }))
  stops.change(2, :answer(:stalls, :count(3)))
  plan(stops.legs(), Pace {}, 600, bus)
}

test "a short day, worked out by hand" {
  day = toilet_run(680)
  expect day.rows.map(row => row.cost) == [
    Cost { walk: 2, queues: 3 + 2, stay: 5, head_count: 2 },
    Cost { walk: 12, queues: 15 + 5, stay: 0, head_count: 2 },
    Cost { walk: 11, queues: 3, stay: 0, head_count: 2 },
  ]
  times = day.rows.map(row => (row.arrive(), row.leave(), row.latest))
  expect times == [(602, 614, some(630)), (626, 648, some(664)), (659, 664, some(680))]
  expect day.totals() == Cost { walk: 25, queues: 28, stay: 5, head_count: 6 }
}

test "a class that's aboard on the very minute has caught the bus" {
  expect toilet_run(663).verdict() == :missed
  expect toilet_run(664).verdict() == :tight
  expect toilet_run(673).verdict() == :tight
  expect toilet_run(674).verdict() == :comfortable
}

test "a bus that leaves before the drop-off is missed" {
  day = toilet_run(0)
  expect day.spare_minutes() == -664 and day.rows[0].latest == -50
}
