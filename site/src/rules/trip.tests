import json
import ./sample { lunch, pond, toilets, trail }

fn at(seconds: Int) -> Moment { Moment.from_ms(1_000_000_000 + seconds * 1000) }

fn timed_seconds(trip: Trip, id: StopId) -> Int? { (try (try trip.route.find(id)).timing).seconds }

test "a pause isn't counted, however often it's pressed" {
  var watch = Stopwatch { from: none, to: toilets, since: at(0) }
  watch.pause(at(40))
  watch.pause(at(50))
  watch.resume(at(100))
  watch.resume(at(110))
  expect watch.seconds(at(125)) == 65
}

test "a stopwatch survives a clock that's put back, and being left on for a week" {
  watch = Stopwatch { from: none, to: toilets, since: at(0) }
  expect watch.seconds(at(-3600)) == 0
  expect watch.seconds(at(7 * 86_400)) == 86_400
}

test "a double tap records nothing, and the walk goes on" {
  var trip = sample.unwalked()
  trip.set_off(toilets, at(0))
  trip.arrive(toilets, at(0) + 300ms)
  expect timed_seconds(trip, toilets) is none and trip.is_timing(toilets)
}

test "only one leg is timed at once" {
  var trip = sample.unwalked()
  trip.set_off(toilets, at(0))
  trip.set_off(trail, at(10))
  trip.arrive(trail, at(20))
  trip.drop_stop(toilets)
  trip.arrive(toilets, at(30))
  expect timed_seconds(trip, toilets) == 30 and timed_seconds(trip, trail) is none
  expect trip.route.kept().size == 6
}

test "a timing that was ended too soon can be carried on" {
  var trip = sample.unwalked()
  trip.enter_time(toilets, 30)
  trip.keep_timing(toilets, at(0))
  trip.arrive(toilets, at(45))
  expect timed_seconds(trip, toilets) == 75
}

test "the forecast grows once a leg runs over" {
  var trip = sample.unwalked()
  if each(false, true) { trip.enter_time(trail, 12 * 60) }
  trip.set_off(trail, at(0))
  expect trip.timetable(at(60)).spare_minutes() == 24
  expect trip.timetable(at(20 * 60)).spare_minutes() == 24 - (36 - 22)
}

test "a leg that runs over counts the stopwatch's reading, and its stop stays as it's saved" {
  is_timed = each(false, true)
  var trip = sample.unwalked()
  if is_timed { trip.enter_time(trail, 12 * 60) }
  trip.set_off(trail, at(0))
  (seconds, own) = each((60, 720), (720, 720), (721, 721))
  row = trip.timetable(at(seconds)).row_for(trail) else panic("the trail is kept")
  expect row.own_seconds == own and row.stop == trip.route.find(trail)
  expect row.counts_the_guess() == (not is_timed and own == 720)
}

test "an older saved trip still opens if she was left at a dropped or deleted stop" {
  var trip = sample.unwalked()
  trip.drop_stop(toilets)
  (opened, shown) = each((toilets, trail), (99, drop_off_id))
  older = json.decode<Trip>(json.encode(trip).replace(`"opened":0`, "\"opened\":{opened}"))
  expect older.opened == opened and older.open_stop().id == shown
}

test "while she retimes a leg, what's expected of it includes what it took on" {
  var trip = sample.walked()
  trip.drop_stop(trail)
  trip.set_off(pond, at(0))
  expect trip.timetable(at(6 * 60)).spare_minutes() == 8
  expect trip.timetable(at(25 * 60)).spare_minutes() == 8 - (45 - 42)
  trip.arrive(pond, at(6 * 60))
  expect trip.timetable(at(6 * 60)).spare_minutes() == 39
}

// Her 17:25 to the trail and 10:00 from it are 50 minutes for the class.
test "dropping the stop that she set off from loses none of her walking, before or after she arrives" {
  var trip = sample.walked()
  trip.set_off(pond, at(0))
  trip.drop_stop(trail)
  expect trip.timetable(at(600)).spare_minutes() == 8 - (50 - 42)
  trip.arrive(pond, at(600))
  expect trip.timetable(at(600)).spare_minutes() == 8 - (50 - 42)
}

test "walks that add up to more than a day all count" {
  var trip = sample.unwalked()
  for id in [toilets, trail, pond] { trip.enter_time(id, 86_400) }
  for id in [toilets, trail] { trip.drop_stop(id) }
  expect trip.timetable(at(0)).row_for(pond)?.cost.walk == 3 * 2592
}

// Neither an unanswered check nor the flag on the pond holds it up.
test "the way back waits for an untimed leg that's kept, and not for one that's dropped" {
  var trip = sample.unwalked()
  for id in [drop_off_id, toilets, pond, lunch] { trip.enter_time(id, 131) }
  expect trip.way_back() is none
  trip.drop_stop(trail)
  expect trip.way_back() == WayBack { seconds: 4 * 131, replaces: none }
}

test "with no stops on the way, the way back is the first walk from the bus" {
  var trip = Trip("The park", 570, 630)
  trip.enter_time(drop_off_id, 74)
  expect trip.way_back()?.seconds == 74
}

test "the way back can be 24 hours, and not a second more" {
  var trip = sample.walked()
  trip.enter_time(trail, 86_400 - 792)
  expect trip.way_back()?.seconds == 86_400
  trip.enter_time(trail, 86_400 - 791)
  expect trip.way_back() is none
}

test "a way back that's out of date changes nothing" {
  var trip = sample.walked()
  agreed = trip.way_back() else panic("the example has one")
  id = each(trail, route.bus_home_id)
  if each(false, true) { trip.enter_time(id, 600) } else { trip.set_off(id, at(0)) }
  changed = copy trip
  expect not trip.go_same_way_back(agreed)
  expect trip == changed
}

test "a way back that she agreed to is refused if a stop has been added since" {
  var trip = sample.walked()
  agreed = trip.way_back() else panic("the example has one")
  trip.add_stop("Swings", :play, 0)
  expect not trip.go_same_way_back(agreed)
}
