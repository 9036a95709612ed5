import ./stops { Timing }

const swings = 2
const pond = 3

fn small_route() -> Route {
  var route = Route()
  route.add("Swings", :play, 60)
  route.add("Pond", :sight, 60)
  route
}

fn names(route: Route) -> List<Text> { route.kept().map(stop => stop.name) }

test "a dropped stop comes back in its place, with its timing" {
  var route = small_route()
  route.change(swings, :time(Timing { seconds: 75, from: drop_off_id }))
  timed = copy route

  route.change(swings, :drop)
  expect names(route) == ["Drop-off", "Pond", "Bus home"]
  route.change(swings, :restore)
  expect route == timed
}

test "a walk that was timed from a dropped stop keeps its time, but is in doubt" {
  var route = small_route()
  route.change(pond, :time(Timing { seconds: 75, from: swings }))
  expect not route.was_timed_from_elsewhere(route.stops[2])

  route.change(swings, :drop)
  expect route.was_timed_from_elsewhere(route.stops[2]) and route.stops[2].her_seconds() == 75
}

test "the ends can't be dropped, moved or deleted" {
  var route = small_route()
  end = each(drop_off_id, bus_home_id)
  route.change(end, :drop)
  route.move(end, pond)
  route.move(pond, drop_off_id)
  route.delete(end)
  expect route == small_route()
}

test "a stop moves up or down" {
  var route = small_route()
  route.move(pond, swings)
  expect names(route) == ["Drop-off", "Pond", "Swings", "Bus home"]
  route.move(pond, bus_home_id)
  expect route == small_route()
}

test "the next stop to do skips those that are dropped, and comes round again" {
  var route = small_route()
  route.change(swings, :drop)
  expect route.next_to_do(drop_off_id)?.id == pond
  expect route.next_to_do(bus_home_id)?.id == drop_off_id
}

test "she's led onward before she's led back" {
  expect small_route().next_to_do(swings)?.id == pond
}
