// "Same way back", which sets the walk to the bus home from her walks out.
part of trip

// Her walk to the bus home would be `seconds`, in place of any time that it has.
pub data WayBack { seconds: WalkSeconds, replaces: WalkSeconds? }

// This is none if a walk out hasn't been timed, or they come to over 24 hours.
pub fn Trip.way_back(self) -> WayBack? {
  spec has_guess = any stop in @route.stops[..@route.stops.size - 1] {
    not stop.is_dropped and stop.timing is none
  }

  claim (result is none) == (has_guess or @route.walk_out() > 24 * 60 * 60)
  claim if result is some(way) {
    way.seconds == @route.walk_out() and way.replaces == @route.bus_home().timing?.seconds
  }

  if not @route.untimed_out().is_empty() { return none }
  seconds = try WalkSeconds.of(@route.walk_out())
  WayBack { seconds, replaces: @route.bus_home().timing?.seconds }
}

// `agreed` is what she agreed to. This returns false if another tab has since changed either of its
// times, added a stop that isn't timed, or started a stopwatch.
pub fn Trip.go_same_way_back(edit self, agreed: WayBack) -> Bool {
  claim result == (old @stopwatch is none and (old self).way_back() == agreed)

  spec home = (old @route).bus_home().id
  claim if result {
    timing = Timing { seconds: agreed.seconds, from: (old @route).before(home)?.id }
    agreed.seconds == (old @route).walk_out()
      and @route.differs_only_by(old @route, home, stop => Stop { ..stop, timing })
      and identical(self, Trip { ..old self, route: @route })
  } else {
    identical(self, old self)
  }

  // It's made of nothing but times that she walked or typed.
  spec out = (old @route).legs()[..(old @route).legs().size - 1]
  claim if result {
    every leg in out {
      leg.stop.timing is not none and every stop in leg.taken_on { stop.timing is not none }
    }
  }

  if @stopwatch is not none or @way_back() != agreed { return false }
  @enter_time(@route.bus_home().id, agreed.seconds)
  true
}
