// The steps that time a walk: by the stopwatch, by typing it, or by vouching for an old time.
part of trip

// An earlier timing of this leg stands until the new one is finished.
pub fn Trip.set_off(edit self, id: StopId, now: Moment) {
  claim if old @stopwatch is none and @route.keeps(id) {
    started = Stopwatch { from: @route.before(id)?.id, to: id, banked: 0, since: now }
    identical(self, Trip { ..old self, stopwatch: started, opened: id })
  } else {
    identical(self, old self)
  }

  stop = @route.find(id) else return
  if stop.is_dropped or @stopwatch is not none { return }
  @stopwatch = Stopwatch { from: @route.before(id)?.id, to: id, since: now }
  @opened = id
}

// Carries on from a timing that was ended too soon.
pub fn Trip.keep_timing(edit self, id: StopId, now: Moment) {
  claim identical(self, Trip { ..old self, stopwatch: @stopwatch })
  claim if old @stopwatch is none and @route.keeps(id) and @route.find(id)?.timing is some(was) {
    @stopwatch is some(watch)
      and watch.to == id
      and watch.from == was.from
      and watch.seconds(now) == was.seconds
      and watch.since == now
  } else {
    @stopwatch == old @stopwatch
  }

  stop = @route.find(id) else return
  timing = stop.timing else return
  if stop.is_dropped or @stopwatch is not none { return }
  @stopwatch = Stopwatch { from: timing.from, to: id, banked: timing.seconds * 1000, since: now }
}

pub fn Trip.pause(edit self, now: Moment) {
  claim identical(self, Trip { ..old self, stopwatch: @stopwatch })

  if edit @stopwatch is some(watch) { watch.pause(now) }
}

pub fn Trip.resume(edit self, now: Moment) {
  claim identical(self, Trip { ..old self, stopwatch: @stopwatch })

  if edit @stopwatch is some(watch) { watch.resume(now) }
}

// Her arrival at a stop put the timing `later` in the place of `earlier`.
pub data Retiming { id: StopId, earlier: Timing, later: Timing }

// If this replaces a time, it returns what she needs to get that back.
pub fn Trip.arrive(edit self, id: StopId, now: Moment) -> ignorable Retiming? {
  claim if old @stopwatch is some(was) and was.to == id and was.seconds(now) > 0 {
    timing = Timing { seconds: was.seconds(now), from: was.from }
    @route.differs_only_by(old @route, id, stop => Stop { ..stop, timing })
      and identical(self, Trip { ..old self, route: @route, stopwatch: none })
      and result
        == (old @route).find(id)?.timing.map(earlier => Retiming { id, earlier, later: timing })
  } else {
    identical(self, old self) and result is none
  }

  claim if result is some(retiming) { @can_take_back(retiming) }

  watch = try @stopwatch
  seconds = watch.seconds(now)

  // A walk of under a second is a double tap on the button.
  if watch.to != id or seconds == 0 { return none }
  (earlier, later) = (@route.find(id)?.timing, Timing { seconds, from: watch.from })
  @route.change(id, :time(later))
  @stopwatch = none
  Retiming { id, earlier: try earlier, later }
}

pub fn Trip.can_take_back(self, retiming: Retiming) -> Bool {
  @stopwatch is none and @route.find(retiming.id)?.timing == retiming.later
}

// This returns false if that time has changed again, or a stopwatch is on.
pub fn Trip.take_back(edit self, retiming: Retiming) -> Bool {
  spec stands = any stop in (old @route).stops {
    stop.id == retiming.id and stop.timing == retiming.later
  }

  claim result == (stands and old @stopwatch is none)
  claim if result {
    @route.differs_only_by(old @route, retiming.id, stop => Stop {
      ..stop,
      timing: retiming.earlier,
    }) and identical(self, Trip { ..old self, route: @route })
  } else {
    identical(self, old self)
  }

  if not @can_take_back(retiming) { return false }
  @route.change(retiming.id, :time(retiming.earlier))
  true
}

// `asked` is the stopwatch that she was asked about. Another tab may have begun a new walk since.
pub fn Trip.cancel_timing(edit self, asked: Stopwatch) {
  claim identical(self, Trip { ..old self, stopwatch: @stopwatch })
  claim if old @stopwatch == asked { @stopwatch is none } else { @stopwatch == old @stopwatch }

  if @stopwatch == asked { @stopwatch = none }
}

// Records a walk that she timed some other way.
pub fn Trip.enter_time(edit self, id: StopId, seconds: WalkSeconds) {
  spec entered = Timing { seconds, from: (old @route).before(id)?.id }
  claim @route.differs_only_by(old @route, id, stop => Stop { ..stop, timing: entered })

  // A stopwatch that's on another leg runs on.
  spec stopwatch = if (old @stopwatch)?.to == id { none } else { old @stopwatch }
  claim identical(self, Trip { ..old self, route: @route, stopwatch })

  timing = Timing { seconds, from: @route.before(id)?.id }
  @route.change(id, :time(timing))
  if @is_timing(id) { @stopwatch = none }
}

// She says that this walk takes about as long from where it now begins.
pub fn Trip.vouch_for(edit self, id: StopId) {
  spec from = (old @route).before(id)?.id
  claim @route.differs_only_by(old @route, id, stop => Stop {
    ..stop,
    timing: stop.timing.map(it => Timing { ..it, from }),
  })

  claim identical(self, Trip { ..old self, route: @route })

  timing = @route.find(id)?.timing else return
  @route.change(id, :time(Timing { ..timing, from: @route.before(id)?.id }))
}
