// The trip's timetable at a given moment, which may be in the middle of a leg.
part of trip

// Her seconds for the leg that's under way, if she were to arrive now. The stopwatch has the whole
// of it, unless it was started at a stop that has since been dropped.
pub fn Trip.so_far(self, watch: Stopwatch, now: Moment) -> Size {
  spec taken_on = walks_taken_on_spec(@route.above(watch.to), watch.from)
  claim result == watch.seconds(now) + taken_on.sum(stop => Int(stop.her_seconds()))

  watch.seconds(now) + seconds_of(walks_taken_on(@route.above(watch.to), watch.from))
}

// A leg that's under way counts for as long as it was expected to take, or has taken if that's
// longer. So she hears of a missed bus while she's still walking.
pub fn Trip.timetable(self, now: Moment) -> Timetable {
  claim if @stopwatch is none { result == plan(@route.legs(), @pace, @start, @bus) }

  // Walking or not, the day has a row for each stop that's kept.
  spec planned = @route.legs()
  claim result.start == @start and result.bus == @bus and result.rows.size == planned.size
  claim every i in 0..planned.size {
    @stopwatch?.to == planned[i].stop.id or result.rows[i].is_for(planned[i], @pace)
  }

  // Every row has its stop just as it's saved, so a walk that isn't finished never passes for one
  // that has been timed, or clears a flag.
  claim every i in 0..planned.size { identical(result.rows[i].stop, planned[i].stop) }

  // The leg that's under way differs only in its walk.
  claim every i in 0..planned.size {
    result.rows[i].cost.is_for(planned[i].stop, result.rows[i].her_seconds, @pace)
  }

  claim every i in 0..planned.size {
    if @stopwatch is some(watch) and watch.to == planned[i].stop.id {
      result.rows[i].her_seconds == max(planned[i].her_seconds_spec(), @so_far(watch, now))
    }
  }

  var all = @route.legs()
  if @stopwatch is some(watch)
      and edit all.first_where(it => it.stop.id == watch.to) is some(leg)
      and @so_far(watch, now) > leg.her_seconds() {
    // It has run over, so it counts as it would if she arrived now. The stopwatch may have been
    // started somewhere else than the old walk was, and then takes on other walks.
    leg.own_seconds = watch.seconds(now)
    leg.taken_on = walks_taken_on(@route.above(watch.to), watch.from)
  }

  prove every later in 0..planned.size {
    every earlier in 0..later { planned[earlier].stop.id != planned[later].stop.id }
  }

  prove every i in 0..all.size {
    if @stopwatch is some(watch) and watch.to == planned[i].stop.id {
      all[i].her_seconds_spec() == max(planned[i].her_seconds_spec(), @so_far(watch, now))
    }
  }

  plan(all, @pace, @start, @bus)
}
