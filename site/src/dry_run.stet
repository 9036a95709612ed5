// The page's state: the trip, which is saved in the browser at each change, and the time.
import storage
import ./rules/bookings { MinuteOfDay }
import ./rules/pace { Children, StretchPercent, Turn, TurnSeconds, WalkSeconds }
import ./rules/offers { Offer, OfferedChange }
import ./rules/sample
import ./rules/stops { Change, Kind, StopId }
import ./rules/stopwatch { Stopwatch }
import ./rules/trip { Retiming, Trip, WayBack }

// A phone may kill the browser at any moment, and only this area is safe from that.
live saved = storage.slot("trip", sample.unwalked(), area: :unsent)
pub var now = Clock.now()

// The retiming that she has just finished, for as long as it can be taken back. It isn't saved.
pub var last_retiming: Retiming? = none

pub live trip = @saved.value
pub live is_unreadable = @saved.is_unreadable
pub live day = @trip.timetable(@now)
pub live is_walking = @trip.stopwatch is some(watch) and not watch.is_paused()

task keep_time {
  run while @is_walking

  loop {
    @now = Clock.now()
    await sleep(500ms)
  }
}

task forget_retiming {
  run while @last_retiming is some(retiming) and not @trip.can_take_back(retiming)

  @last_retiming = none
}

pub fn open(id: StopId) { @saved.change(it => it.open(id)) }

pub fn change_stop(id: StopId, change: Change) { @saved.change(it => it.change_stop(id, change)) }

pub fn set_off(id: StopId) {
  moment = Clock.now()
  @saved.change(it => it.set_off(id, moment))
}

pub fn keep_timing(id: StopId) {
  moment = Clock.now()
  @saved.change(it => it.keep_timing(id, moment))
}

pub fn pause() {
  moment = Clock.now()
  @saved.change(it => it.pause(moment))
}

pub fn resume() {
  moment = Clock.now()
  @saved.change(it => it.resume(moment))
}

pub fn arrive(id: StopId) {
  moment = Clock.now()
  @last_retiming = @saved.change(it => it.arrive(id, moment))
}

pub fn take_back(retiming: Retiming) -> Bool {
  @last_retiming = none
  @saved.change(it => it.take_back(retiming))
}

pub fn cancel_timing(asked: Stopwatch) { @saved.change(it => it.cancel_timing(asked)) }
pub fn vouch_for(id: StopId) { @saved.change(it => it.vouch_for(id)) }

pub fn enter_time(id: StopId, seconds: WalkSeconds) {
  @saved.change(it => it.enter_time(id, seconds))
}

pub fn go_same_way_back(agreed: WayBack) -> Bool {
  @saved.change(it => it.go_same_way_back(agreed))
}

pub fn set_start(minute: MinuteOfDay) { @saved.change(it => it.start = minute) }
pub fn set_bus(minute: MinuteOfDay) { @saved.change(it => it.bus = minute) }
pub fn set_children(count: Children) { @saved.change(it => it.pace.children = count) }

pub fn set_stretch(percent: StretchPercent) {
  @saved.change(it => it.pace.stretch_percent = percent)
}

pub fn allow(turn: Turn, seconds: TurnSeconds) { @saved.change(it => it.pace.allow(turn, seconds)) }

pub fn set_place(place: Str) { @saved.change(it => it.place = place) }

pub fn add_stop(name: Str, kind: Kind, guess: WalkSeconds) {
  @saved.change(it => it.add_stop(name, kind, guess))
}

pub fn move_stop(id: StopId, before: StopId) { @saved.change(it => it.move_stop(id, before)) }
pub fn drop_stop(id: StopId) { @saved.change(it => it.drop_stop(id)) }
pub fn delete_stop(id: StopId) { @saved.change(it => it.delete_stop(id)) }

pub fn carry_out(shown: Offer) -> OfferedChange? {
  moment = Clock.now()
  @saved.change(it => shown.carry_out(edit it, moment))
}

pub fn replace_trip(next: Trip) { @saved.set(next) }

// A tab that has been asleep may not have heard what another one saved.
pub fn catch_up() { @saved.read_again() }
