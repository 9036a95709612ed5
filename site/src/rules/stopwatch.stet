// Times one leg. It keeps the moment when it was started and doesn't count ticks, so it stays right
// while the phone is asleep in a pocket, or the page is reloaded.
import json { Json }
import ./pace { WalkSeconds, longest_walk }
import ./stops { StopId }

type WalkMillis = Int where 0 <= it <= longest_walk * 1000

// `banked` is what was walked before the latest pause, and `since` is none during a pause.
pub data Stopwatch is Json { from: StopId?, to: StopId, banked: WalkMillis = 0, since: Moment? }

pub fn Stopwatch.is_paused(self) -> Bool { @since is none }

// The device's clock may have been put back, or the stopwatch forgotten for days.
fn Stopwatch.millis(self, now: Moment) -> WalkMillis {
  since = @since else return @banked
  running = (now - since).ms().clamp(0, longest_walk * 1000)
  min(@banked + running, longest_walk * 1000)
}

pub fn Stopwatch.seconds(self, now: Moment) -> WalkSeconds { @millis(now) / 1000 }

pub fn Stopwatch.pause(edit self, now: Moment) {
  @banked = @millis(now)
  @since = none
}

pub fn Stopwatch.resume(edit self, now: Moment) {
  if @is_paused() { @since = now }
}
