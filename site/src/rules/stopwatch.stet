// Times one leg. It keeps the moment when it was started and doesn't count ticks, so it stays right
// while the phone is asleep in a pocket, or the page is reloaded.
import json { Json }
import ./pace { WalkSeconds, longest_walk }
import ./stops { StopId }

type WalkMillis = Int where 0 <= it <= longest_walk * 1000

// `banked` is what was walked before the latest pause, and `since` is none during a pause.
pub data Stopwatch is Json { from: StopId?, to: StopId, banked: WalkMillis = 0, since: Moment? }

pub fn Stopwatch.is_paused(self) -> Bool { @since is none }

// The device's clock may have been put back, or the stopwatch forgotten for days.
fn Stopwatch.millis(self, now: Moment) -> WalkMillis {
  since = @since else return @banked
  running = (now - since).ms().clamp(0, longest_walk * 1000)
  min(@banked + running, longest_walk * 1000)
}

pub fn Stopwatch.seconds(self, now: Moment) -> WalkSeconds {
  // It reads the whole seconds that she has walked, up to a day.
  spec running = if @since is some(since) and since < now { (now - since).ms() } else { 0 }
  claim result == min((@banked + running) / 1000, 24 * 60 * 60)

  @millis(now) / 1000
}

pub fn Stopwatch.pause(edit self, now: Moment) {
  claim @from == old @from and @to == old @to and @is_paused()

  // It stands at what it read, however long she rests.
  claim every later: Moment { @millis(later) == (old self).millis(now) }

  @banked = @millis(now)
  @since = none
}

pub fn Stopwatch.resume(edit self, now: Moment) {
  // It carries on from where it stood, and a second press doesn't start it afresh.
  claim @millis(now) == (old self).millis(now)
  claim self == Stopwatch { ..old self, since: old @since else now }

  if @is_paused() { @since = now }
}

pub proof fn it_never_runs_backward(watch: Stopwatch, earlier: Moment, later: Moment) {
  claim if earlier <= later { watch.seconds(earlier) <= watch.seconds(later) }
}
