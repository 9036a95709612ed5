// How much slower a class is than its teacher. Minutes are always rounded up, so that
// the timetable adds up just as it's printed, and rounding never flatters it.
import json { Json }

pub const longest_walk = 24 * 60 * 60
pub const longest_turn = 10 * 60
pub const most_children = 200
pub const slowest_percent = 400

pub type WalkSeconds = Int where 0 <= it <= longest_walk
pub type Children = Int where 1 <= it <= most_children
pub type StretchPercent = Int where 100 <= it <= slowest_percent
pub type TurnSeconds = Int where 1 <= it <= longest_turn

// Something that the children have to take turns at.
pub type Turn = head_count | single_file | stall | sink | look

// The defaults suit thirty seven-year-olds.
pub data Pace is Json {
  children: Children = 30,
  stretch_percent: StretchPercent = 180,
  head_count: TurnSeconds = 4,
  single_file: TurnSeconds = 6,
  stall: TurnSeconds = 90,
  sink: TurnSeconds = 20,
  look: TurnSeconds = 60,
}

pub fn Pace.seconds_for(self, turn: Turn) -> TurnSeconds {
  match turn {
    :head_count => @head_count
    :single_file => @single_file
    :stall => @stall
    :sink => @sink
    :look => @look
  }
}

pub fn Pace.allow(edit self, turn: Turn, seconds: TurnSeconds) {
  claim @seconds_for(turn) == seconds
  claim every other: Turn {
    other == turn or @seconds_for(other) == (old self).seconds_for(other)
  }

  claim @children == old @children and @stretch_percent == old @stretch_percent

  match turn {
    :head_count => @head_count = seconds
    :single_file => @single_file = seconds
    :stall => @stall = seconds
    :sink => @sink = seconds
    :look => @look = seconds
  }
}

// How long the class takes over a walk that took the teacher this long.
pub fn Pace.walk_minutes(self, her_seconds: Size) -> Size {
  claim (result - 1) * 60 * 100 < her_seconds * @stretch_percent <= result * 60 * 100

  // The children are never expected to outwalk her.
  claim result * 60 >= her_seconds

  (her_seconds * @stretch_percent).ceil_div(60 * 100)
}

// The same to the second, for a clock that's running.
pub fn Pace.walk_seconds(self, her_seconds: Size) -> Size {
  claim result * 100 <= her_seconds * @stretch_percent < (result + 1) * 100
  claim her_seconds <= result <= @walk_minutes(her_seconds) * 60

  her_seconds * @stretch_percent / 100
}

// How many rounds it takes for everyone to have a turn.
pub fn Pace.rounds(self, at_once: Size) -> Children {
  require at_once >= 1

  // No child is left out, and no round is empty.
  claim (result - 1) * at_once < @children <= result * at_once

  @children.ceil_div(at_once)
}

pub fn Pace.turn_minutes(self, turn: Turn, at_once: Size) -> Size {
  require at_once >= 1
  claim (result - 1) * 60 < @rounds(at_once) * @seconds_for(turn) <= result * 60
  claim result >= 1

  (@rounds(at_once) * @seconds_for(turn)).ceil_div(60)
}

pub fn Pace.head_count_minutes(self) -> Size {
  claim (result - 1) * 60 < @children * @head_count <= result * 60

  @turn_minutes(:head_count, 1)
}

// Bad news never makes the day look shorter.
pub proof fn a_longer_walk_is_never_quicker(pace: Pace, short: Size, long: Size) {
  claim if short <= long { pace.walk_minutes(short) <= pace.walk_minutes(long) }
}
