// One stop on the route, and all that the teacher has found out about it.
import json { Json }
import ./bookings { Booking }
import ./checks { Answer, Question, Queue }
import ./pace { Children, WalkSeconds }

pub const longest_stay = 240

pub type StopId = Size
pub type StayMinutes = Int where 0 <= it <= longest_stay

pub table Kind | label: Str         | usual_stay: StayMinutes {
  drop_off     | "Drop-off"         | 5
  toilets      | "Toilets"          | 0
  trail        | "Trail"            | 10
  sight        | "Something to see" | 15
  lunch        | "Lunch or snack"   | 30
  play         | "Play or activity" | 20
  bus_home     | "Bus home"         | 0
}

pub Kind is Json

pub fn Kind.questions(self) -> List<Question> {
  claim 1 <= result.size <= 2
  claim result.has(:stalls) == (self == :toilets) and result.has(:shelter) == (self == :lunch)

  match self {
    :drop_off => [:curb, :gate]
    :toilets => [:stalls, :sinks]
    :trail => [:narrows, :step_free]
    :sight => [:viewers, :hazard]
    :lunch => [:shelter, :seats]
    :play => [:in_sight]
    :bus_home => [:waiting]
  }
}

// Every trip begins and ends at the bus.
pub fn Kind.is_at_bus(self) -> Bool { self is :drop_off | :bus_home }

// How long her walk to a stop took, and which stop it began at. The first begins at none.
pub data Timing { seconds: WalkSeconds, from: StopId? }

// `guess` stands in for her walk until she has timed it.
pub data Stop is Json {
  key id: StopId,
  name: Text,
  kind: Kind,
  guess: WalkSeconds,
  stay: StayMinutes,
  timing: Timing? = none,
  answers: Map<Question, Answer> = Map(),
  note: Text = "",
  is_dropped: Bool = false,
  booking: Booking = Booking {},
}

pub fn Stop.her_seconds(self) -> WalkSeconds { @timing?.seconds else @guess }

pub fn Stop.has_answered(self, question: Question) -> Bool {
  @answers.get(question) is some(answer) and question.accepts(answer)
}

pub fn Stop.questions_left(self) -> Size {
  claim if @timing is not none { (result == 0) == @is_complete() }

  @kind.questions().count(question => not @has_answered(question))
}

// This is worked out and never stored, so it can't go out of date.
pub fn Stop.is_complete(self) -> Bool {
  spec is_checked = every question in @kind.questions() {
    @answers.get(question) is some(answer) and question.accepts(answer)
  }

  claim result == (@timing is not none and is_checked)

  @timing is not none and @kind.questions().all(question => @has_answered(question))
}

pub fn Stop.queue_for(self, question: Question) -> Queue? {
  claim if @answers.get(question) is some(answer) and question.accepts(answer) {
    result == question.queue(answer)
  }

  // Whatever she has or hasn't answered, a class has to wait at these.
  claim if question is :gate | :stalls | :sinks | :viewers { result is not none }

  if @answers.get(question) is some(answer) and question.accepts(answer) {
    return question.queue(answer)
  }

  question.queue(try question.likely_answer())
}

pub fn Stop.queues(self) -> List<Queue> {
  // Each check's queue is there once, and the only other is at the door of the bus.
  claim every question in @kind.questions() {
    if @queue_for(question) is some(queue) { result.count(it => it == queue) == 1 }
  }

  spec doors = if @kind is :drop_off | :bus_home { 1 } else { 0 }
  claim result.size == @kind.questions().count(question => @queue_for(question) is not none) + doors

  found = @kind.questions().filter_map(question => @queue_for(question))
  match @kind {
    :drop_off => [Queue { label: "Getting off the bus", turn: :single_file }] + found
    :bus_home => found + [Queue { label: "Getting on the bus", turn: :single_file }]
    else => found
  }
}

pub fn Stop.advice(self, children: Children) -> List<Text> {
  @kind.questions().filter_map(question => question.advice(try @answers.get(question), children))
}

pub type Change =
  | time(Timing)
  | answer(Question, Answer)
  | unanswer(Question)
  | stay(StayMinutes)
  | note(Text)
  | rename(Text)
  | book(Booking)
  | drop
  | restore

pub fn Stop.apply(edit self, change: Change) {
  claim @id == old @id and @kind == old @kind

  // Retiming changes the timing alone, and dropping forgets nothing.
  claim if change is :time(timing) { identical(self, Stop { ..old self, timing }) }
  claim if change is :drop | :restore {
    identical(self, Stop { ..old self, is_dropped: @is_dropped })
  }

  claim if change is not :time(_) { @timing == old @timing }
  claim if @kind.is_at_bus() and not old @is_dropped { not @is_dropped }
  claim if change is :drop and not @kind.is_at_bus() { @is_dropped }
  claim if change is :restore { not @is_dropped }

  // Each of the others changes one thing too.
  claim if change is :stay(stay) { identical(self, Stop { ..old self, stay }) }
  claim if change is :note(note) { identical(self, Stop { ..old self, note }) }
  claim if change is :rename(_) { identical(self, Stop { ..old self, name: @name }) }
  claim if change is :answer(question, _) | :unanswer(question) {
    identical(self, Stop { ..old self, answers: @answers }) and every other: Question {
      other == question or @answers.get(other) == (old @answers).get(other)
    }
  }

  claim if change is :answer(question, answer) {
    if question.accepts(answer) {
      @answers.get(question) == answer
    } else {
      identical(self, old self)
    }
  }

  claim if change is :unanswer(question) { not @answers.has(question) }

  // Any stop can be booked, but for the two ends.
  claim if change is :book(booking) {
    identical(
      self,
      if @kind is :drop_off | :bus_home { old self } else { Stop { ..old self, booking } },
    )
  }

  match change {
    :time(timing) => @timing = timing
    :answer(question, answer) => if question.accepts(answer) { @answers[question] = answer }
    :unanswer(question) => _ = @answers.swap_remove(question)
    :stay(minutes) => @stay = minutes
    :note(note) => @note = note
    :rename(name) => if not name.is_blank() { @name = name.trim() }
    :book(booking) => if not @kind.is_at_bus() { @booking = booking }
    :drop => @is_dropped = not @kind.is_at_bus()
    :restore => @is_dropped = false
  }
}

// This lets a claim say that a change was applied, since it can't make a call that edits.
pub fn Stop.after(self, change: Change) -> Stop {
  var changed = copy self
  changed.apply(change)
  changed
}
