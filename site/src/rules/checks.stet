// The questions that are asked on the spot, and what each answer means for a class.
import json { Json }
import ./pace { Children, Pace, Turn }

pub const max_count = 999

pub type Count = Int where 0 <= it <= max_count
pub type Answer = yes | no | count(Count)
pub Answer is Json

// A question that isn't counted is answered with yes or no.
pub table Question | is_counted: Bool | text: Str {
  curb             | false            | "Can they get off the bus without crossing a road?"
  gate             | true             | "How many can go through the entrance at once?"
  stalls           | true             | "How many stalls are working?"
  sinks            | true             | "How many sinks can a child reach?"
  narrows          | false            | "Is there a bridge or a gap to take in single file?"
  step_free        | false            | "Could a wheelchair manage the path?"
  viewers          | true             | "How many children can see at once?"
  hazard           | false            | "Is there open water or a steep drop?"
  shelter          | false            | "Is there shelter from rain?"
  seats            | true             | "How many children can sit down?"
  in_sight         | false            | "Can you watch everyone from one spot?"
  waiting          | false            | "Is there a place to wait away from traffic?"
}

pub Question is Json

pub fn Question.accepts(self, answer: Answer) -> Bool {
  // "How many" takes whatever she counts, even none, and the rest take yes or no.
  spec asks_how_many = self is :gate | :stalls | :sinks | :viewers | :seats
  claim result == (asks_how_many == (answer is :count(_)))

  @is_counted == (answer is :count(_))
}

// What's assumed until she answers, so that a queue that she hasn't reached yet isn't taken to be
// free.
pub fn Question.likely_answer(self) -> Answer? {
  match self {
    :gate | :sinks => :count(2)
    :stalls => :count(4)
    :viewers => :count(10)
    else => none
  }
}

pub type AtOnce = Int where 1 <= it <= max_count
pub data Queue { label: Text, turn: Turn, at_once: AtOnce = 1 }

pub fn Queue.minutes(self, pace: Pace) -> Size {
  spec rounds = pace.children.ceil_div(@at_once)
  claim result == (rounds * pace.seconds_for(@turn)).ceil_div(60)

  // No queue is free.
  claim result >= 1

  pace.turn_minutes(@turn, @at_once)
}

// The queue that this answer brings to light, if any.
pub fn Question.queue(self, answer: Answer) -> Queue? {
  // It lets through as many at once as she counted, and otherwise one.
  claim if result is some(queue) {
    queue.at_once == if answer is :count(count) and count > 0 { count } else { 1 }
  }

  match (self, answer) {
    (:curb, :no) => Queue { label: "Crossing the road", turn: :single_file }
    (:narrows, :yes) => Queue { label: "Going in single file", turn: :single_file }
    (:gate, :count(count)) => shared_by(count, "Getting in", :single_file)
    (:stalls, :count(count)) => shared_by(count, "Waiting for a stall", :stall)
    (:sinks, :count(count)) => shared_by(count, "Washing hands", :sink)
    (:viewers, :count(count)) => shared_by(count, "Taking turns to look", :look)
    else => none
  }
}

// No count makes a queue free, and a lower one never makes it quicker. Any queue that isn't counted
// takes one at a time, so this covers every width that a queue can have.
pub proof fn a_lower_count_is_never_quicker(
  question: Question,
  pace: Pace,
  few: Count,
  many: Count,
) {
  claim if question is :gate | :stalls | :sinks | :viewers and few <= many {
    question.queue(:count(few)) is some(slow)
      and question.queue(:count(many)) is some(quick)
      and slow.minutes(pace) >= quick.minutes(pace)
  }
}

// If she found none, the class will have to make do somehow, so it's given the slowest queue.
fn shared_by(count: Count, label: Str, turn: Turn) -> Queue {
  Queue { label, turn, at_once: max(count, 1) }
}

// What this answer leaves her to sort out before the day, if anything.
pub fn Question.advice(self, answer: Answer, children: Children) -> Text? {
  // Finding none of something is never passed over.
  claim if answer == :count(0) and @accepts(answer) { result is not none }

  match (self, answer) {
    (:curb, :no) => "Post an adult on each side of the road."
    (:gate, :count(0)) => "The entrance is shut, so ask how the class will get in."
    (:stalls, :count(0)) => "No stall is working, so ask where else they can go."
    (:sinks, :count(0)) => "No sink is in reach, so bring a step or hand wipes."
    (:step_free, :no) => "Ask about a path with no steps."
    (:viewers, :count(0)) => "No child could see, so look for a better spot."
    (:hazard, :yes) => "Keep an adult between the children and the edge."
    (:shelter, :no) => "There's no shelter, so have a plan for rain."
    (:seats, :count(seats)) if seats < children => "Bring mats for {children - seats} to sit on."
    (:in_sight, :no) => "Agree on boundaries, and spread the adults out."
    (:waiting, :no) => "Ask the driver to be there before you are."
    else => none
  }
}
