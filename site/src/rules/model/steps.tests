// The steps of a generated dry run, and how each is taken in a real trip.
import ../bookings { Booking }
import ../checks { Answer, Question }
import ../trip { Trip }

// The sample's ids are 0 to 5, so the rest are stops that get added, or that aren't there.
pub type Id = Int where 0 <= it <= 7
pub type Seconds = Int where 0 <= it <= 1500
type Reply = Int where 0 <= it <= 40

// Minutes after 9:30, or for an "Out by", after the minute that follows any "Starts at".
pub type Offset = Int where 0 <= it <= 150

pub fn booking_of(starts_at: Offset?, out_by: Offset?) -> Booking {
  Booking {
    starts_at: starts_at.map(it => 570 + it),
    out_by: out_by.map(it => 571 + (starts_at else 0) + it),
  }
}

pub type Step =
  | set_off(Id)
  | keep_timing(Id)
  | wait(Seconds)
  | pause
  | resume
  | arrive(Id)
  | finish_leg
  | enter_time(Id, Seconds)
  | same_way_back
  | vouch_for(Id)
  | answer(Id, is_first: Bool, Reply)
  | unanswer(Id, is_first: Bool)
  | stay(Id, Reply)
  | book(Id, starts_at: Offset?, out_by: Offset?)
  | open(Id)
  | drop(Id)
  | restore(Id)
  | delete(Id)
  | move(Id, before: Id)
  | add

pub fn is_counted(question: Question) -> Bool { question.text.starts_with("How many") }

pub fn pick(questions: [Question], is_first: Bool) -> Question {
  questions[if is_first { 0 } else { questions.size - 1 }]
}

pub fn take_step(edit trip: Trip, edit now: Moment, step: Step) {
  match step {
    :set_off(id) => trip.set_off(id, now)
    :keep_timing(id) => trip.keep_timing(id, now)
    :wait(seconds) => now += 1s * seconds
    :pause => trip.pause(now)
    :resume => trip.resume(now)
    :arrive(id) => trip.arrive(id, now)
    :finish_leg => trip.arrive(trip.stopwatch?.to else return, now)
    :enter_time(id, seconds) => trip.enter_time(id, seconds)
    :same_way_back => _ = trip.go_same_way_back(trip.way_back() else return)
    :vouch_for(id) => trip.vouch_for(id)
    :answer(id, is_first, reply) => {
      question = pick((trip.route.find(id) else return).kind.questions(), is_first)
      answer: Answer = if is_counted(question) {
        :count(reply)
      } else if reply % 2 == 1 {
        :yes
      } else {
        :no
      }

      trip.change_stop(id, :answer(question, answer))
    }
    :unanswer(id, is_first) => {
      question = pick((trip.route.find(id) else return).kind.questions(), is_first)
      trip.change_stop(id, :unanswer(question))
    }
    :stay(id, minutes) => trip.change_stop(id, :stay(minutes))
    :book(id, starts_at, out_by) => trip.change_stop(id, :book(booking_of(starts_at, out_by)))
    :open(id) => trip.open(id)
    :drop(id) => trip.drop_stop(id)
    :restore(id) => trip.change_stop(id, :restore)
    :delete(id) => trip.delete_stop(id)
    :move(id, before) => trip.move_stop(id, before)
    :add => trip.add_stop("Swings", :play, 90)
  }
}
