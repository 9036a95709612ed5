// Compares a trip with a plain model, over generated steps. The model is written from README.md,
// and calls none of the rules, so it also checks the tables that the claims share with the code.
import json
import random
import ./bookings { Booking }
import ./checks { Answer, Question }
import ./clocks
import ./pace { Pace }
import ./reminders { stops_on_the_way }
import ./rescues { rescues }
import ./route { bus_home_id, drop_off_id }
import ./sample { Middle, lunch, pond, toilets, trail }
import ./trip { Trip }

// The sample's ids are 0 to 5, so the rest are stops that get added, or that aren't there.
type Id = Int where 0 <= it <= 7
type Seconds = Int where 0 <= it <= 1500
type Reply = Int where 0 <= it <= 40

// Minutes after 9:30, or for an "Out by", after the minute that follows any "Starts at".
type Offset = Int where 0 <= it <= 150

fn booking_of(starts_at: Offset?, out_by: Offset?) -> Booking {
  Booking {
    starts_at: starts_at.map(it => 570 + it),
    out_by: out_by.map(it => 571 + (starts_at else 0) + it),
  }
}

type Step =
  | set_off(Id)
  | keep_timing(Id)
  | wait(Seconds)
  | pause
  | resume
  | arrive(Id)
  | finish_leg
  | enter_time(Id, Seconds)
  | same_way_back
  | vouch_for(Id)
  | answer(Id, is_first: Bool, Reply)
  | unanswer(Id, is_first: Bool)
  | stay(Id, Reply)
  | book(Id, starts_at: Offset?, out_by: Offset?)
  | open(Id)
  | drop(Id)
  | restore(Id)
  | delete(Id)
  | move(Id, before: Id)
  | add

// `walk` is a guess until `is_timed`. In `replies`, 0 is no and 1 is yes.
data Place {
  id: Int,
  asks: List<Question>,
  walk: Int,
  stay: Int,
  is_timed: Bool = false,
  timed_from: Int? = none,
  replies: Map<Question, Int> = Map(),
  is_dropped: Bool = false,
  starts_at: Int? = none,
  out_by: Int? = none,
}

data Leg { from: Int?, to: Int, seconds: Int = 0, is_paused: Bool = false }

data Model {
  places: List<Place> = [
    Place { id: drop_off_id, asks: [:curb, :gate], walk: 60, stay: 5 },
    Place { id: toilets, asks: [:stalls, :sinks], walk: 120, stay: 0 },
    Place { id: trail, asks: [:narrows, :step_free], walk: 720, stay: 10 },
    Place { id: pond, asks: [:viewers, :hazard], walk: 300, stay: 15 },
    Place { id: lunch, asks: [:shelter, :seats], walk: 240, stay: 30 },
    Place { id: bus_home_id, asks: [:waiting], walk: 360, stay: 0 },
  ],
  next_id: Int = 6,
  opened: Int = drop_off_id,
  leg: Leg? = none,
}

fn is_an_end(id: Int) -> Bool { id == drop_off_id or id == bus_home_id }

fn is_counted(question: Question) -> Bool { question.text.starts_with("How many") }

fn pick(questions: [Question], is_first: Bool) -> Question {
  questions[if is_first { 0 } else { questions.size - 1 }]
}

fn Model.position(self, id: Int) -> Int? { @places.find_where(place => place.id == id) }

fn Model.previous(self, id: Int) -> Int? {
  var latest: Int? = none
  for place in @places {
    if place.id == id { break }
    if not place.is_dropped { latest = place.id }
  }

  latest
}

// Her seconds for the dropped stops that a walk to the place at `at` goes by, if it comes from
// `from`.
fn Model.taken_on(self, at: Int, from: Int?) -> Int {
  origin = @position(from else return 0) else return 0
  if origin >= at or @places[origin..at].any(place => not place.is_dropped) { return 0 }
  own = if @places[origin].is_timed { @places[origin].walk } else { 0 }
  own + @taken_on(origin, @comes_from(origin))
}

// Whether that walk goes by the place with this id, whether or not the place was timed.
fn Model.goes_by(self, at: Int, from: Int?, id: Int) -> Bool {
  origin = @position(from else return false) else return false
  if origin >= at or @places[origin..at].any(place => not place.is_dropped) { return false }
  from == id or @goes_by(origin, @comes_from(origin), id)
}

fn Model.is_on_the_way(self, id: Int) -> Bool {
  for at, place in @places {
    if place.is_dropped { continue }
    if place.id == id or @goes_by(at, @comes_from(at), id) { return true }
    if @leg is some(leg) and leg.to == place.id and @goes_by(at, leg.from, id) { return true }
  }

  false
}

fn Model.comes_from(self, at: Int) -> Int? {
  if @places[at].is_timed { @places[at].timed_from } else { @places.get(at - 1)?.id }
}

// Her seconds for this leg, if she were to arrive now.
fn Model.so_far(self, leg: Leg) -> Int {
  leg.seconds + @taken_on(@position(leg.to) else panic("the leg leads nowhere"), leg.from)
}

// Her seconds that the timetable counts for the walk to this place.
fn Model.counted(self, place: Place) -> Int {
  at = @position(place.id) else panic("there's no such place")
  expected = place.walk + @taken_on(at, @comes_from(at))
  if @leg is some(leg) and leg.to == place.id { max(expected, @so_far(leg)) } else { expected }
}

fn Model.record(edit self, leg: Leg) {
  at = @position(leg.to) else return
  @places[at] = Place { ..@places[at], walk: leg.seconds, is_timed: true, timed_from: leg.from }
  if @leg?.to == leg.to { @leg = none }
}

fn Model.step(edit self, step: Step) {
  match step {
    :set_off(id) => if @leg is none and not @places[@position(id) else return].is_dropped {
      @leg = Leg { from: @previous(id), to: id }
      @opened = id
    }
    :keep_timing(id) => {
      place = @places[@position(id) else return]
      if @leg is none and place.is_timed and not place.is_dropped {
        @leg = Leg { from: place.timed_from, to: id, seconds: place.walk }
      }
    }
    :wait(seconds) => if edit @leg is some(leg) and not leg.is_paused {
      leg.seconds = min(leg.seconds + seconds, 86_400)
    }
    :pause | :resume => if edit @leg is some(leg) { leg.is_paused = step is :pause }
    :arrive(id) => if @leg is some(leg) and leg.to == id and leg.seconds > 0 { @record(leg) }
    :finish_leg => if @leg is some(leg) and leg.seconds > 0 { @record(leg) }
    :enter_time(id, seconds) => @record(Leg { from: @previous(id), to: id, seconds })
    :same_way_back => if @leg is none {
      var seconds = 0
      for place in @places {
        if place.id == bus_home_id or place.is_dropped { continue }
        if not place.is_timed { return }
        seconds += @counted(place)
      }

      if seconds <= 86_400 {
        @record(Leg { from: @previous(bus_home_id), to: bus_home_id, seconds })
      }
    }
    :vouch_for(id) => {
      from = @previous(id)
      @places[@position(id) else return].timed_from = from
    }
    :answer(id, is_first, reply) => {
      edit place = @places[@position(id) else return]
      question = pick(place.asks, is_first)
      place.replies[question] = if is_counted(question) { reply } else { reply % 2 }
    }
    :unanswer(id, is_first) => {
      edit place = @places[@position(id) else return]
      _ = place.replies.swap_remove(pick(place.asks, is_first))
    }
    :stay(id, minutes) => @places[@position(id) else return].stay = minutes
    :book(id, starts_at, out_by) => if not is_an_end(id) {
      edit place = @places[@position(id) else return]
      booking = booking_of(starts_at, out_by)
      place.starts_at = booking.starts_at
      place.out_by = booking.out_by
    }
    :open(id) => if not @places[@position(id) else return].is_dropped { @opened = id }
    :drop(id) => if not is_an_end(id) and @leg?.to != id {
      at = @position(id) else return
      @places[at].is_dropped = true
      if @opened == id {
        @opened = @places[at..].filter(place => not place.is_dropped)[0].id
      }
    }
    :restore(id) => @places[@position(id) else return].is_dropped = false
    :delete(id) => @places.retain(place => place.id != id or not place.is_dropped)
    :move(id, before) => if not is_an_end(id)
        and before != drop_off_id
        and before != id
        and @position(before) is not none {
      moved = @places.remove(@position(id) else return)
      @places.insert(@position(before) else panic("it was just found"), moved)
    }
    :add => {
      @places.insert(@places.size - 1, Place {
        id: @next_id,
        asks: [:in_sight],
        walk: 90,
        stay: 20,
      })

      @next_id += 1
    }
  }
}

// Sends the children through a few at a time, or one by one if she counted none.
fn minutes_for_all(pace: Pace, at_once: Int, seconds_each: Int) -> Int {
  var seconds = 0, left: Int = pace.children
  while left > 0 {
    left -= if at_once == 0 { 1 } else { at_once }
    seconds += seconds_each
  }

  (seconds + 59) / 60
}

// Its queues, its time there and its head count.
fn Place.minutes(self, pace: Pace) -> Int {
  var minutes = @stay + minutes_for_all(pace, 1, pace.head_count)
  single_file = minutes_for_all(pace, 1, pace.single_file)
  if is_an_end(@id) { minutes += single_file }
  for question in @asks {
    reply = @replies.get(question)
    minutes += match question {
      :curb if reply == 0 => single_file
      :narrows if reply == 1 => single_file
      :gate => minutes_for_all(pace, reply else 2, pace.single_file)
      :stalls => minutes_for_all(pace, reply else 4, pace.stall)
      :sinks => minutes_for_all(pace, reply else 2, pace.sink)
      :viewers => minutes_for_all(pace, reply else 10, pace.look)
      else => 0
    }
  }

  minutes
}

data Visit { walk: Int, there: Int, starts_at: Int?, out_by: Int? }

fn Model.visits(self, pace: Pace) -> List<Visit> {
  @places.filter(place => not place.is_dropped).map(place => Visit {
    walk: (@counted(place) * pace.stretch_percent + 5999) / 6000,
    there: place.minutes(pace),
    starts_at: place.starts_at,
    out_by: place.out_by,
  })
}

fn Visit.leave(self, set_off: Int) -> Int { max(set_off + @walk, @starts_at else set_off) + @there }

// Whether leaving the first of these at this minute keeps its "Out by", and all that comes after.
fn can_leave(visits: [Visit], minute: Int, bus: Int = 12 * 60 + 30) -> Bool {
  if visits[0].out_by is some(end) and minute > end { return false }
  next = visits.get(1) else return minute <= bus
  if next.starts_at is some(start) and minute + next.walk > start { return false }
  can_leave(visits[1..], next.leave(minute), bus: bus)
}

fn take_step(edit trip: Trip, edit now: Moment, step: Step) {
  match step {
    :set_off(id) => trip.set_off(id, now)
    :keep_timing(id) => trip.keep_timing(id, now)
    :wait(seconds) => now += 1s * seconds
    :pause => trip.pause(now)
    :resume => trip.resume(now)
    :arrive(id) => trip.arrive(id, now)
    :finish_leg => trip.arrive(trip.stopwatch?.to else return, now)
    :enter_time(id, seconds) => trip.enter_time(id, seconds)
    :same_way_back => _ = trip.go_same_way_back(trip.way_back() else return)
    :vouch_for(id) => trip.vouch_for(id)
    :answer(id, is_first, reply) => {
      question = pick((trip.route.find(id) else return).kind.questions(), is_first)
      answer: Answer = if is_counted(question) {
        :count(reply)
      } else if reply % 2 == 1 {
        :yes
      } else {
        :no
      }

      trip.change_stop(id, :answer(question, answer))
    }
    :unanswer(id, is_first) => {
      question = pick((trip.route.find(id) else return).kind.questions(), is_first)
      trip.change_stop(id, :unanswer(question))
    }
    :stay(id, minutes) => trip.change_stop(id, :stay(minutes))
    :book(id, starts_at, out_by) => trip.change_stop(id, :book(booking_of(starts_at, out_by)))
    :open(id) => trip.open(id)
    :drop(id) => trip.drop_stop(id)
    :restore(id) => trip.change_stop(id, :restore)
    :delete(id) => trip.delete_stop(id)
    :move(id, before) => trip.move_stop(id, before)
    :add => trip.add_stop("Swings", :play, 90)
  }
}

fn compare(trip: Trip, now: Moment, model: Model) {
  day = trip.timetable(now)
  places = model.places.filter(place => not place.is_dropped)
  expect day.rows.map(row => Int(row.stop.id)) == places.map(place => place.id)

  expect trip.open_stop().id == model.opened
  expect stops_on_the_way(trip).map(stop => Int(stop.id))
    == model.places.map(place => place.id).filter(id => model.is_on_the_way(id))

  shown = clocks.readings(trip, now)
  visits = model.visits(trip.pace)
  var theirs = 9 * 60 + 30, hers = theirs * 60
  for i, place in places {
    row = day.rows[i]
    leave = visits[i].leave(theirs)
    expect row.set_off == theirs and row.leave() == leave
    if row.latest is some(latest) {
      expect can_leave(visits[i..], latest) and not can_leave(visits[i..], latest + 1)
    } else {
      expect not can_leave(visits[i..], -1_000_000)
    }

    expect row.is_too_late() == not can_leave(visits[i..], leave)
    expect row.cost.wait == leave - theirs - visits[i].walk - visits[i].there
    arrive = theirs + visits[i].walk
    expect row.late_arriving() == arrive - min(arrive, place.starts_at else arrive)
    expect row.late_leaving() == leave - min(leave, place.out_by else leave)
    expect row.stop.is_complete() == (place.is_timed and place.replies.size == place.asks.size)
    is_flagged = place.is_timed and place.timed_from != model.previous(place.id)
    expect trip.route.was_timed_from_elsewhere(row.stop) == is_flagged

    if model.leg is some(leg) {
      if leg.to == place.id {
        expect shown.hers == hers + model.so_far(leg)
        expect shown.theirs == theirs * 60 + model.so_far(leg) * trip.pace.stretch_percent / 100
      }
    } else if model.opened == place.id {
      expect shown.hers == hers + if place.is_timed { model.counted(place) } else { 0 }
      expect shown.theirs == 60 * if place.is_timed { leave } else { theirs }
    }

    theirs = leave
    hers += model.counted(place)
  }

  expect day.finish == theirs
}

test "any dry run agrees with a plain model, and reads back as it was saved" (
  pace: Pace,
  steps: List<Step>,
) {
  set_time_limit(120s)
  var trip = sample.unwalked(), model = Model {}
  trip.pace = pace
  var now = Moment.from_ms(1_000_000_000)
  for step in steps {
    take_step(edit trip, edit now, step)
    model.step(step)
    compare(trip, now, model)
  }

  expect trip.pace == pace
  expect json.try_decode<Trip>(json.encode(trip)) == trip
}

test "whatever she does, no guess has a part in a time that's recorded" (
  untimed: List<Id>,
  steps: List<Step>,
) {
  set_time_limit(120s)
  var trip = sample.unwalked()
  for id in drop_off_id..=lunch {
    if not untimed.has(id) { trip.enter_time(id, 100) }
  }

  // This one differs in every guess, and in nothing else.
  var other = json.decode<Trip>(json.encode(trip).replace(`"guess":`, `"guess":1`))
  var now = Moment.from_ms(1_000_000_000), other_now = now
  for step in steps {
    take_step(edit trip, edit now, step)
    take_step(edit other, edit other_now, step)
    expect trip.route.stops.map(stop => stop.timing) == other.route.stops.map(stop => stop.timing)
  }
}

// These steps are all about the stops on the way, so runs of dropped stops are common.
type Rethink =
  | drop(Middle)
  | restore(Middle)
  | delete(Middle)
  | move(Middle, before: Middle)
  | enter_time(Middle, Seconds)
  | same_way_back
  | vouch_for(Middle)
  | retime(Middle, Seconds)
  | walk_on(Middle, Seconds)
  | finish_leg

fn Rethink.steps(self) -> List<Step> {
  match self {
    :drop(id) => [:drop(id)]
    :restore(id) => [:restore(id)]
    :delete(id) => [:delete(id)]
    :move(id, before) => [:move(id, before)]
    :enter_time(id, seconds) => [:enter_time(id, seconds)]
    :same_way_back => [:same_way_back]
    :vouch_for(id) => [:vouch_for(id)]
    :retime(id, seconds) => [:set_off(id), :wait(seconds)]
    :walk_on(id, seconds) => [:keep_timing(id), :wait(seconds)]
    :finish_leg => [:finish_leg]
  }
}

test "however she rethinks the route, the walking that's counted agrees with the model" (
  untimed: Id,
  dropped: (Middle, Middle, Middle),
  rethinks: List<Rethink>,
) {
  set_time_limit(120s)
  var steps = List<Step>()
  for id in drop_off_id..=lunch {
    if id != untimed { steps.push(:enter_time(id, 101 + 200 * id)) }
  }

  steps.extend([:drop(dropped.0), :drop(dropped.1), :drop(dropped.2), :open(bus_home_id)])
  steps.append(rethinks.flat_map(rethink => rethink.steps()))

  var trip = sample.unwalked(), model = Model {}
  var now = Moment.from_ms(1_000_000_000)
  for step in steps {
    take_step(edit trip, edit now, step)
    model.step(step)
    compare(trip, now, model)
  }
}

data Offer { kind: Text, id: Int?, minutes: Int, spare: Int }

// This is none if they'd miss the bus or a booking.
fn time_to_spare(visits: [Visit], bus: Int) -> Int? {
  if not can_leave(visits, visits[0].leave(570), bus: bus) { return none }
  var minute = 570
  for visit in visits { minute = visit.leave(minute) }
  bus - minute
}

fn best_cut(visits: [Visit], at: Int, place: Place, bus: Int) -> Offer? {
  var tried: List<Visit> = copy visits, best: Offer? = none
  for minutes in 1..=place.stay / 2 {
    tried[at].there -= 1
    spare = time_to_spare(tried, bus) else continue
    if spare > (best?.spare else -1) { best = Offer { kind: "cut", id: place.id, minutes, spare } }
    if spare >= 10 { break }
  }

  best
}

fn nearest_rebooking(visits: [Visit], at: Int, place: Place, bus: Int) -> Offer? {
  times = [place.starts_at, place.out_by].filter_map(it => it)
  if times.is_empty() { return none }

  var tried: List<Visit> = copy visits
  for distance in 5..1440 by 5 {
    for minutes in [distance, -distance] {
      if times.any(it => not (0 <= it + minutes < 1440)) { continue }
      tried[at].starts_at = place.starts_at.map(it => it + minutes)
      tried[at].out_by = place.out_by.map(it => it + minutes)
      spare = time_to_spare(tried, bus) else continue
      return Offer { kind: "rebook", id: place.id, minutes, spare }
    }
  }

  none
}

fn Model.offers(self, pace: Pace, bus: Int) -> List<Offer> {
  visits = @visits(pace)
  if time_to_spare(visits, bus) is not none { return [] }

  var found = List<Offer?>()
  places = @places.filter(place => not place.is_dropped)
  for at, place in places { found.push(best_cut(visits, at, place, bus)) }
  for place in places {
    is_booked = place.starts_at is not none or place.out_by is not none
    is_needed = is_an_end(place.id) or place.id == toilets or place.id == lunch
    if is_needed or is_booked or @leg?.to == place.id { continue }
    var tried = copy self
    tried.places[@position(place.id) else panic("there's no such place")].is_dropped = true
    spare = time_to_spare(tried.visits(pace), bus) else continue
    found.push(Offer { kind: "drop", id: place.id, minutes: 0, spare })
  }

  for at, place in places { found.push(nearest_rebooking(visits, at, place, bus)) }
  for minutes in 0..1440 by 5 {
    if time_to_spare(visits, minutes) is some(spare) and spare >= 10 {
      found.push(Offer { kind: "bus", id: none, minutes, spare })
      break
    }
  }

  found.filter_map(it => it)
}

fn offers_for(trip: Trip, now: Moment) -> List<Offer> {
  rescues(trip, now).map(rescue => {
    spare = rescue.spare
    match rescue.remedy {
      :shorten(stop, stay) => Offer { kind: "cut", id: stop.id, minutes: stop.stay - stay, spare }
      :drop(stop) => Offer { kind: "drop", id: stop.id, minutes: 0, spare }
      :rebook(stop, _, minutes) => Offer { kind: "rebook", id: stop.id, minutes, spare }
      :later_bus(minutes) => Offer { kind: "bus", id: none, minutes, spare }
    }
  })
}

// One change seldom mends a day that's drawn freely, so each time here is near when they'd be
// there.
test "the offers are just those that trying every change finds" (seed: u64) {
  set_time_limit(120s)
  var dice = random.new(seed), now = Moment.from_ms(1_000_000_000)
  var trip = sample.unwalked(), model = Model {}
  for _ in 0..8 {
    rows = trip.timetable(now).rows
    row = rows[dice.below(rows.size - 1)]
    id = Id.of(row.stop.id) else continue
    starts_at = Offset.of(row.arrive() - 570 + dice.below(31) - 15)
    steps: List<Step> = match dice.below(8) {
      0 | 1 => [:book(id, starts_at, none)]
      2 => [:book(id, none, Offset.of(row.leave() - 570 + dice.below(21) - 12))]
      3 => [:book(id, starts_at, Offset.of(row.cost.queues + row.cost.stay + dice.below(12) - 3))]
      4 => [:enter_time(id, dice.below(900)), :stay(id, dice.below(41))]
      5 => [:set_off(id), :wait(dice.below(900))]
      6 => [:drop(id)]
      else => [:add]
    }

    for step in steps {
      take_step(edit trip, edit now, step)
      model.step(step)
    }

    compare(trip, now, model)
    var hurried = copy trip
    hurried.bus = trip.timetable(now).finish + dice.below(41) - 15
    expect offers_for(hurried, now) == model.offers(trip.pace, hurried.bus)
  }
}
