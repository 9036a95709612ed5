// A plain model of a trip. It's written from README.md, and calls none of the rules, so it also
// checks the tables that the claims share with the code.
import ../checks { Question }
import ../pace { Pace }
import ../route { bus_home_id, drop_off_id }
import ../sample { lunch, pond, toilets, trail }
import ./steps { Step, booking_of, is_counted, pick }

// `walk` is a guess until `is_timed`. In `replies`, 0 is no and 1 is yes.
pub data Place {
  id: Int,
  asks: List<Question>,
  walk: Int,
  stay: Int,
  is_timed: Bool = false,
  timed_from: Int? = none,
  replies: Map<Question, Int> = Map(),
  is_dropped: Bool = false,
  starts_at: Int? = none,
  out_by: Int? = none,
}

pub data Leg { from: Int?, to: Int, seconds: Int = 0, is_paused: Bool = false }

pub data Model {
  places: List<Place> = [
    Place { id: drop_off_id, asks: [:curb, :gate], walk: 60, stay: 5 },
    Place { id: toilets, asks: [:stalls, :sinks], walk: 120, stay: 0 },
    Place { id: trail, asks: [:narrows, :step_free], walk: 720, stay: 10 },
    Place { id: pond, asks: [:viewers, :hazard], walk: 300, stay: 15 },
    Place { id: lunch, asks: [:shelter, :seats], walk: 240, stay: 30 },
    Place { id: bus_home_id, asks: [:waiting], walk: 360, stay: 0 },
  ],
  next_id: Int = 6,
  opened: Int = drop_off_id,
  leg: Leg? = none,
}

pub fn is_an_end(id: Int) -> Bool { id == drop_off_id or id == bus_home_id }

pub fn Model.position(self, id: Int) -> Int? { @places.find_where(place => place.id == id) }

pub fn Model.previous(self, id: Int) -> Int? {
  var latest: Int? = none
  for place in @places {
    if place.id == id { break }
    if not place.is_dropped { latest = place.id }
  }

  latest
}

// Her seconds for the timed walks that a walk to the place at `at` takes on, if it comes from
// `from`.
fn Model.taken_on(self, at: Int, from: Int?) -> Int {
  origin = @position(from else return 0) else return 0
  if origin >= at or @places[origin..at].any(place => not place.is_dropped) { return 0 }
  own = if @places[origin].is_timed { @places[origin].walk } else { 0 }
  own + @taken_on(origin, @comes_from(origin))
}

// Whether that walk goes by the place with this id, whether or not the place was timed.
fn Model.goes_by(self, at: Int, from: Int?, id: Int) -> Bool {
  origin = @position(from else return false) else return false
  if origin >= at or @places[origin..at].any(place => not place.is_dropped) { return false }
  from == id or @goes_by(origin, @comes_from(origin), id)
}

pub fn Model.is_on_the_way(self, id: Int) -> Bool {
  for at, place in @places {
    if place.is_dropped { continue }
    if place.id == id or @goes_by(at, @comes_from(at), id) { return true }
    if @leg is some(leg) and leg.to == place.id and @goes_by(at, leg.from, id) { return true }
  }

  false
}

fn Model.comes_from(self, at: Int) -> Int? {
  if @places[at].is_timed { @places[at].timed_from } else { @places.get(at - 1)?.id }
}

// Her seconds for this leg, if she were to arrive now.
pub fn Model.so_far(self, leg: Leg) -> Int {
  leg.seconds + @taken_on(@position(leg.to) else panic("the leg leads nowhere"), leg.from)
}

// Her seconds that the timetable counts for the walk to this place.
pub fn Model.counted(self, place: Place) -> Int {
  at = @position(place.id) else panic("there's no such place")
  expected = place.walk + @taken_on(at, @comes_from(at))
  if @leg is some(leg) and leg.to == place.id { max(expected, @so_far(leg)) } else { expected }
}

fn Model.record(edit self, leg: Leg) {
  at = @position(leg.to) else return
  @places[at] = Place { ..@places[at], walk: leg.seconds, is_timed: true, timed_from: leg.from }
  if @leg?.to == leg.to { @leg = none }
}

pub fn Model.step(edit self, step: Step) {
  match step {
    :set_off(id) => if @leg is none and not @places[@position(id) else return].is_dropped {
      @leg = Leg { from: @previous(id), to: id }
      @opened = id
    }
    :keep_timing(id) => {
      place = @places[@position(id) else return]
      if @leg is none and place.is_timed and not place.is_dropped {
        @leg = Leg { from: place.timed_from, to: id, seconds: place.walk }
      }
    }
    :wait(seconds) => if edit @leg is some(leg) and not leg.is_paused {
      leg.seconds = min(leg.seconds + seconds, 86_400)
    }
    :pause | :resume => if edit @leg is some(leg) { leg.is_paused = step is :pause }
    :arrive(id) => if @leg is some(leg) and leg.to == id and leg.seconds > 0 { @record(leg) }
    :finish_leg => if @leg is some(leg) and leg.seconds > 0 { @record(leg) }
    :enter_time(id, seconds) => @record(Leg { from: @previous(id), to: id, seconds })
    :same_way_back => if @leg is none {
      var seconds = 0
      for place in @places {
        if place.id == bus_home_id or place.is_dropped { continue }
        if not place.is_timed { return }
        seconds += @counted(place)
      }

      if seconds <= 86_400 {
        @record(Leg { from: @previous(bus_home_id), to: bus_home_id, seconds })
      }
    }
    :vouch_for(id) => {
      from = @previous(id)
      @places[@position(id) else return].timed_from = from
    }
    :answer(id, is_first, reply) => {
      edit place = @places[@position(id) else return]
      question = pick(place.asks, is_first)
      place.replies[question] = if is_counted(question) { reply } else { reply % 2 }
    }
    :unanswer(id, is_first) => {
      edit place = @places[@position(id) else return]
      _ = place.replies.swap_remove(pick(place.asks, is_first))
    }
    :stay(id, minutes) => @places[@position(id) else return].stay = minutes
    :book(id, starts_at, out_by) => if not is_an_end(id) {
      edit place = @places[@position(id) else return]
      booking = booking_of(starts_at, out_by)
      place.starts_at = booking.starts_at
      place.out_by = booking.out_by
    }
    :open(id) => if not @places[@position(id) else return].is_dropped { @opened = id }
    :drop(id) => if not is_an_end(id) and @leg?.to != id {
      at = @position(id) else return
      @places[at].is_dropped = true
      if @opened == id {
        @opened = @places[at..].filter(place => not place.is_dropped)[0].id
      }
    }
    :restore(id) => @places[@position(id) else return].is_dropped = false
    :delete(id) => @places.retain(place => place.id != id or not place.is_dropped)
    :move(id, before) => if not is_an_end(id)
        and before != drop_off_id
        and before != id
        and @position(before) is not none {
      moved = @places.remove(@position(id) else return)
      @places.insert(@position(before) else panic("it was just found"), moved)
    }
    :add => {
      @places.insert(@places.size - 1, Place {
        id: @next_id,
        asks: [:in_sight],
        walk: 90,
        stay: 20,
      })

      @next_id += 1
    }
  }
}

// Sends the children through a few at a time, or one by one if she counted none.
fn minutes_for_all(pace: Pace, at_once: Int, seconds_each: Int) -> Int {
  var seconds = 0, left: Int = pace.children
  while left > 0 {
    left -= if at_once == 0 { 1 } else { at_once }
    seconds += seconds_each
  }

  (seconds + 59) / 60
}

// Its queues, its time there and its head count.
fn Place.minutes(self, pace: Pace) -> Int {
  var minutes = @stay + minutes_for_all(pace, 1, pace.head_count)
  single_file = minutes_for_all(pace, 1, pace.single_file)
  if is_an_end(@id) { minutes += single_file }
  for question in @asks {
    reply = @replies.get(question)
    minutes += match question {
      :curb if reply == 0 => single_file
      :narrows if reply == 1 => single_file
      :gate => minutes_for_all(pace, reply else 2, pace.single_file)
      :stalls => minutes_for_all(pace, reply else 4, pace.stall)
      :sinks => minutes_for_all(pace, reply else 2, pace.sink)
      :viewers => minutes_for_all(pace, reply else 10, pace.look)
      else => 0
    }
  }

  minutes
}

pub data Visit { walk: Int, there: Int, starts_at: Int?, out_by: Int? }

pub fn Model.visits(self, pace: Pace) -> List<Visit> {
  @places.filter(place => not place.is_dropped).map(place => Visit {
    walk: (@counted(place) * pace.stretch_percent + 5999) / 6000,
    there: place.minutes(pace),
    starts_at: place.starts_at,
    out_by: place.out_by,
  })
}

pub fn Visit.leave(self, set_off: Int) -> Int {
  max(set_off + @walk, @starts_at else set_off) + @there
}

// Whether leaving the first of these at this minute keeps its "Out by", and all that comes after.
pub fn can_leave(visits: [Visit], minute: Int, bus: Int = 12 * 60 + 30) -> Bool {
  if visits[0].out_by is some(end) and minute > end { return false }
  next = visits.get(1) else return minute <= bus
  if next.starts_at is some(start) and minute + next.walk > start { return false }
  can_leave(visits[1..], next.leave(minute), bus: bus)
}
