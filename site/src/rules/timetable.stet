// The class's day, worked out from the stops. It's never stored, so it can't disagree with them.
// Times are in minutes after the midnight that begins the day of the trip.
import ./bookings { MinuteOfDay }
import ./legs { Leg }
import ./pace { Pace, WalkSeconds }
import ./stops { Stop, StopId }

part proofs/timetable

// With less than this to spare, one lost shoe would miss the bus.
pub const comfortable_minutes = 10

// The minutes that a stop takes a class, in the order that they're spent.
pub data Cost { walk: Size, wait: Size = 0, queues: Size, stay: Size, head_count: Size }

pub fn Cost.total(self) -> Int { @walk + @wait + @queues + @stay + @head_count }

// Whether this is what the stop takes the class, after a walk that takes her `hers` seconds.
pub spec fn Cost.is_for(self, stop: Stop, hers: Int, pace: Pace) -> Bool {
  @walk == (hers * pace.stretch_percent).ceil_div(60 * 100)
    and @queues == stop.queues().sum(queue => queue.minutes(pace))
    and @stay == stop.stay
    and @head_count == (pace.children * pace.head_count).ceil_div(60)
}

pub fn cost_of(leg: Leg, pace: Pace, set_off: Size) -> Cost {
  // Her seconds are added up first, and then stretched to the class's pace and rounded once.
  claim result.is_for(leg.stop, leg.her_seconds_spec(), pace)

  // There's time to count every child, and the class is never quicker than she was.
  claim result.head_count * 60 >= pace.children * pace.head_count
  claim result.walk * 60 >= leg.her_seconds_spec()

  walk = pace.walk_minutes(leg.her_seconds())
  Cost {
    walk,
    wait: leg.stop.booking.wait_from(set_off + walk),
    queues: leg.stop.queues().sum(queue => queue.minutes(pace)),
    stay: leg.stop.stay,
    head_count: pace.head_count_minutes(),
  }
}

// `her_seconds` is all of her walking that it counts: `own_seconds`, and the walks in `taken_on`.
// `latest` is the last time at which the class can leave this stop and still keep its "Out by",
// every later booking and the bus. It's none if no time would do.
pub data Row {
  stop: Stop,
  own_seconds: WalkSeconds,
  taken_on: List<Stop>,
  her_seconds: Size,
  cost: Cost,
  set_off: Size,
  latest: Int? = none,
}

// Whether the figure for its own walk is still the guess. A stopwatch that has run over gives
// another, except in any second when it reads just what was guessed.
pub fn Row.counts_the_guess(self) -> Bool { @stop.timing is none and @own_seconds == @stop.guess }

pub fn Row.arrive(self) -> Int { @set_off + @cost.walk }

pub fn Row.leave(self) -> Int {
  claim result == @set_off + @cost.walk + @cost.wait + @cost.queues + @cost.stay + @cost.head_count

  // This isn't a repeat. With the one above, it's what fixes `arrive`, which other claims rely on.
  claim result == @arrive() + @cost.wait + @cost.queues + @cost.stay + @cost.head_count

  @set_off + @cost.total()
}

// These two are in minutes, and are 0 unless that time of its booking is broken.
pub fn Row.late_arriving(self) -> Int {
  max(@arrive() - (@stop.booking.starts_at else return 0), 0)
}

pub fn Row.late_leaving(self) -> Int { max(@leave() - (@stop.booking.out_by else return 0), 0) }

pub fn Row.is_too_late(self) -> Bool { @leave() > (@latest else return true) }

// The last minute at which the class can set off for this stop, and be in time from then on.
fn Row.latest_set_off(self) -> Int? {
  claim every set_off: Int {
    works = is_by(set_off + @cost.walk, @stop.booking.starts_at)
      and @latest is some(last)
      and @leave_after(set_off) <= last
    works == (result is some(latest) and set_off <= latest)
  }

  must_begin = (try @latest) - @cost.queues - @cost.stay - @cost.head_count
  begin: Int = @stop.booking.starts_at else must_begin
  if begin > must_begin { none } else { begin - @cost.walk }
}

// Other files can't make or change one, so these hold of any timetable that the page is given.
pub type Timetable {
  pub readonly rows: List<Row>,
  pub readonly start: Int,
  pub readonly finish: Int,
  pub readonly bus: Int,
}
  // It adds up: each leg begins as the last stop is left, and the day is the sum of its parts.
  claim @rows.is_empty()
    or (@rows[0].set_off == @start and @rows[@rows.size - 1].leave() == @finish)
  claim every i in 1..@rows.size { @rows[i].set_off == @rows[i - 1].leave() }
  claim @finish == @start + @rows.sum(row => row.cost.total())
  // Nothing begins before its "Starts at", and nobody waits past it, or where there's none.
  claim every row in @rows {
    begins = row.arrive() + row.cost.wait
    if row.stop.booking.starts_at is some(start) {
      begins >= start and (row.cost.wait == 0 or begins == start)
    } else {
      row.cost.wait == 0
    }
  }
  // The class never outwalks her.
  claim every row in @rows { row.cost.walk * 60 >= row.her_seconds }
  // Leaving at the latest time works, and so does any before it. No other time does.
  claim every i in 0..@rows.size { has_exact_latest(@rows[i], @rows[i + 1..], @bus) }

pub spec fn Row.is_for(self, leg: Leg, pace: Pace) -> Bool {
  identical(@stop, leg.stop)
    and @own_seconds == leg.own_seconds
    and identical(@taken_on, leg.taken_on)
    and @her_seconds == leg.her_seconds_spec()
    and @cost == cost_of(leg, pace, @set_off)
}

pub fn plan(legs: [Leg], pace: Pace, start: Size, bus: Int) -> Timetable {
  spec all = result.rows
  claim result.start == start and result.bus == bus and all.size == legs.size
  claim every i in 0..all.size { all[i].is_for(legs[i], pace) }
  claim every row in all { row.cost.is_for(row.stop, row.her_seconds, pace) }

  var rows = List<Row>(), finish = start
  for leg in legs {
    cost = cost_of(leg, pace, finish)
    rows.push(Row {
      stop: leg.stop,
      own_seconds: leg.own_seconds,
      taken_on: leg.taken_on,
      her_seconds: leg.her_seconds(),
      cost,
      set_off: finish,
    })

    finish += cost.total()
  }

  var onward: Int? = bus
  for i in reverse 0..rows.size {
    invariant every j in i..rows.size { has_exact_latest(rows[j], rows[j + 1..], bus) }
    invariant every set_off: Int {
      gets_through(rows[i..], set_off, bus) == (onward is some(latest) and set_off <= latest)
    }

    spec before = rows
    rows[i].latest = rows[i].stop.booking.latest_leaving(onward)
    prove every j in i..rows.size { identical(rows[j + 1..], before[j + 1..]) }
    prove has_exact_latest(rows[i], rows[i + 1..], bus)
    onward = rows[i].latest_set_off()
    prove every set_off: Int {
      gets_through(rows[i..], set_off, bus) == (onward is some(latest) and set_off <= latest)
    } by {
      the_first_stop_decides(rows[i..], set_off, bus)
    }
  }

  Timetable { rows, start, finish, bus }
}

// Whether a class that sets off at this minute, and does the rest as planned, keeps each of its
// bookings and catches the bus.
spec fn gets_through(rest: [Row], set_off: Int, bus: Int) -> Bool {
  claim if result { set_off <= bus }

  row = rest.first() else return set_off <= bus
  leave = row.leave_after(set_off)
  is_by(set_off + row.cost.walk, row.stop.booking.starts_at)
    and is_by(leave, row.stop.booking.out_by)
    and gets_through(rest[1..], leave, bus)
}

spec fn Row.leave_after(self, set_off: Int) -> Int {
  arrive = set_off + @cost.walk
  max(arrive, @stop.booking.starts_at else arrive) + @cost.queues + @cost.stay + @cost.head_count
}

spec fn has_exact_latest(row: Row, rest: [Row], bus: Int) -> Bool {
  every leave: Int {
    works = is_by(leave, row.stop.booking.out_by) and gets_through(rest, leave, bus)
    works == (row.latest is some(latest) and leave <= latest)
  }
}

// A latest time is marked just when the timetable has them late for something from then on.
pub proof fn a_mark_means_that_they_are_late(day: Timetable, i: Int) {
  require 0 <= i < day.rows.size

  spec are_in_time = day.finish <= day.bus and every j in i..day.rows.size {
    row = day.rows[j]
    is_by(row.leave(), row.stop.booking.out_by)
      and (j == i or is_by(row.arrive(), row.stop.booking.starts_at))
  }

  claim day.rows[i].is_too_late() == not are_in_time

  (row, rest) = (day.rows[i], day.rows[i + 1..])
  prove row.is_too_late()
    != (is_by(row.leave(), row.stop.booking.out_by) and gets_through(rest, row.leave(), day.bus))
  if i + 1 < day.rows.size { a_mark_means_that_they_are_late(day, i + 1) }
}

pub fn Timetable.row_for(self, id: StopId) -> Row? { @rows.first_where(row => row.stop.id == id) }

// The whole day's minutes, by what they're spent on.
pub fn Timetable.totals(self) -> Cost {
  claim result.total() == @rows.sum(row => row.cost.total())
  claim result.walk == @rows.sum(row => row.cost.walk)
  claim result.wait == @rows.sum(row => row.cost.wait)
  claim result.queues == @rows.sum(row => row.cost.queues)
  claim result.stay == @rows.sum(row => row.cost.stay)

  Cost {
    walk: @rows.sum(row => row.cost.walk),
    wait: @rows.sum(row => row.cost.wait),
    queues: @rows.sum(row => row.cost.queues),
    stay: @rows.sum(row => row.cost.stay),
    head_count: @rows.sum(row => row.cost.head_count),
  }
}

pub fn Timetable.has_waiting(self) -> Bool { @rows.any(row => row.cost.wait > 0) }

// This is negative if the class is late.
pub fn Timetable.spare_minutes(self) -> Int {
  claim @finish + result == @bus

  @bus - @finish
}

pub fn Timetable.keeps_bookings(self) -> Bool {
  claim never panics

  // The very minute is on time.
  claim result == every row in @rows {
    is_by(row.arrive(), row.stop.booking.starts_at) and is_by(row.leave(), row.stop.booking.out_by)
  }

  @rows.all(row => row.late_arriving() == 0 and row.late_leaving() == 0)
}

pub fn Timetable.is_on_time(self) -> Bool { @finish <= @bus and @keeps_bookings() }

spec fn is_by(minute: Int, booked: MinuteOfDay?) -> Bool {
  if booked is some(limit) { minute <= limit } else { true }
}

// `missed` is of the bus, whatever becomes of the bookings.
pub type Verdict = comfortable | tight | broken_booking | missed

pub fn Timetable.verdict(self) -> Verdict {
  claim (result == :missed) == (@finish > @bus)
  claim (result == :broken_booking) == (@finish <= @bus and not @keeps_bookings())
  claim (result == :comfortable) == (@finish + 10 <= @bus and @keeps_bookings())

  if @spare_minutes() < 0 { return :missed }
  if not @keeps_bookings() { return :broken_booking }
  if @spare_minutes() < comfortable_minutes { :tight } else { :comfortable }
}
