// The class's day, worked out from the stops. It's never stored, so it can't disagree with them.
// Times are in minutes after the midnight that begins the day of the trip.
import ./legs { Leg, seconds_of }
import ./pace { Pace }
import ./stops { Stop, StopId }

// With less than this to spare, one lost shoe would miss the bus.
pub const comfortable_minutes = 10

// The minutes that a stop takes a class, in the order that they're spent.
pub data Cost { walk: Size, queues: Size, stay: Size, head_count: Size }

pub fn Cost.total(self) -> Int { @walk + @queues + @stay + @head_count }

pub fn cost_of(leg: Leg, pace: Pace) -> Cost {
  spec stop = leg.stop

  // The walk is her own time, or the guess until she has one, and all that it took on. Those are
  // added up first, and then stretched to the class's pace and rounded once.
  spec own = if stop.timing is some(timing) { timing.seconds } else { stop.guess }
  spec hers = own + leg.taken_on.sum(it => Int(it.timing?.seconds else it.guess))
  claim (result.walk - 1) * 60 * 100 < hers * pace.stretch_percent <= result.walk * 60 * 100

  claim result.queues == stop.queues().sum(queue => queue.minutes(pace))
  claim result.stay == stop.stay
  claim result.head_count == (pace.children * pace.head_count).ceil_div(60)

  // There's time to count every child, and the class is never quicker than she was.
  claim result.head_count * 60 >= pace.children * pace.head_count
  claim result.walk * 60 >= hers

  Cost {
    walk: pace.walk_minutes(leg.her_seconds()),
    queues: leg.stop.queues().sum(queue => queue.minutes(pace)),
    stay: leg.stop.stay,
    head_count: pace.head_count_minutes(),
  }
}

// `taken_on` has the dropped stops whose walks it counts. `latest` is the last time at which the
// class can leave this stop and still catch the bus.
pub data Row { stop: Stop, taken_on: List<Stop>, cost: Cost, set_off: Size, latest: Int }

// How much of her walking the row counts.
pub fn Row.her_seconds(self) -> Int { @stop.her_seconds() + seconds_of(@taken_on) }

pub fn Row.arrive(self) -> Int { @set_off + @cost.walk }

pub fn Row.leave(self) -> Int {
  claim result == @set_off + @cost.walk + @cost.queues + @cost.stay + @cost.head_count
  claim result == @arrive() + @cost.queues + @cost.stay + @cost.head_count

  @set_off + @cost.total()
}

// Other files can't make or change one, so these hold of any timetable that the page is given.
pub type Timetable {
  pub readonly rows: List<Row>,
  pub readonly start: Int,
  pub readonly finish: Int,
  pub readonly bus: Int,
}
  // It adds up: each leg begins as the last stop is left, and the day is the sum of its parts.
  claim @rows.is_empty()
    or (@rows[0].set_off == @start and @rows[@rows.size - 1].leave() == @finish)
  claim every i in 1..@rows.size { @rows[i].set_off == @rows[i - 1].leave() }
  claim @finish == @start + @rows.sum(row => row.cost.total())
  // A class that leaves at the latest time, and does all the rest, is aboard just as the bus goes.
  claim every i in 0..@rows.size {
    @rows[i].latest + @rows[i + 1..].sum(row => row.cost.total()) == @bus
  }

pub spec fn Row.is_for(self, leg: Leg, pace: Pace) -> Bool {
  identical(@stop, leg.stop) and identical(@taken_on, leg.taken_on) and @cost == cost_of(leg, pace)
}

pub fn plan(legs: [Leg], pace: Pace, start: Size, bus: Int) -> Timetable {
  spec all = result.rows
  claim result.start == start and result.bus == bus and all.size == legs.size
  claim every i in 0..all.size { all[i].is_for(legs[i], pace) }

  costs = legs.map(leg => cost_of(leg, pace))
  finish = start + costs.sum(cost => cost.total())
  var rows = List<Row>(), now = start
  for i, cost in costs {
    invariant rows.size == i and now == start + costs[..i].sum(it => it.total())
    invariant i == 0 or (rows[0].set_off == start and rows[i - 1].leave() == now)
    invariant every j in 0..i {
      rows[j].latest + rows[j + 1..].sum(row => row.cost.total()) == bus - (finish - now)
    }

    leave = now + cost.total()
    latest = bus - (finish - leave)
    rows.push(Row { stop: legs[i].stop, taken_on: legs[i].taken_on, cost, set_off: now, latest })
    now = leave
  }

  Timetable { rows, start, finish, bus }
}

pub fn Timetable.row_for(self, id: StopId) -> Row? { @rows.first_where(row => row.stop.id == id) }

// The whole day's minutes, by what they're spent on.
pub fn Timetable.totals(self) -> Cost {
  claim result.total() == @rows.sum(row => row.cost.total())
  claim result.walk == @rows.sum(row => row.cost.walk)
  claim result.queues == @rows.sum(row => row.cost.queues)
  claim result.stay == @rows.sum(row => row.cost.stay)

  Cost {
    walk: @rows.sum(row => row.cost.walk),
    queues: @rows.sum(row => row.cost.queues),
    stay: @rows.sum(row => row.cost.stay),
    head_count: @rows.sum(row => row.cost.head_count),
  }
}

// This is negative if the class is late.
pub fn Timetable.spare_minutes(self) -> Int {
  claim @finish + result == @bus

  @bus - @finish
}

pub type Verdict = comfortable | tight | missed

pub fn Timetable.verdict(self) -> Verdict {
  claim (result == :missed) == (@finish > @bus)
  claim (result == :comfortable) == (@finish + 10 <= @bus)

  if @spare_minutes() < 0 { return :missed }
  if @spare_minutes() < comfortable_minutes { :tight } else { :comfortable }
}
