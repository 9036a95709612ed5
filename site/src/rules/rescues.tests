import ./pace { Pace }
import ./sample

type Lateness = Int where 1 <= it <= 60

test "each rescue leaves just the time to spare that it promises" (
  pace: Pace,
  late: Lateness,
  is_walking: Bool,
) {
  now = Moment.from_ms(1_000_000_000)
  var trip = Trip { ..sample.unwalked(), pace }
  if is_walking { trip.set_off(3, now - 20m) }
  trip.bus = (trip.timetable(now).finish - late).clamp(0, 1439)

  for rescue in rescues(trip, now) {
    var mended = copy trip
    rescue.remedy.apply(edit mended)
    expect mended.timetable(now).spare_minutes() == rescue.spare
    expect mended.timetable(now).verdict() != :missed
  }
}
