// Why a rescue keeps its promise: the day is a sum over the stops, and it changes one term at most.
part of rescues

proof fn saves_what_it_says(trip: Trip, mended: Trip, now: Moment, rescue: Rescue) {
  require trip.timetable(now) returns _ and mended.timetable(now) returns _
  require is_fair(rescue, trip, now) and rescue.remedy.turns(trip, mended)
  claim mended.bus - mended.timetable(now).finish == rescue.spare
}
