fn stop_of(kind: Kind) -> Stop { Stop { id: 1, name: kind.label, kind, guess: 120, stay: 0 } }

test "a stop needs its timing and both of its answers" {
  var stop = stop_of(:toilets)
  stop.apply(:answer(:stalls, :count(3)))
  stop.apply(:answer(:sinks, :count(2)))
  expect not stop.is_complete() and stop.her_seconds() == 120

  stop.apply(:time(Timing { seconds: 95, from: none }))
  expect stop.is_complete() and stop.her_seconds() == 95

  stop.apply(:unanswer(:sinks))
  expect not stop.is_complete() and stop.questions_left() == 1
}

test "an answer that doesn't fit its question is turned down" {
  var stop = stop_of(:toilets)
  stop.apply(:answer(:stalls, each(Answer.yes, Answer.no)))
  expect stop == stop_of(:toilets)
}

test "a queue is assumed until she has counted" {
  var stop = stop_of(:toilets)
  expect stop.queues().map(queue => (queue.turn, queue.at_once)) == [(:stall, 4), (:sink, 2)]
  stop.apply(:answer(:stalls, :count(1)))
  expect stop.queues().map(queue => (queue.turn, queue.at_once)) == [(:stall, 1), (:sink, 2)]
}

test "a saved answer that doesn't fit counts as no answer, and not as no queue" {
  var stop = stop_of(:toilets)
  stop.answers[:stalls] = each(Answer.yes, Answer.no)
  expect stop.queues() == stop_of(:toilets).queues() and stop.questions_left() == 2
}

test "a road to cross adds a queue, and some advice" {
  var stop = stop_of(:drop_off)
  stop.apply(:answer(:curb, :no))
  labels = stop.queues().map(queue => queue.label)
  expect labels == ["Getting off the bus", "Crossing the road", "Getting in"]
  expect stop.advice(30) == ["Post an adult on each side of the road."]
}

test "mats are only for those who have no seat" {
  var stop = stop_of(:lunch)
  stop.apply(:answer(:seats, :count(24)))
  expect stop.advice(30) == ["Bring mats for 6 to sit on."]
  expect stop.advice(24).is_empty()
}
