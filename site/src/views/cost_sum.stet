import ../rules/timetable { Cost, Timetable }

// The minutes of a stop or of the whole day, written out as a sum.
pub view CostSum(cost: Cost, day: Timetable) {
  <dl class="cost-sum">
    for part in parts_of(day) {
      <div class="part-{part.name}"><dt>{part.label}</dt><dd>"{part.minutes_in(cost)}"</dd></div>
    }
    <div class="total"><dt>"Minutes"</dt><dd>"{cost.total()}"</dd></div>
  </dl>
}

pub table Part | label: Str {
  walk         | "Walking"
  wait         | "Waiting"
  queues       | "Queues"
  stay         | "Time there"
  head_count   | "Head count"
}

pub fn parts_of(day: Timetable) -> List<Part> {
  Part.all.filter(part => part != :wait or day.has_waiting())
}

pub fn Part.minutes_in(self, cost: Cost) -> Size {
  match self {
    :walk => cost.walk
    :wait => cost.wait
    :queues => cost.queues
    :stay => cost.stay
    :head_count => cost.head_count
  }
}
