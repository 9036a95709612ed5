// A bar for each stop, along the day. The drawings are measured in minutes.
import ../rules/timetable { Row, Timetable }
import ../words
import ./cost_sum { Part, parts_of }

pub view DayChart(day: Timetable) {
  end = max(day.finish, day.bus)
  parts = parts_of(day)

  <div class="day-chart" role="img" aria-label="The timetable, as a bar for each stop">
    for row in day.rows key row.stop.id {
      <span>{row.stop.name}</span>
      <svg viewBox="{day.start} 0 {end - day.start} 10" preserveAspectRatio="none">
        if day.verdict() == :missed {
          <rect class="bus-gone" x={day.bus} width={end - day.bus} height="10"/>
        }
        <Bar row={row} parts={parts}/>
        <line x1={day.bus} x2={day.bus} y2="10"/>
      </svg>
    }
    <p><span>"Drop-off {words.clock(day.start)}"</span><b>"Bus {words.clock(day.bus)}"</b></p>
  </div>
}

view Bar(row: Row, parts: [Part]) {
  for i, part in parts key part {
    before = parts[..i].sum(it => it.minutes_in(row.cost))
    <rect
      class="part-{part.name}"
      x={row.set_off + before}
      y="1.5"
      width={part.minutes_in(row.cost)}
      height="7"
    />
  }
}
