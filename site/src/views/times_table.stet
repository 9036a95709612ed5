// The timetable itself. Each row reads from left to right as a sum.
import fields
import extra/data_table
import ../dry_run
import ../rules/stops { StopId }
import ../rules/timetable { Row, Timetable }
import ../wording/about_stop { booked_times, inclusion, timetable_mark }
import ../words
import ./stop_badge { StopBadge }

data Line {
  id: StopId,
  stop: Text,
  walk: Text,
  arrive: Text,
  wait: Text,
  queues: Text,
  stay: Text,
  head_count: Text,
  leave: Text,
  latest: Text,
}

Line is fields.Fields

const columns: List<data_table.Column> = [
  data_table.column("stop", "Stop", sortable: false),
  data_table.column("walk", "Walk there", sortable: false),
  data_table.column("arrive", "Arrive", sortable: false, cell_class: "time-of-day"),
  data_table.column("wait", "Waiting", sortable: false, cell_class: "waiting"),
  data_table.column("queues", "Queues", sortable: false),
  data_table.column("stay", "Time there", sortable: false),
  data_table.column("head_count", "Head count", sortable: false),
  data_table.column("leave", "Leave", sortable: false, cell_class: "time-of-day"),
  data_table.column("latest", "Latest to leave", sortable: false, cell_class: "time-of-day"),
]

fn line_for(row: Row) -> Line {
  Line {
    id: row.stop.id,
    stop: row.stop.name,
    walk: words.minutes(row.cost.walk),
    arrive: words.clock(row.arrive()),
    wait: words.minutes(row.cost.wait),
    queues: words.minutes(row.cost.queues),
    stay: words.minutes(row.cost.stay),
    head_count: words.minutes(row.cost.head_count),
    leave: words.clock(row.leave()),
    latest: if row.latest is some(latest) { words.clock(latest) } else { words.no_time_works },
  }
}

pub view TimesTable(day: Timetable) {
  live shown = columns.filter(column => column.field != "wait" or day.has_waiting())
  live lines =
    data_table.table(day.rows.map(line_for), line => "{line.id}", @shown, is_paged: false)

  <data_table.Table table={@lines} label="Timetable" class="times">
    view cell(line, field) {
      match field {
        "stop" => if day.row_for(line.id) is some(row) { <StopName row={row}/> }
        "latest" => if day.row_for(line.id) is some(row) {
          <b class="latest" class.too-late={row.is_too_late()}>{line.latest}</b>
        }
        else => "{@lines.cell_text(line, field)}"
      }
    }
  </data_table.Table>
}

view StopName(row: Row) {
  <div class="stop">
    <StopBadge kind={row.stop.kind}/>
    <div>
      <b>{row.stop.name}</b>
      if timetable_mark(dry_run.trip.route, row.stop) is some(text) {
        <small class="warning">{text}</small>
      }
      if inclusion(row) is some(text) { <small class="muted">{text}</small> }
      for text in booked_times(row.stop.booking, row.cost.wait) {
        <small class="booked">{text}</small>
      }
    </div>
  </div>
}
