// For a walk that she timed some other way, or where she forgot to press the button.
import widgets/dialog
import ../dry_run
import ../rules/stops { Stop }

type Minutes = Int where 0 <= it <= 999, "Give a whole number of minutes, up to 999."
type Seconds = Int where 0 <= it <= 59, "Give from 0 to 59 seconds."

pub view TimeEntry(stop: Stop, on.close) {
  var minutes = if stop.timing is some(timing) { Minutes.of(timing.seconds / 60) } else { none }
  var seconds = if stop.timing is some(timing) { Seconds.of(timing.seconds % 60) } else { none }
  var is_blank = false

  fn save() {
    total = (@minutes else 0) * 60 + (@seconds else 0)
    @is_blank = total == 0
    if @is_blank { return }
    dry_run.enter_time(stop.id, total)
    on.close()
  }

  <dialog.Dialog aria-label="Your own time" on.close={on.close()}>
    <form on.submit={save()}>
      <h2>"How long was your walk to {stop.name}?"</h2>
      <div class="columns" style.--column-width="6rem">
        <label>"Minutes" <input inputmode="numeric" placeholder="0" value={edit @minutes}/></label>
        <label>"Seconds" <input inputmode="numeric" placeholder="0" value={edit @seconds}/></label>
      </div>
      if @is_blank {
        <p class="danger" role="alert">"A walk takes at least a second."</p>
      }
      <footer>
        <button type="button" on.click={on.close()}>"Cancel"</button>
        <button class="primary">"Save time"</button>
      </footer>
    </form>
  </dialog.Dialog>
}
