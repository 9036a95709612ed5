// For a walk that she timed some other way, or where she forgot to press the button.
import widgets/dialog
import ../dry_run
import ../rules/pace { WalkSeconds, longest_walk }
import ../rules/stops { Stop }

type Minutes = Int where 0 <= it <= longest_walk / 60, "Give a whole number of minutes, up to 1440."
type Seconds = Int where 0 <= it <= 59, "Give from 0 to 59 seconds."

pub view TimeEntry(stop: Stop, on.close) {
  var minutes: Minutes? = stop.timing.map(timing => timing.seconds / 60)
  var seconds: Seconds? = stop.timing.map(timing => timing.seconds % 60)
  var refusal: Text? = none

  fn save() {
    match WalkSeconds.of((@minutes else 0) * 60 + (@seconds else 0)) {
      none => @refusal = "A walk can't take over 24 hours."
      some(0) => @refusal = "A walk takes at least a second."
      some(total) => {
        dry_run.enter_time(stop.id, total)
        on.close()
      }
    }
  }

  <dialog.Dialog aria-label="Your own time" on.close={on.close()}>
    <form on.submit={save()}>
      <h2>"How long was your walk to {stop.name}?"</h2>
      <div class="columns" style.--column-width="6rem">
        <label>"Minutes" <input inputmode="numeric" placeholder="0" value={edit @minutes}/></label>
        <label>"Seconds" <input inputmode="numeric" placeholder="0" value={edit @seconds}/></label>
      </div>
      if @refusal is some(why) {
        <p class="danger" role="alert">{why}</p>
      }
      <footer>
        <button type="button" on.click={on.close()}>"Cancel"</button>
        <button class="primary">"Save time"</button>
      </footer>
    </form>
  </dialog.Dialog>
}
