import ../dry_run
import ../rules/stops { Kind }

// What her walk to a new stop is taken to be, until she times it.
const guessed_seconds = 4 * 60

pub view NewStop() {
  var name = ""
  var kind = Kind.sight

  fn add() {
    dry_run.add_stop(
      if @name.is_blank() { @kind.label } else { @name.trim() },
      @kind,
      guessed_seconds,
    )
    @name = ""

    // The button is about to be replaced, so it hands on the focus if it has it.
    if not Window.find("#add-stop:focus", "id").is_empty() { Window.focus("add-stop") }
  }

  <form class="panel" on.submit={add()}>
    <h2>"Add a stop"</h2>
    <label>
      "Kind of stop"
      <select value={edit @kind}>
        for choice in Kind.all if not choice.is_at_bus() {
          <option value={choice.name}>{choice.label}</option>
        }
      </select>
    </label>
    <p class="muted">
      "You'll be asked: {@kind.questions().map(question => Text(question.text)).join(" ")}"
    </p>
    <label>"Name" <input placeholder={@kind.label} value={edit @name}/></label>
    <footer>
      // Each stop is added by a new button, so that a double tap doesn't add two.
      <button id="add-stop" key={dry_run.trip.route.stops.size} class="primary">
        "Add to the route"
      </button>
    </footer>
  </form>
}
