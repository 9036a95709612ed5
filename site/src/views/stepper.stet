import icons { Icon }
import ./steady

// A whole number to tap up and down, or to type. It never sends one that's outside its limits, and
// sends none if the field is emptied.
pub view Stepper(label: Str, number: Int?, least: Int, most: Int, step: Int = 1, on.set: Int?) {
  var is_refused = false

  fn enter(entered: Int?) {
    steady.hold()
    @is_refused = entered is some(typed) and not (least <= typed <= most)
    if not @is_refused { on.set(entered) }
  }

  <div class="stepper">
    <button
      type="button"
      aria-label="Less: {label}"
      disabled={number == least}
      on.click={enter(max((number else 0) - step, least))}
    >
      <Icon name={icons.minus}/>
    </button>
    <input
      aria-label={label}
      inputmode="numeric"
      placeholder="?"
      value={number}
      on.change={enter(value)}
    />
    <button
      type="button"
      aria-label="More: {label}"
      disabled={number == most}
      on.click={enter(min((number else 0) + step, most))}
    >
      <Icon name={icons.plus}/>
    </button>
    if @is_refused {
      <small class="danger" role="alert">"Use {least} to {most}."</small>
    }
  </div>
}
