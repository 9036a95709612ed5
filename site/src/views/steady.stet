// Keeps a control under her finger while the page changes around it. One tap on a stay can add a
// line above it, or take away the offers below it and with them the room to scroll so far.
import browser
import ../dry_run
import ../screens

// The control that she last pointed at or typed in. A typed number is saved as she presses
// something else, and then it's that which mustn't move.
var aimed_at: HTMLElement? = none

// Blank room over the page, for when it would otherwise have to scroll up past its top.
var room_above = 0.0

// The scroll position that the page can always get to, however short it becomes.
var reach = 0.0

task follow_her {
  // A finger can press a control that it only landed near, and a screen reader has no pointer.
  window.on_pointerover(event => aim(event), capture: true)
  window.on_mousedown(event => aim(event), capture: true)
  window.on_click(event => aim(event), capture: true)
  window.on_keydown(event => aim(event), capture: true)
}

// The blank room below goes as she scrolls away from it.
task close_up_below {
  run while @reach > 0.0

  window.on_scroll(_ => if window.scroll_y < @reach { set_reach(window.scroll_y) })
}

task close_up_above {
  restart on screens.current, dry_run.trip.opened

  if @room_above > 0.0 { set_room_above(0.0) }
}

fn aim(event: Event) {
  control =
    event.target?.as<browser.Element>()?.closest("button, input, textarea")?.as<HTMLElement>()
  if @aimed_at is some(earlier) and earlier != control { earlier.remove_attribute("data-held") }

  if control is not none { @aimed_at = control }
}

// Call this just before a change that she makes with a control.
pub action hold() {
  skip if running

  keep_scroll_position()
  control = @aimed_at else return
  was = control.get_bounding_client_rect()
  await next_draw()
  if not control.is_connected { return }

  box = lift_and_line_up(control, was.left)
  scroll_down_by(box.top - was.top)
}

// If the page is about to get shorter, this stops the browser from scrolling it up.
fn keep_scroll_position() { set_reach(window.scroll_y) }

// Until she turns to something else, the control is over the pinned forecast, which may have grown.
// An offer may have changed columns too, and scrolling can't undo that, so it's nudged back to
// `left`. This returns where the change had put it.
fn lift_and_line_up(control: HTMLElement, left: F64) -> browser.DOMRect {
  control.set_attribute("data-held", "")
  control.style.set_property("--nudge", "0px")
  box = control.get_bounding_client_rect()
  control.style.set_property("--nudge", "{left - box.left}px")
  box
}

// This makes blank room at either end of the page, if it couldn't otherwise go so far.
fn scroll_down_by(distance: F64) {
  top = window.scroll_y - @room_above + distance
  set_room_above(max(-top, 0.0))
  set_reach(max(top, 0.0))
  window.scroll_to(top: @reach, behavior: :instant)
}

fn set_room_above(height: F64) {
  @room_above = height
  document.document_element.style.set_property("--room-above", "{height}px")
}

fn set_reach(scroll_position: F64) {
  @reach = scroll_position

  // A browser rounds the page's height, which mustn't leave it just short.
  margin = if @reach > 0.0 { 2.0 } else { 0.0 }
  document.document_element.style.set_property("--reach", "{@reach + margin}px")
}
