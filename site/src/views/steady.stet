// Keeps a control under her finger while the page changes around it. One tap on a stay can add a
// line above it, or take away the offers below it and with them the room to scroll so far.
import browser
import ../dry_run
import ../screens

// The control that she last pointed at or typed in. A typed number is saved as she presses
// something else, and then it's that which mustn't move.
var aimed_at: HTMLElement? = none

// Blank room over the page, for when it would otherwise have to scroll up past its top.
var room_above = 0.0

// How far down the page can be scrolled, however short it gets.
var reach = 0.0

task follow_her {
  // A finger can press a control that it only landed near, and a screen reader has no pointer.
  window.on_pointerover(event => aim(event), capture: true)
  window.on_mousedown(event => aim(event), capture: true)
  window.on_click(event => aim(event), capture: true)
  window.on_keydown(event => aim(event), capture: true)
}

// The blank room below goes as she scrolls away from it.
task close_up_below {
  run while @reach > 0.0

  window.on_scroll(_ => if window.scroll_y < @reach { make_room(@room_above, window.scroll_y) })
}

task close_up_above {
  restart on screens.current, dry_run.trip.opened

  if @room_above > 0.0 { make_room(0.0, @reach) }
}

fn aim(event: Event) {
  control =
    event.target?.as<browser.Element>()?.closest("button, input, textarea")?.as<HTMLElement>()
  if @aimed_at is some(earlier) and earlier != control { earlier.remove_attribute("data-held") }

  if control is not none { @aimed_at = control }
}

// Call this just before a change that she makes with a control.
pub action hold() {
  skip if running

  make_room(@room_above, window.scroll_y)
  control = @aimed_at else return
  was = control.get_bounding_client_rect()
  await next_draw()
  if not control.is_connected { return }

  // Until she turns to something else, it's over the pinned forecast, which may have grown. An
  // offer may have changed columns too, and scrolling can't undo that.
  control.set_attribute("data-held", "")
  control.style.set_property("--nudge", "0px")
  box = control.get_bounding_client_rect()
  control.style.set_property("--nudge", "{was.left - box.left}px")

  top = window.scroll_y - @room_above + box.top - was.top
  make_room(max(-top, 0.0), max(top, 0.0))
  window.scroll_to(top: @reach, behavior: :instant)
}

fn make_room(above: F64, below: F64) {
  @room_above = above
  @reach = below

  // A browser rounds the page's height, which mustn't leave it just short.
  margin = if below > 0.0 { 2.0 } else { 0.0 }
  document.document_element.style.set_property("--room-above", "{above}px")
  document.document_element.style.set_property("--reach", "{below + margin}px")
}
