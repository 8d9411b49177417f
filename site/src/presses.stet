// Decides which presses of a finger or the mouse count. Every button goes through here.
import browser

// The second half of a double tap begins no later, and no farther from the first, than this.
const double_ms = 400.0
const double_pixels = 40.0

// A finger that slides farther than this isn't tapping.
const tap_pixels = 20.0

// The latest taps that put the watch in play. Whatever is under the finger after one of those isn't
// what it was aimed at.
var shielded: List<PointerEvent> = []

fn distance(a: PointerEvent, b: PointerEvent) -> F64 {
  (a.client_x - b.client_x).hypot(a.client_y - b.client_y)
}

fn is_soon_after(tap: PointerEvent, event: PointerEvent) -> Bool {
  event.time_stamp - tap.time_stamp <= double_ms
}

fn shield(tap: PointerEvent) {
  @shielded.retain(earlier => is_soon_after(earlier, tap))
  @shielded.push(tap)
}

// Whether this press is to do nothing, however long it's held.
pub fn is_double(press: PointerEvent) -> Bool {
  @shielded.any(tap => is_soon_after(tap, press) and distance(tap, press) <= double_pixels)
}

// A browser may send no click for a pointer that had company. This is the latest one to land, if it
// has had none.
var lone_pointer: Int? = none

task watch_for_company {
  document.on_pointerdown(
    event => @lone_pointer = if event.is_primary { event.pointer_id } else { none },
    capture: true,
  )
  document.on_pointerup(
    event => if @lone_pointer != event.pointer_id { @lone_pointer = none },
    capture: true,
  )
}

// Answers each tap, click or key once, whatever else is held. If it `shields`, a second press just
// after a tap on it does nothing, wherever that lands. While it `is_eager`, it answers a pointer
// without waiting for it to lift.
pub view Button(
  on.press,
  shields: Bool = false,
  is_eager: Bool = false,
  children: view(),
  ...button,
) {
  var unanswered = Map<Int, PointerEvent>()
  var is_click_spent = false

  fn answer(event: PointerEvent) {
    if shields { shield(event) }
    on.press()
  }

  fn land(event: PointerEvent) {
    @is_click_spent = is_double(event)
    if event.button == 0 and not @is_click_spent { @unanswered[event.id] = event }
  }

  fn lift(event: PointerEvent) {
    landing = @unanswered.swap_remove(event.id) else return
    if @lone_pointer == event.id or distance(landing, event) > tap_pixels { return }
    @is_click_spent = true
    answer(event)
  }

  // A click that comes from the keyboard has a count of 0.
  fn click(event: PointerEvent) {
    if event.click_count == 0 { on.press() } else if not @is_click_spent { answer(event) }
  }

  task answer_early {
    run while is_eager and not @unanswered.is_empty()

    @is_click_spent = true
    for _, landing in replace(edit @unanswered, Map()) { answer(landing) }
  }

  // Stet's own rule for double presses lasts longer than ours, so it's turned off.
  <button
    type="button"
    data-allow-double-press=""
    on.pointerdown={land(event)}
    on.pointerup={lift(event)}
    on.pointerleave={_ = @unanswered.swap_remove(event.id)}
    on.click={click(event)}
    ...
  >
    children()
  </button>
}
