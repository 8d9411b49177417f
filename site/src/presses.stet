// Decides which presses of a finger or the mouse count. Every button goes through here.

// The second half of a double tap begins no later, and no farther from the first, than this.
const double_ms = 400.0
const double_pixels = 40.0

// The latest taps that put the watch in play. Whatever is under the finger after one of those isn't
// what it was aimed at.
var shielded: List<PointerEvent> = []

fn distance(a: PointerEvent, b: PointerEvent) -> F64 {
  (a.client_x - b.client_x).hypot(a.client_y - b.client_y)
}

fn is_soon_after(tap: PointerEvent, event: PointerEvent) -> Bool {
  event.time_stamp - tap.time_stamp <= double_ms
}

fn shield(tap: PointerEvent) {
  @shielded.retain(earlier => is_soon_after(earlier, tap))
  @shielded.push(tap)
}

// Whether this press is to do nothing, however long it's held.
pub fn is_double(press: PointerEvent) -> Bool {
  @shielded.any(tap => is_soon_after(tap, press) and distance(tap, press) <= double_pixels)
}

// If it `shields`, a second press just after a tap on it does nothing, wherever that lands.
pub view Button(on.press, shields: Bool = false, children: view(), ...button) {
  var is_click_spent = false

  fn click(event: PointerEvent) {
    // A click that comes from the keyboard has a count of 0.
    if event.click_count == 0 { return on.press() }
    if @is_click_spent { return }
    if shields { shield(event) }
    on.press()
  }

  // Stet's own rule for double presses lasts longer than ours, so it's turned off.
  <button
    type="button"
    data-allow-double-press=""
    on.pointerdown={@is_click_spent = is_double(event)}
    on.click={click(event)}
    ...
  >
    children()
  </button>
}
