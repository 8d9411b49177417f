// Makes a double tap count once, where its first half puts the watch in play. Whatever is under the
// finger after that isn't what it was aimed at, so that tap raises a shield for a moment. No other
// tap does, and so a double tap on D turns the key twice.

// A shield lasts this long, and reaches this far from its tap.
const shield_ms = 400.0
const shield_pixels = 40.0

// The latest taps that raised one.
var taps: List<PointerEvent> = []

// In pixels on the screen.
pub fn distance(a: PointerEvent, b: PointerEvent) -> F64 {
  (a.client_x - b.client_x).hypot(a.client_y - b.client_y)
}

fn is_soon_after(tap: PointerEvent, event: PointerEvent) -> Bool {
  event.time_stamp - tap.time_stamp <= shield_ms
}

pub fn raise(tap: PointerEvent) {
  @taps.retain(earlier => is_soon_after(earlier, tap))
  @taps.push(tap)
}

// A press that begins on a shield does nothing, however long it's held.
pub fn blocks(press: PointerEvent) -> Bool {
  @taps.any(tap => is_soon_after(tap, press) and distance(tap, press) <= shield_pixels)
}
