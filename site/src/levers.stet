// The controls that work for as long as they're held.
import ./presses

pub type Lever = fire | hurry

// Several keys and fingers can hold one lever, which stays down until the last of them lets go.
pub type Grip = key(code: Text) | pointer(id: Int)

var grips = Map<Grip, Lever>()

// The keys that went down for a lever and haven't come up, even if they no longer hold it.
var taken_keys = Set<Text>()

pub live is_firing = @grips.any((_, lever) => lever == :fire)
pub live wants_hurry = @grips.any((_, lever) => lever == :hurry)

fn grip_of(event: PointerEvent) -> Grip? {
  if event.button == 0 { Grip.pointer(event.id) } else { none }
}

pub fn press(event: PointerEvent, lever: Lever) {
  if grip_of(event) is some(grip) and not presses.is_double(event) { @grips[grip] = lever }
}

// A key's repeats don't count, so one that's still down from the last attempt won't fire in the
// next.
pub fn press_key(event: KeyEvent, lever: Lever) {
  if event.ctrl or event.alt or event.meta { return }
  event.prevent_default()
  @taken_keys.add(event.code)
  if not event.repeat { @grips[:key(event.code)] = lever }
}

// As Space comes up, the browser would otherwise click a button that the mouse is holding down.
pub fn release_key(event: KeyEvent) {
  if @taken_keys.swap_remove(event.code) { event.prevent_default() }
  release(:key(event.code))
}

pub fn release(grip: Grip) { _ = @grips.swap_remove(grip) }
pub fn release_all() { @grips = Map() }

// A key that's let go in another window is never reported.
task release_on_blur {
  loop {
    await Window.wait_for(["blur"])
    release_all()
    @taken_keys = Set()
  }
}

// Only presses are heard here, since the page hears every release. The empty `on.pointermove` makes
// the element follow a pointer that's let go outside the window.
pub view HoldButton(lever: Lever, children: view(), ...button) {
  <button
    type="button"
    on.pointerdown={press(event, lever)}
    on.pointermove={}
    on.contextmenu.prevent={}
    on.keydown.enter={press_key(event, lever)}
    ...
  >
    children()
  </button>
}
