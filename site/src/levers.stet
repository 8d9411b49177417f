// The controls that work for as long as they're held.
import ./shield

pub type Lever = fire | hurry

// Several keys and fingers can hold one lever, which stays down until the last of them lets go.
pub type Grip = key(code: Text) | pointer(id: Int)

var grips = Map<Grip, Lever>()

pub live is_firing = @grips.any((_, lever) => lever == :fire)
pub live wants_hurry = @grips.any((_, lever) => lever == :hurry)

fn grip_of(event: PointerEvent) -> Grip? {
  if event.button == 0 { Grip.pointer(event.id) } else { none }
}

pub fn press(event: PointerEvent, lever: Lever) {
  if grip_of(event) is some(grip) and not shield.blocks(event) { hold(grip, lever) }
}

pub fn hold(grip: Grip, lever: Lever) { @grips[grip] = lever }
pub fn release(grip: Grip) { _ = @grips.swap_remove(grip) }
pub fn release_all() { @grips = Map() }
