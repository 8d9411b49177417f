// A button that answers each press once, whatever else is held. Use it in place of a plain one,
// which loses taps under another finger and ignores the shield.
import browser
import ./shield { distance }

// When a finger or the mouse is answered. A press takes the first of these routes that fits it, and
// no other. Space and Enter don't need one, since they're always answered by their click.
type Route =
  | blocked  // It began on a shield, so it's never answered.
  | early    // The button is eager, or becomes so while it's down, and answers straight away.
  | lift     // It had company and didn't slide, so it's answered as it lifts.
  | click    // Any other press is answered by the browser's click, if that comes.

// A finger that slides farther than this isn't tapping.
const tap_pixels = 20.0

// The latest pointer to land, so long as no other has been down with it.
var lone_pointer: Int? = none

task watch_for_company {
  document.on_pointerdown(
    event => @lone_pointer = if event.is_primary { event.pointer_id } else { none },
    capture: true,
  )
  document.on_pointerup(
    event => if @lone_pointer != event.pointer_id { @lone_pointer = none },
    capture: true,
  )
}

// A browser may send no click for such a pointer.
fn had_company(pointer: PointerEvent) -> Bool { @lone_pointer != pointer.id }

// A button that puts the watch in play `raises_shield`. One that can't wait for the pointer to lift
// `is_eager`.
pub view Button(
  on.press,
  raises_shield: Bool = false,
  is_eager: Bool = false,
  children: view(),
  ...button,
) {
  // Where each pointer landed, while it's down on the button and hasn't been answered.
  var waiting = Map<Int, PointerEvent>()

  // A click may follow a press on any route, and this says whether to answer it.
  var latest_route = Route.click

  fn answer(route: Route, event: PointerEvent) {
    @latest_route = route
    if raises_shield { shield.raise(event) }
    on.press()
  }

  fn land(event: PointerEvent) {
    @latest_route = if shield.blocks(event) { :blocked } else { :click }
    if event.button == 0 and @latest_route != :blocked { @waiting[event.id] = event }
  }

  task answer_early {
    run while is_eager and not @waiting.is_empty()

    for _, landing in replace(edit @waiting, Map()) { answer(:early, landing) }
  }

  fn answer_lift(event: PointerEvent) {
    landing = @waiting.swap_remove(event.id) else return
    if had_company(event) and distance(landing, event) <= tap_pixels { answer(:lift, event) }
  }

  fn answer_click(event: PointerEvent) {
    is_from_keyboard = event.click_count == 0
    if is_from_keyboard { on.press() } else if @latest_route == :click { answer(:click, event) }
  }

  // Stet's own rule for double presses lasts longer than a shield, so it's turned off.
  <button
    type="button"
    data-allow-double-press=""
    on.pointerdown={land(event)}
    on.pointerleave={_ = @waiting.swap_remove(event.id)}
    on.pointerup={answer_lift(event)}
    on.click={answer_click(event)}
    ...
  >
    children()
  </button>
}
