// The controls of an attempt that's under way.
import icons { Icon }
import ./button { Button }
import ./game
import ./hint { HintButton }
import ./keyboard
import ./levers { Lever }
import ./winding_key { WindingKey }

pub view Controls() {
  <HoldButton
    lever={:fire}
    id="fire"
    class="fire"
    aria-pressed={game.is_shining}
    aria-disabled={not game.can_fire}
  >
    if game.can_fire {
      "Hold to let out light"
    } else if game.attempt.is_ruby_full() {
      "The ruby is full"
    } else {
      "The lantern is empty"
    }
  </HoldButton>
  <WindingKey/>
  <div class="tools">
    <HoldButton lever={:hurry} aria-pressed={game.is_hurrying}>
      <Icon name={icons.fast_forward}/>"Hold to hurry"
    </HoldButton>
    <Button raises_shield on.press={game.start_over()}>
      <Icon name={icons.rotate_ccw}/>"Start over"
    </Button>
    <HintButton/>
  </div>
  <p class="tip">
    if not game.can_fire {
      "The last of the light is still on its way. Hold → to hurry it."
    } else if hint.is_on and not hint.is_on_tested_notch {
      "Turn the key to notch {hint.tested_notch}, and a gold band will show when to fire. The dots show where light would go if it left now."
    } else if hint.is_on {
      "Hold the button or Space while the white hand crosses the gold. The dots show where light would go if it left now."
    } else if game.room.has_key() {
      "Set the brass mirror with A and D before you fire. Each notch has its own marks, and turns gold once it has worked."
    } else {
      "Try a long ribbon. The rim turns gold at the times that worked, and stays marked when you start over."
    }
  </p>
}

// Only presses are heard here, since the page hears every release. The empty `on.pointermove` makes
// the element follow a pointer that's let go outside the window.
view HoldButton(lever: Lever, children: view(), ...button) {
  <button
    type="button"
    on.pointerdown={levers.press(event, lever)}
    on.pointermove={}
    on.contextmenu.prevent={}
    on.keydown.enter={keyboard.hold(event, lever)}
    ...
  >
    children()
  </button>
}
