// What each key does. A shortcut acts once, as it goes down. Space and → hold a lever, and so does
// Enter on a lever's own button. No press gets here while the tray or the help is open.
import browser
import widgets/shortcuts { Command }
import ./attempt { Way }
import ./game
import ./levers { Lever }

pub type Shortcut = turn(Way) | start_over | hint | tray | help

pub const commands: List<Command<Shortcut>> = [
  Command { id: Shortcut.turn(:clockwise), label: "Turn the key a notch clockwise", keys: "d" },
  Command { id: Shortcut.turn(:back), label: "Turn the key a notch back", keys: "a" },
  Command { id: Shortcut.start_over, label: "Start over", keys: "s" },
  Command { id: Shortcut.hint, label: "Show or hide the hint", keys: "h" },
  Command { id: Shortcut.tray, label: "Choose a room", keys: "r" },
  Command { id: Shortcut.help, label: "Read this again", keys: "?" },
]

var listener = shortcuts.Listener()

// The keys that went down for a lever and haven't come up, even if they no longer hold it.
var taken = Set<Text>()

pub fn shortcut_for(event: KeyEvent) -> Shortcut? {
  if event.repeat { none } else { @listener.press(event, commands) }
}

// A key that isn't a shortcut has gone down, or is repeating.
pub fn press(event: KeyEvent) {
  match event.key {
    // At a verdict the browser presses the focused button. A key that's still down from firing
    // mustn't do that.
    " " | "Enter" if game.is_over => if event.repeat { event.prevent_default() }

    // Space takes the focus to the red button, or letting go could press the one that had it.
    " " => {
      if document.get_element_by_id("fire") is some(button) { button.focus(prevent_scroll: true) }
      hold(event, :fire)
    }
    "ArrowRight" if not game.is_over => hold(event, :hurry)
    else => return
  }
}

// With Ctrl, Alt or Meta, a key is the browser's. Its repeats don't count, so one that's still down
// from the last attempt won't fire in the next.
pub fn hold(event: KeyEvent, lever: Lever) {
  if event.ctrl or event.alt or event.meta { return }
  event.prevent_default()
  @taken.add(event.code)
  if not event.repeat { levers.hold(:key(event.code), lever) }
}

// As Space comes up, the browser would otherwise click a button that the mouse is holding down.
pub fn release(event: KeyEvent) {
  if @taken.swap_remove(event.code) { event.prevent_default() }
  levers.release(:key(event.code))
}

// A key that's let go in another window is never reported.
task release_on_blur {
  loop {
    await Window.wait_for(["blur"])
    levers.release_all()
    @taken = Set()
  }
}
