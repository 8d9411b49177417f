// The key's two buttons, and the row of notches between them. Other rooms draw nothing here.
import icons { Icon }
import ./attempt { Lock, Way }
import ./button { Button }
import ./dial
import ./game
import ./hint
import ./levers
import ./shown

live lock = game.attempt.lock()

table reason(lock: Lock) -> Str {
  :light_bound_for_brass => "The key is locked while light is on its way to the brass mirror, or passing it."
  :lantern_empty         => "The key is locked, since the lantern is empty."
  :ruby_full             => "The key is locked, since the ruby is full."
}

pub view WindingKey() {
  if not game.room.has_key() { return }
  <section class="key" aria-label="The winding key">
    <TurnButton way={:back} aria-label="Turn the key back"><Icon name={icons.undo}/>"A"</TurnButton>
    <ol aria-label="Notches">
      for notch, standing in dial.standings key notch {
        <li
          class="notch-{standing.name}"
          aria-label="Notch {notch}, {standing.name}"
          aria-current={notch == shown.notch}
        >
          "{notch}"
        </li>
      }
    </ol>
    <TurnButton way={:clockwise} aria-label="Turn the key clockwise">
      <Icon name={icons.redo}/>"D"
    </TurnButton>
    <p aria-live="polite">
      if @lock is some(lock) {
        {reason(lock)}
      } else if hint.is_on {
        "The key is on notch {shown.notch}. The jeweler tested notch {hint.tested_notch}."
      } else {
        "The key is on notch {shown.notch}, and free to turn."
      }
    </p>
  </section>
}

// A button that was really disabled would lose the focus each time that light was fired.
view TurnButton(way: Way, children: view(), ...button) {
  live is_locked = @lock is not none

  // A press is answered before light can lock the key under it, and before a lock can open.
  <Button
    class="turn"
    aria-disabled={@is_locked}
    is_eager={levers.is_firing or @is_locked}
    on.press={game.turn_key(way)}
    ...
  >
    children()
  </Button>
}
