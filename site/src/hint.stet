// The hint shows the path that light would take if it were fired now, each mirror as that light
// would find it, and the room's tested firing and notch.
import icons { Icon }
import ./button { Button }
import ./dial { arc }
import ./game
import ./shapes { line, placement }
import ./thread { follow }
import ./watch_case { Numerals }

var choice: Bool? = none

// Unless the player has chosen, it's on only in the first room, where it explains the game.
pub live is_on = @choice else (game.number == 1)

pub live tested_notch = game.attempt.place.notch
pub live is_on_tested_notch = game.attempt.notch() == @tested_notch

pub fn toggle() { @choice = not @is_on }

pub view HintButton() {
  <Button aria-pressed={@is_on} on.press={toggle()}><Icon name={icons.search}/>"Hint"</Button>
}

// Gold numerals would be lost on the gold band, so they're drawn again over it, with a dark edge.
pub view Band() {
  live firing = game.attempt.place.firing

  if @is_on_tested_notch {
    <path class="window" d={arc(@firing.from, @firing.to, 392.0)}/>
    <Numerals is_outlined={true}/>
  }
}

pub view Forecast() {
  live room = game.room.on_notch(game.attempt.notch())
  live thread = follow(@room, game.attempt.now + 1)

  if game.can_fire {
    <g class="forecast" class.good={@thread.ending == :ruby}>
      <path class="course" d={line(@thread.traced(@thread.ends_at))}/>
      for i, leg in @thread.legs key i {
        index = leg.mirror else continue
        mirror = @room.mirrors[index]
        <rect
          class="phantom"
          x={-mirror.reach}
          y="-3"
          width={2.0 * mirror.reach}
          height="6"
          rx="3"
          transform={placement(mirror.pivot, degrees: mirror.angle_at(leg.time))}
        />
      }
    </g>
  }
}
