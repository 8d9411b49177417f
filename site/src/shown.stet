// The moment that the watch shows. In play that's the present, and at a verdict it's wherever the
// replay has got to.
import ./game

// A replay begins at its end, so that the player first sees the ruby as they left it.
var replayed: F64? = none

pub live time = if game.is_over { @replayed else game.time } else { game.time }
pub live tick = @time.to_int_clamped()

// Where the key was at that moment.
pub live notch = game.attempt.notch_at(@tick)

pub fn go_to(time: F64) { @replayed = time }

task forget_replay {
  restart on game.is_over

  @replayed = none
}
