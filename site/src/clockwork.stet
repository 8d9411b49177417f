// Time, and the mirrors that it turns. A mirror has no state: its angle is a function of the time,
// so it can be asked for at any instant, past or future.
import ./geometry { Circle, Vector, direction }

// Every time in the game is measured in ticks.
pub const ticks_per_second = 100

// The hand goes round the rim in twelve seconds, and then every mirror lies as it did before.
pub const ticks_per_round = 12 * ticks_per_second

// Angles are in degrees, clockwise. Both faces are silvered, so half a turn brings a mirror back.
pub type Motion =
  | wheel(half_turns: Int)  // It turns steadily, this far in each round.
  | pendulum(degrees: F64, swings: Int)  // It swings this far each way, this often in a round.
  | ratchet(steps: Int)  // It rests and jumps through half a turn, backward if `steps` is negative.

// A ratchet spends this much of each step in its jump.
const jump_share = 0.2

pub fn Motion.turn_at(self, time: F64) -> F64 {
  rounds = time / F64(ticks_per_round)
  match self {
    :wheel(half_turns) => 180.0 * F64(half_turns) * rounds
    :pendulum(degrees, swings) => degrees * direction(360.0 * F64(swings) * rounds).y
    :ratchet(steps) => 180.0 / F64(steps) * ratcheted(F64(steps).abs() * rounds)
  }
}

// The most that it turns in a tick, and the most by which that changes in a tick, in radians.
pub fn Motion.limits(self) -> (F64, F64) {
  half_turn_a_round = (180.0 / F64(ticks_per_round)).to_radians()
  match self {
    :wheel(half_turns) => (F64(half_turns).abs() * half_turn_a_round, 0.0)
    :pendulum(degrees, swings) => {
      frequency = 2.0 * F64(swings).abs() * half_turn_a_round
      speed = degrees.abs().to_radians() * frequency
      (speed, speed * frequency)
    }
    :ratchet(steps) => {
      // The easing in `ratcheted` has a slope of at most 1.5, which changes at a rate of at most 6.
      mean_speed = half_turn_a_round / jump_share
      jump_ticks = jump_share * F64(ticks_per_round) / F64(steps).abs()
      (1.5 * mean_speed, 6.0 * mean_speed / jump_ticks)
    }
  }
}

// Stays at a whole number for most of each step, and then eases up to the next.
fn ratcheted(steps: F64) -> F64 {
  jump = max(0.0, (steps - steps.floor() - (1.0 - jump_share)) / jump_share)
  steps.floor() + jump * jump * (3.0 - 2.0 * jump)
}

// The glass extends `reach` to each side of the pivot. `angle` is how it lies at time 0. A brass
// mirror is one that the player sets with the winding key.
pub data Mirror { pivot: Vector, reach: F64, angle: F64, motion: Motion, is_brass: Bool = false }
  where pivot.is_within(1000.0) and 1.0 <= reach <= 1000.0

pub fn Mirror.angle_at(self, time: F64) -> F64 { @angle + @motion.turn_at(time) }

// The key's notches add up to half a turn, so the one after the last is the first again.
pub const notch_count = 12
pub type Notch = Int where 0 <= it < notch_count

pub fn Mirror.on_notch(self, notch: Notch) -> Mirror {
  if @is_brass {
    Mirror { ..self, angle: @angle + 180.0 / F64(notch_count) * F64(notch) }
  } else {
    self
  }
}

// The circle that the glass turns in, which is all that it can touch. Its radius is `reach`.
pub fn Mirror.ring(self) -> Circle {
  // The claims about light measure a mirror by this.
  claim identical(result.center, @pivot) and identical(result.radius, @reach)

  Circle { center: @pivot, radius: @reach }
}
