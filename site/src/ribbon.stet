// The shape of the light at an instant. The ribbon isn't a thing in itself: it's just the bits that
// were fired one after another, and that are still close together.
import ./geometry { Vector, direction }
import ./ledger { Bit }

const tearing_distance = 18.0
const wake_ticks = 26.0

// A traveling bit. `wake` is where it lately was, which shows the way that a fan is moving.
pub data Bead { fired_at: Int, position: Vector, wake: Vector }

pub fn strands(bits: [Bit], time: F64) -> List<List<Bead>> {
  now = time.floor().to_int_clamped()
  var found = List<List<Bead>>()
  for bit in bits {
    if bit.state_at(now) != :traveling { continue }
    bead = bead_at(bit, min(time, bit.thread.ends_at))
    is_joined = found.last()?.last() is some(ahead) and are_joined(ahead, bead)
    if is_joined { found[found.size - 1].push(bead) } else { found.push([bead]) }
  }

  found
}

fn bead_at(bit: Bit, time: F64) -> Bead {
  leg = bit.thread.leg_at(time)
  wake = leg.position_at(max(leg.time, time - wake_ticks))
  Bead { fired_at: bit.fired_at, position: leg.position_at(time), wake }
}

fn are_joined(ahead: Bead, behind: Bead) -> Bool {
  behind.fired_at == ahead.fired_at + 1
    and ahead.position.distance_to(behind.position) < tearing_distance
}

// The outline of a strand, which widens and narrows like twisted silk.
pub fn silk(strand: [Bead], time: F64) -> List<Vector> {
  var left = List<Vector>(), right = List<Vector>()
  for i, bead in strand {
    along = strand[min(i + 1, strand.size - 1)].position - strand[max(i - 1, 0)].position
    twist = direction(4.5 * F64(bead.fired_at) + 0.8 * time).y

    // The further that it's stretched, the thinner it gets.
    across = direction(along.degrees() + 90.0) * (twist * 130.0 / (18.0 + along.length()))
    left.push(bead.position + across)
    right.push(bead.position - across)
  }

  left + right.reversed()
}

const spark_ticks = 70.0

// `glow` falls from 1 to 0 as a spark drifts away from where its bit ended.
pub data Spark { key fired_at: Int, position: Vector, glow: F64, is_collected: Bool }

pub fn sparks(bits: [Bit], time: F64) -> List<Spark> {
  bits.filter_map(bit => if bit.fired_at % 3 == 0 { spark_at(bit, time) } else { none })
}

fn spark_at(bit: Bit, time: F64) -> Spark? {
  age = (time - bit.thread.ends_at) / spark_ticks
  if not (0.0 <= age < 1.0) { return none }

  // The golden angle scatters them evenly, and in the same way in a replay.
  drift = direction(137.5 * F64(bit.fired_at / 3)) * (30.0 * age.sqrt())
  Spark {
    fired_at: bit.fired_at,
    position: bit.thread.end() + drift,
    glow: 1.0 - age,
    is_collected: bit.thread.ending == :ruby,
  }
}
