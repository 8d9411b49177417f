// What became of the light, by the time at which it was fired. The clockwork repeats itself, so a
// mark also says what will happen to light that's fired when the hand next passes it.
import ./clockwork { ticks_per_round }
import ./ledger { Bit, State }

// A run of bits in the same state. `from` is a tick of the round, and `to` may be in the next
// round.
pub data Mark { from: Int, to: Int, state: State }

pub fn marks(bits: [Bit], now: Int) -> List<Mark> {
  var found = List<Mark>()
  for i, bit in bits {
    state = bit.state_at(now)
    if state == :unfired { break }
    if found.last()?.state == state and bit.fired_at == bits[i - 1].fired_at + 1 {
      found[found.size - 1].to += 1
    } else {
      from = bit.fired_at % ticks_per_round
      found.push(Mark { from, to: from + 1, state })
    }
  }

  found
}
