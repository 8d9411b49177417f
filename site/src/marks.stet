// What became of the light, by the time at which it was fired. The clockwork repeats itself, so a
// mark also says what will happen to light that's fired when the hand next passes it, on the
// same notch.
import ./clockwork { Notch, ticks_per_round }
import ./ledger { Bit, State }

// A run of bits in the same state. `from` is a tick of the round, and `to` may be in the next
// round.
pub data Mark { from: Int, to: Int, state: State, notch: Notch = 0 }

pub fn marks(bits: [Bit], now: Int) -> List<Mark> {
  // No bit is marked on another notch, or with another's fate.
  claim every mark in result {
    any bit in bits {
      bit.notch == mark.notch
        and bit.state_at(now) == mark.state
        and bit.fired_at % 1200 == mark.from
    }
  }

  var found = List<Mark>()
  for i, bit in bits {
    state = bit.state_at(now)
    if state == :unfired { break }
    is_alike = found.last() is some(last) and last.state == state and last.notch == bit.notch
    if is_alike and bit.fired_at == bits[i - 1].fired_at + 1 {
      found[found.size - 1].to += 1
    } else {
      from = bit.fired_at % ticks_per_round
      found.push(Mark { from, to: from + 1, state, notch: bit.notch })
    }
  }

  found
}

pub type Standing = untried | tried | gold

pub fn standing(marks: [Mark], notch: Notch) -> Standing {
  own = marks.filter(mark => mark.notch == notch)
  if own.is_empty() { return :untried }
  if own.any(mark => mark.state == :collected) { :gold } else { :tried }
}
