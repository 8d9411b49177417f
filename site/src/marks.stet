// What became of the light, by the time at which it was fired. The clockwork repeats itself, so a
// mark also says what will happen to light that's fired when the hand next passes it, on the
// same notch.
import ./clockwork { Notch, ticks_per_round }
import ./ledger { Bit, State }

// A run of bits in the same state. `from` is a tick of the round, and `to` may be in the next
// round.
pub data Mark { from: Int, to: Int, state: State, notch: Notch = 0 }

// The mark is for the bits from `first` on, each fired a tick after the last. They all have its
// state, and were all fired on its notch. The round's 1200 ticks are repeated on purpose, so that
// changing `ticks_per_round` breaks this.
spec fn is_run(mark: Mark, bits: [Bit], first: Int, now: Int) -> Bool {
  end = first + mark.to - mark.from
  0 <= first < end <= bits.size
    and bits[first].fired_at % 1200 == mark.from
    and every i in first..end {
      bits[i].fired_at == bits[first].fired_at + i - first
        and bits[i].notch == mark.notch
        and bits[i].state_at(now) == mark.state
    }
}

spec fn length(marks: [Mark]) -> Int { marks.sum(mark => mark.to - mark.from) }

pub fn marks(bits: [Bit], now: Int) -> List<Mark> {
  // Each mark takes up where the one before it left off, until every bit that's been fired has one.
  claim every i, mark in result { is_run(mark, bits, length(result[..i]), now) }
  claim length(result) == bits.size or bits[length(result)].fired_at > now

  var found = List<Mark>()
  for i, bit in bits {
    invariant length(found) == i

    state = bit.state_at(now)
    if state == :unfired { break }
    is_alike = found.last() is some(last) and last.state == state and last.notch == bit.notch
    if is_alike and bit.fired_at == bits[i - 1].fired_at + 1 {
      found[found.size - 1].to += 1
    } else {
      from = bit.fired_at % ticks_per_round
      found.push(Mark { from, to: from + 1, state, notch: bit.notch })
    }
  }

  found
}

pub type Standing = untried | tried | gold

pub fn standing(marks: [Mark], notch: Notch) -> Standing {
  // Only a notch's own marks count for it.
  claim (result == :untried) == (every mark in marks { mark.notch != notch })
  claim (result == :gold)
    == (any mark in marks { mark.notch == notch and mark.state == :collected })

  own = marks.filter(mark => mark.notch == notch)
  if own.is_empty() { return :untried }
  if own.any(mark => mark.state == :collected) { :gold } else { :tried }
}
