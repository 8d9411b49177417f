// A finished attempt, cut for replaying. It holds the very threads that were counted, so a replay
// can't disagree with the score.
import ./attempt { Attempt }
import ./ledger { Bit }
import ./thread { Thread }

const lead_in = 40
const lingering = 200
const thread_spacing = 3

pub data Reel { collected: List<Bit>, lost: List<Bit>, from: Int, to: Int }

pub fn Reel.new(attempt: Attempt) -> Reel {
  // All the light that filled the ruby is highlighted, and no other light is.
  claim result.collected.size == attempt.tally().collected
    and result.lost.size == attempt.tally().lost
  claim every bit in result.collected { bit.thread.ending == :ruby }
  claim every bit in result.lost { bit.thread.ending != :ruby }
  claim every bit in attempt.bits {
    if bit.state_at(attempt.now) == :collected {
      any kept in result.collected { identical(kept, bit) }
    }
  }

  Reel {
    collected: attempt.bits.filter(bit => bit.state_at(attempt.now) == :collected),
    lost: attempt.bits.filter(bit => bit.state_at(attempt.now) == :lost),
    from: (attempt.bits.first()?.fired_at else 0) - lead_in,
    to: attempt.now + lingering,
  }
}

// The first moment from `time` on that's worth watching. That skips the wait between one ribbon and
// the next, and goes round again at the end.
pub fn Reel.next_scene(self, time: F64) -> F64 {
  var next = F64.infinity()
  for bits in [@collected[..], @lost[..]] {
    if bits.first_where(bit => time < F64(bit.settles_at() + lingering)) is some(bit) {
      next = min(next, max(time, F64(bit.fired_at - lead_in)))
    }
  }

  if next.is_finite() { next } else { F64(@from) }
}

// The bit was fired at most two ticks after the one that's drawn, and met the same mirrors in turn.
// The two is spelled out on purpose, so that a wider `thread_spacing` breaks the claim.
spec fn stands_for(drawn: Bit, bit: Bit) -> Bool {
  0 <= bit.fired_at - drawn.fired_at <= 2
    and bit.thread.legs.size == drawn.thread.legs.size
    and every i, leg in bit.thread.legs { leg.mirror == drawn.thread.legs[i].mirror }
}

// Threads that are fired a tick apart would blur into one sheet, so only some are drawn.
pub fn thinned(bits: [Bit]) -> List<Bit> {
  // No way to the ruby is left out, and none is made up.
  claim every bit in bits {
    any drawn in result { stands_for(drawn, bit) }
  }

  claim every drawn in result {
    any bit in bits { identical(drawn, bit) }
  }

  var kept = List<Bit>()
  for bit in bits {
    if not (kept.last() is some(drawn) and runs_beside(drawn, bit)) { kept.push(bit) }
  }

  kept
}

fn runs_beside(ahead: Bit, bit: Bit) -> Bool {
  ahead.fired_at < bit.fired_at < ahead.fired_at + thread_spacing
    and route(ahead.thread) == route(bit.thread)
}

fn route(thread: Thread) -> List<Int?> { thread.legs.map(leg => leg.mirror) }
