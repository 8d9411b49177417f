// One try at a room, from a full lantern until the last bit has come to rest.
import ./contact { touches }
import ./ledger { Bit, Tally }
import ./tested_room { TestedRoom, spool }
import ./thread { follow, horizon }

pub type Attempt {
  pub readonly place: TestedRoom,
  pub readonly now: Int = 0,
  pub readonly bits: List<Bit> = [],
}
  // The lantern never gives more light than it holds, or two bits in one tick.
  claim @bits.size <= spool
  claim every i in 1..@bits.size { @bits[i - 1].fired_at < @bits[i].fired_at }
  claim every bit in @bits { 0 < bit.fired_at <= @now }
  claim @now >= 0
  // Each bit takes the path that belongs to this room and to its own firing time.
  claim every bit in @bits { identical(bit.thread, follow(@place.room, bit.fired_at)) }
  // The ruby is only ever filled by light that touches it.
  claim every bit in @bits {
    if bit.fired_at <= horizon and bit.thread.ending == :ruby {
      touches(bit.thread.end(), @place.room.ruby)
    }
  }

pub fn Attempt.new(place: TestedRoom) -> Attempt { Attempt { place } }

pub fn Attempt.light_left(self) -> Int { spool - @bits.size }

pub fn Attempt.tally(self) -> Tally {
  // No light appears from nowhere, and none goes missing.
  claim @light_left() + result.traveling + result.lost + result.collected == 400
  claim result.lost == @bits.count(bit => bit.state_at(@now) == :lost)
  claim result.collected == @bits.count(bit => bit.state_at(@now) == :collected)

  ledger.count(@bits, @now)
}

pub fn Attempt.is_ruby_full(self) -> Bool {
  claim result == (@bits.count(bit => bit.state_at(@now) == :collected) >= @place.room.capacity)

  @tally().collected >= @place.room.capacity
}

// The lantern shuts by itself when the ruby is full.
pub fn Attempt.can_fire(self) -> Bool {
  claim result == (@bits.size < 400 and not @is_ruby_full())

  @light_left() > 0 and not @is_ruby_full()
}

pub fn Attempt.is_over(self) -> Bool {
  // The verdict comes just when every bit is lost or collected, and no more can be fired.
  spec has_landed = every bit in @bits { bit.state_at(@now) is :lost | :collected }
  claim result == (has_landed and (@bits.size == 400 or @is_ruby_full()))

  not @can_fire() and @tally().traveling == 0
}

// The tick up to which the counts are known. No more is fired once the ruby is full, so then that's
// for ever, even if some light is still on its way.
pub fn Attempt.known_until(self) -> Int {
  if @is_ruby_full() { Int.max_value() } else { @now }
}

// The waste that a full ruby is graded by.
pub fn Attempt.score(self) -> Int? {
  claim (result is none) == (@tally().collected < @place.room.capacity)
  claim if @is_over() and result is some(waste) { waste == @tally().waste() }

  if @is_ruby_full() { ledger.count(@bits, @known_until()).waste() } else { none }
}

// Moves on by one tick, in which an open lantern lets out one bit.
pub fn Attempt.tick(edit self, is_open: Bool) {
  claim @now == old @now + 1
  claim @bits.size == old @bits.size + (if is_open and old @can_fire() { 1 } else { 0 })
  claim every i, bit in old @bits { identical(@bits[i], bit) }
  claim if @bits.size > old @bits.size { @bits[@bits.size - 1].fired_at == @now }
  claim identical(@place, old @place)

  // So a score can be saved as soon as there is one.
  claim if old @score() is some(waste) { @score() == waste }

  fires = is_open and @can_fire()
  @now += 1
  if fires {
    @bits.push(Bit { fired_at: @now, thread: follow(@place.room, @now) })
  }
}
