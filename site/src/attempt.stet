// One try at a room, from a full lantern until the last bit has come to rest. The claims here
// repeat the lantern's 400 bits and the key's 12 notches on purpose, so that changing `spool` or
// `notch_count` breaks them.
import ./bounds { horizon }
import ./clockwork { Mirror, Notch, notch_count }
import ./contact { touches }
import ./ledger { Bit, Tally }
import ./room { Room }
import ./tested_room { TestedRoom, spool }
import ./thread { follow, visits_are_right }

// From the tick `at` on, the key was on this notch.
data Turn { at: Int, notch: Notch }

pub type Way = clockwise | back

// Why the key won't turn.
pub type Lock = ruby_full | lantern_empty | light_bound_for_brass

// Light isn't done with the brass mirror until it has left that mirror's ring for good. Even if it
// has bounced already, or is going to miss the glass, a turn could put the glass in its way.
fn is_bound_for_brass(bit: Bit, room: Room, tick: Int) -> Bool {
  bit.state_at(tick) == :traveling
    and room.mirrors.any(it => it.is_brass and bit.thread.visits(it.ring(), F64(tick)))
}

proof fn done_for_good(bit: Bit, room: Room, now: Int, later: Int) {
  require bit.fired_at <= now <= later

  claim if is_bound_for_brass(bit, room, later) { is_bound_for_brass(bit, room, now) }

  prove F64(now) <= F64(later)
}

pub type Attempt {
  pub readonly place: TestedRoom,
  pub readonly now: Int = 0,
  pub readonly bits: List<Bit> = [],
  first_notch: Notch,
  turns: List<Turn> = [],
}
  // The lantern never gives more light than it holds, or two bits in one tick.
  claim @bits.size <= spool
  claim every i in 1..@bits.size { @bits[i - 1].fired_at < @bits[i].fired_at }
  claim every bit in @bits { 0 < bit.fired_at <= @now }
  claim @now >= 0
  // Each bit takes the path that belongs to this room and to its own notch and firing time.
  claim every bit in @bits {
    identical(bit.thread, follow(@place.room.on_notch(bit.notch), bit.fired_at))
  }
  claim every bit in @bits {
    if bit.fired_at <= horizon { bit.thread.fits_its_lifetime(bit.fired_at) }
  }
  // The key is on a bit's notch until that bit is done with the brass, in play and in the replay.
  claim every bit in @bits {
    every tick: Int {
      if is_bound_for_brass(bit, @place.room, tick) { @notch_at(tick) == bit.notch }
    }
  }
  // No turn is kept for later.
  claim every turn in @turns { turn.at <= @now }
  // The ruby is only ever filled by light that touches it.
  claim every bit in @bits {
    if bit.fired_at <= horizon and bit.thread.ending == :ruby {
      touches(bit.thread.end(), @place.room.ruby)
    }
  }

pub fn Attempt.new(place: TestedRoom, notch: Notch = 0) -> Attempt {
  claim result.notch() == notch

  Attempt { place, first_notch: notch }
}

// Where the key was at a tick, after any turns in that tick.
pub fn Attempt.notch_at(self, tick: Int) -> Notch {
  @turns.last_where(turn => turn.at <= tick)?.notch else @first_notch
}

pub fn Attempt.notch(self) -> Notch { @notch_at(@now) }

pub fn Attempt.light_left(self) -> Int { spool - @bits.size }

pub fn Attempt.tally(self) -> Tally {
  // No light appears from nowhere, and none goes missing.
  claim @light_left() + result.traveling + result.lost + result.collected == 400
  claim result.lost == @bits.count(bit => bit.state_at(@now) == :lost)
  claim result.collected == @bits.count(bit => bit.state_at(@now) == :collected)

  ledger.count(@bits, @now)
}

pub fn Attempt.is_ruby_full(self) -> Bool {
  claim result == (@bits.count(bit => bit.state_at(@now) == :collected) >= @place.room.capacity)

  @tally().collected >= @place.room.capacity
}

// The lantern shuts by itself when the ruby is full.
pub fn Attempt.can_fire(self) -> Bool {
  claim result == (@bits.size < 400 and not @is_ruby_full())

  @light_left() > 0 and not @is_ruby_full()
}

pub fn Attempt.is_over(self) -> Bool {
  // The verdict comes just when every bit is lost or collected, and no more can be fired.
  spec has_landed = every bit in @bits { bit.state_at(@now) is :lost | :collected }
  claim result == (has_landed and (@bits.size == 400 or @is_ruby_full()))

  not @can_fire() and @tally().traveling == 0
}

// The tick up to which the counts are known. No more is fired once the ruby is full, so then that's
// for ever, even if some light is still on its way.
pub fn Attempt.known_until(self) -> Int {
  if @is_ruby_full() { Int.max_value() } else { @now }
}

// The waste that a full ruby is graded by.
pub fn Attempt.score(self) -> Int? {
  claim (result is none) == (@tally().collected < @place.room.capacity)
  claim if @is_over() and result is some(waste) { waste == @tally().waste() }

  if @is_ruby_full() { ledger.count(@bits, @known_until()).waste() } else { none }
}

pub fn Attempt.lock(self) -> Lock? {
  spec is_brass_clear = every bit in @bits { not is_bound_for_brass(bit, @place.room, @now) }
  claim (result is none) == (is_brass_clear and @bits.size < 400 and not @is_ruby_full())

  // The reason that's given is true.
  claim match result {
    some(:ruby_full) => @is_ruby_full()
    some(:lantern_empty) => @bits.size == 400
    some(:light_bound_for_brass) => not is_brass_clear
    none => true
  }

  if @is_ruby_full() { return :ruby_full }
  if @light_left() == 0 { return :lantern_empty }
  if @bits.any(bit => is_bound_for_brass(bit, @place.room, @now)) { return :light_bound_for_brass }
  none
}

// Whenever the key is off a traveling bit's notch, in play or in the replay, that bit will never
// again be in the brass mirror's ring. So no turn can put the glass in its way, or take it out.
pub proof fn turns_leave_light_alone(attempt: Attempt, bit: Bit, brass: Mirror, tick: Int) {
  require is_in_flight(attempt, bit, brass, tick)

  claim if attempt.notch_at(tick) != bit.notch { bit.thread.keeps_out_of(brass.ring(), F64(tick)) }

  visits_are_right(bit.thread, bit.fired_at, brass.ring(), F64(tick))
}

spec fn is_in_flight(attempt: Attempt, bit: Bit, brass: Mirror, tick: Int) -> Bool {
  (any own in attempt.bits { identical(own, bit) })
    and (any own in attempt.place.room.mirrors { identical(own, brass) })
    and brass.is_brass
    and bit.fired_at <= horizon
    and bit.state_at(tick) == :traveling
}

// When light locks the key, some of it is still traveling, and does get to the brass mirror's
// ring.
pub proof fn no_false_lock(attempt: Attempt) {
  require attempt.now <= horizon, attempt.lock() == Lock.light_bound_for_brass

  claim any bit in attempt.bits {
    bit.state_at(attempt.now) == :traveling and any mirror in attempt.place.room.mirrors {
      mirror.is_brass and bit.thread.will_touch(mirror.ring(), F64(attempt.now))
    }
  }

  prove every bit in attempt.bits {
    every mirror in attempt.place.room.mirrors {
      if bit.thread.visits(mirror.ring(), F64(attempt.now)) {
        bit.thread.will_touch(mirror.ring(), F64(attempt.now))
      }
    }
  } by {
    visits_are_right(bit.thread, bit.fired_at, mirror.ring(), F64(attempt.now))
  }
}

// Turns the key by a notch, if there is one and it isn't locked.
pub fn Attempt.turn_key(edit self, way: Way) {
  spec is_free = old @place.room.has_key() and old @lock() is none
  claim if not is_free { identical(self, old self) }
  claim if is_free and way == :clockwise { @notch() == (old @notch() + 1) % 12 }
  claim if is_free and way == :back { @notch() == (old @notch() + 11) % 12 }

  // It costs no light and no time, and changes no bit's path and nothing that has happened.
  claim identical(@bits, old @bits) and @now == old @now and identical(@place, old @place)
  claim every tick: Int {
    if tick < @now { @notch_at(tick) == (old self).notch_at(tick) }
  }

  if not @place.room.has_key() or @lock() is not none { return }
  prove every bit in @bits {
    every tick: Int {
      if @now <= tick { not is_bound_for_brass(bit, @place.room, tick) }
    }
  } by {
    done_for_good(bit, @place.room, @now, tick)
  }

  step = if way == :clockwise { 1 } else { -1 }
  @turns.push(Turn { at: @now, notch: (@notch() + step).floor_mod(notch_count) })
}

// Moves on by one tick, in which an open lantern lets out one bit.
pub fn Attempt.tick(edit self, is_open: Bool) {
  claim @now == old @now + 1
  claim @bits.size == old @bits.size + (if is_open and old @can_fire() { 1 } else { 0 })
  claim every i, bit in old @bits { identical(@bits[i], bit) }
  claim if @bits.size > old @bits.size { @bits[@bits.size - 1].fired_at == @now }
  claim if @bits.size > old @bits.size { @bits[@bits.size - 1].notch == @notch() }
  claim identical(@place, old @place)
  claim @notch() == old @notch()
  claim every tick: Int { @notch_at(tick) == (old self).notch_at(tick) }

  // So a score can be saved as soon as there is one.
  claim if old @score() is some(waste) { @score() == waste }

  fires = is_open and @can_fire()
  notch = @notch()
  @now += 1
  if fires {
    @bits.push(Bit { fired_at: @now, thread: follow(@place.room.on_notch(notch), @now), notch })
  }
}
