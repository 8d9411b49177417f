// Counts the light. Nothing here is a running total: a bit's state follows from its thread and the
// time, so the same count serves the game and its replay.
import ./clockwork { Notch }
import ./thread { Thread }

// The lantern lets out one bit in each tick that it's open. `notch` is where the key was.
pub data Bit { fired_at: Int, thread: Thread, notch: Notch = 0 }

// The first tick at which the bit is no longer traveling.
pub fn Bit.settles_at(self) -> Int { @thread.ends_at.ceil().to_int_clamped() }

pub type State = unfired | traveling | lost | collected

pub fn Bit.state_at(self, now: Int) -> State {
  if now < @fired_at { return :unfired }
  if now < @settles_at() { return :traveling }
  if @thread.ending == :ruby { :collected } else { :lost }
}

// Light that's lost or collected stays that way, and only light that ends on the ruby is collected.
pub proof fn endings_are_final(bit: Bit, now: Int, later: Int) {
  require now <= later

  claim if bit.state_at(now) is :lost | :collected { bit.state_at(later) == bit.state_at(now) }
  claim if bit.state_at(now) == :collected { bit.thread.ending == :ruby }
  claim if bit.state_at(now) == :lost { bit.thread.ending != :ruby }
}

// A bit that has been fired is traveling until its thread ends, rounded up to a whole tick.
pub proof fn travels_until_its_end(bit: Bit, now: Int) {
  require 0 <= bit.fired_at <= now <= 1_000_000_000_000, bit.thread.ends_at.abs() <= 1e12

  claim (bit.state_at(now) == :traveling) == (F64(now) < bit.thread.ends_at.ceil())

  prove F64(bit.settles_at()) == bit.thread.ends_at.ceil()
}

pub data Tally { traveling: Int = 0, lost: Int = 0, collected: Int = 0 }

pub fn count(bits: [Bit], now: Int) -> Tally {
  // Every bit that has been fired is counted once, and under the right heading.
  claim result.traveling + result.lost + result.collected == bits.count(bit => bit.fired_at <= now)
  claim result.traveling == bits.count(bit => bit.state_at(now) == :traveling)
  claim result.lost == bits.count(bit => bit.state_at(now) == :lost)
  claim result.collected == bits.count(bit => bit.state_at(now) == :collected)

  var tally = Tally {}
  for bit in bits {
    match bit.state_at(now) {
      :unfired => continue
      :traveling => tally.traveling += 1
      :lost => tally.lost += 1
      :collected => tally.collected += 1
    }
  }

  tally
}

pub fn Tally.fired(self) -> Int { @traveling + @lost + @collected }

// The percentage of the light that was lost. It's rounded up, so that 0 means none at all.
pub fn Tally.waste(self) -> Int {
  claim if @lost == 0 { result == 0 }
  claim if @lost > 0 and @traveling >= 0 and @collected >= 0 {
    fired = @traveling + @lost + @collected
    1 <= result <= 100 and (result - 1) * fired < 100 * @lost <= result * fired
  }

  if @lost == 0 { 0 } else { (100 * @lost).ceil_div(@fired()) }
}

pub table Grade | title: Str | gems: Int | most_waste: Int {
  flawless      | "Flawless" | 3         | 5
  bright        | "Bright"   | 2         | 35
  cloudy        | "Cloudy"   | 1         | 100
}

pub fn grade(waste: Int) -> Grade {
  // This repeats the limits on purpose, so that changing the table breaks it.
  claim (result == :flawless) == (waste <= 5) and (result == :cloudy) == (waste > 35)

  Grade.all.first_where(it => waste <= it.most_waste) else :cloudy
}
