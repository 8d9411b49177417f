// The game only takes a TestedRoom, and `try_out` is the only way to get one.
import ./bounds { horizon }
import ./clockwork { Notch }
import ./contact { touches }
import ./room { Room }
import ./thread { follow }

// The number of bits that the lantern holds, which is four seconds of ribbon.
pub const spool = 400

// One hold of the button, from the tick `from` until just before the tick `to`.
pub data Firing { from: Int, to: Int }

pub fn reaches_ruby(room: Room, tick: Int) -> Bool { follow(room, tick).ending == :ruby }

// A player could make this firing, and it would fill the ruby without losing a bit.
spec fn solves(firing: Firing, room: Room) -> Bool {
  firing.from > 0
    and 0 < room.capacity <= firing.to - firing.from <= spool
    and every tick in firing.from..firing.to { reaches_ruby(room, tick) }
}

// `firing` was tested with the key on `notch`, which makes no difference in a room that has none.
pub type TestedRoom {
  pub readonly room: Room,
  pub readonly firing: Firing,
  pub readonly notch: Notch,
}
  claim solves(@firing, @room.on_notch(@notch))
  // That light isn't just said to have reached the ruby. It ends there.
  claim every tick in @firing.from..@firing.to {
    if tick <= horizon {
      touches(follow(@room.on_notch(@notch), tick).end(), @room.ruby)
    }
  }

pub fn try_out(room: Room, firing: Firing, notch: Notch = 0) -> TestedRoom? {
  claim (result is not none) == solves(firing, room.on_notch(notch))
  claim if result is some(passed) {
    identical(passed.room, room) and passed.firing == firing and passed.notch == notch
  }

  if not (0 < firing.from < firing.to) { return none }
  if not (0 < room.capacity <= firing.to - firing.from <= spool) { return none }
  wound = room.on_notch(notch)
  for tick in firing.from..firing.to {
    if not reaches_ruby(wound, tick) { return none }
  }

  TestedRoom { room, firing, notch }
}
