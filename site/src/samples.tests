// Small rooms whose answers can be worked out by hand. In each, the lantern is at (-316, 0) and
// shines to the right, and light covers 144 units a second.
import ./attempt { Attempt }
import ./clockwork { Mirror, Motion }
import ./geometry { Circle, Vector }
import ./room { Lantern, Room }
import ./rooms
import ./tested_room { Firing, TestedRoom, try_out }

// With nothing in the way, a bit reaches the ruby after 100.7 ticks.
pub fn open_room() -> Room {
  Room {
    lantern: Lantern { bearing: 180.0, aim: 0.0 },
    mirrors: [],
    ruby: Circle { center: Vector(-131.0, 0.0), radius: 40.0 },
    capacity: 50,
  }
}

// A bit reaches the mirror's pivot after 200 ticks, so one that's fired at 100 finds it at 45° and
// goes straight down. The ruby spans 14.48° to each side of that, and the reflection turns by 0.3°
// a tick, so the bits that are fired from 52 to 148 are collected.
pub fn corner_room() -> Room {
  Room {
    ..open_room(),
    mirrors: [Mirror { pivot: Vector(-28.0, 0.0), reach: 60.0, angle: 0.0, motion: :wheel(1) }],
    ruby: Circle { center: Vector(-28.0, 160.0), radius: 40.0 },
  }
}

pub fn tested_corner() -> TestedRoom {
  try_out(corner_room(), Firing { from: 52, to: 149 }) else panic("the corner room has a window")
}

// The corner room with a brass mirror. Its wheel turns a notch's worth in 100 ticks, so the bits
// from 52 to 148 are collected on notch 2, and each notch further on makes that 100 ticks earlier.
pub fn brass_corner() -> Room {
  brass = Mirror { ..corner_room().mirrors[0], angle: -30.0, is_brass: true }
  Room { ..corner_room(), mirrors: [brass] }
}

pub fn tested_brass_corner() -> TestedRoom {
  try_out(brass_corner(), Firing { from: 52, to: 149 }, notch: 2) else panic("notch 2 has a window")
}

// One of the game's own rooms.
pub fn opened(number: Int) -> TestedRoom {
  rooms.open(number) else panic("room {number} failed its test")
}

pub fn dreamed(nth: Int) -> TestedRoom { opened(rooms.designed_count + nth) }

// Each kind of clockwork, both ways, from the slowest that the game has to the fastest.
pub const motions: List<Motion> = [
  :wheel(1), :wheel(-3), :pendulum(16.0, 2), :pendulum(-31.0, 3), :ratchet(6), :ratchet(-9),
]

// Holds the button during each firing, and stops at the tick `until`.
pub fn play(place: TestedRoom, firings: [Firing], until: Int) -> Attempt {
  var attempt = Attempt(place)
  play_on(edit attempt, firings, until)
  attempt
}

pub fn play_on(edit attempt: Attempt, firings: [Firing], until: Int) {
  for tick in attempt.now + 1..=until {
    attempt.tick(firings.any(firing => firing.from <= tick < firing.to))
  }
}
