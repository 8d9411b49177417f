// Small rooms whose answers can be worked out by hand. In each, the lantern is at (-316, 0) and
// shines to the right, and light covers 144 units a second.
import ./clockwork { Mirror }
import ./geometry { Circle, Vector }
import ./room { Lantern, Room }

// With nothing in the way, a bit reaches the ruby after 100.7 ticks.
pub fn open_room() -> Room {
  Room {
    lantern: Lantern { bearing: 180.0, aim: 0.0 },
    mirrors: [],
    ruby: Circle { center: Vector(-131.0, 0.0), radius: 40.0 },
    capacity: 50,
  }
}

// A bit reaches the mirror's pivot after 200 ticks, so one that's fired at 100 finds it at 45° and
// goes straight down. The ruby spans 14.48° to each side of that, and the reflection turns by 0.3°
// a tick, so the bits that are fired from 52 to 148 are collected.
pub fn corner_room() -> Room {
  Room {
    ..open_room(),
    mirrors: [Mirror { pivot: Vector(-28.0, 0.0), reach: 60.0, angle: 0.0, motion: :wheel(1) }],
    ruby: Circle { center: Vector(-28.0, 160.0), radius: 40.0 },
  }
}
