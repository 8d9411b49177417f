// A slow model of the light, to check a thread against. It shares no search with `follow`, and
// neither its formula for a reflection nor the one for crossing a circle.
import ./clockwork { Mirror }
import ./geometry { Circle, Vector }
import ./leg { Leg }
import ./room { Room }
import ./thread { Thread, follow }

// In units a tick. Light and glass never close in on each other faster than this.
const closing_speed = 4.0

// In ticks.
const shortest_step = 0.001

pub fn check_against_model(room: Room, fired_at: Int) {
  expect room.mirrors.all(it => 1.44 + it.motion.limits().0 * it.reach < closing_speed)

  thread = follow(room, fired_at)
  first = thread.legs[0]
  expect first.time == F64(fired_at) and first.mirror is none
  expect first.start.distance_to(pointing(room.lantern.bearing) * 316.0) < 1e-9
  expect first.heading.distance_to(pointing(room.lantern.aim)) < 1e-9

  for i, leg in thread.legs {
    until = thread.legs.get(i + 1)?.time else thread.ends_at
    expect leg.time < until
    expect first_touched(room, leg, until).map(it => "the bit of {fired_at} met {it}") is none
    if i > 0 { check_bounce(room, thread.legs[i - 1], leg) }
  }

  check_ending(room, thread)
}

fn check_bounce(room: Room, before: Leg, after: Leg) {
  mirror = room.mirrors[after.mirror else panic("a bounce has a mirror")]
  (along, above) = seen_from(mirror, after.start, after.time)
  expect along.abs() <= mirror.reach and above.abs() < 1e-6
  expect after.start.distance_to(carried(before, after.time)) < 1e-9
  reflected = pointing(2.0 * mirror.angle_at(after.time) - before.heading.degrees())
  expect after.heading.distance_to(reflected) < 1e-9
}

fn check_ending(room: Room, thread: Thread) {
  (end, fades_at) = (thread.end(), thread.legs[0].time + 2000.0)
  expect thread.ends_at <= fades_at
  match thread.ending {
    :ruby => expect gap(end, room.ruby).abs() <= 1e-6
    :onyx => expect room.onyxes.any(onyx => gap(end, onyx).abs() <= 1e-6)
    :wall => expect end.length().is_near(360.0, 1e-6)
    :faded => expect thread.ends_at == fades_at
  }
}

// Creeps along a leg, and names the first thing that it runs into. The nearer that it is to
// anything, the shorter its steps, so that it can't step over a graze.
fn first_touched(room: Room, leg: Leg, until: F64) -> Text? {
  var time = leg.time + shortest_step
  while time < until - shortest_step {
    here = carried(leg, time)
    var space = 360.0 - here.length()
    if space < 0.0 { return "the wall" }
    space = min(space, gap(here, room.ruby))
    if space < 0.0 { return "the ruby" }
    for onyx in room.onyxes { space = min(space, gap(here, onyx)) }
    if space < 0.0 { return "an onyx" }
    for mirror in room.mirrors { space = min(space, gap_to_glass(here, mirror, time)) }

    next = min(time + max(space / closing_speed, shortest_step), until - shortest_step)
    if space < 1.0 and room.mirrors.any(mirror => crosses(leg, mirror, time, next)) {
      return "a mirror"
    }

    time = next
  }

  none
}

fn crosses(leg: Leg, mirror: Mirror, from: F64, to: F64) -> Bool {
  (along, above) = seen_from(mirror, carried(leg, from), from)
  (next_along, next_above) = seen_from(mirror, carried(leg, to), to)
  max(along.abs(), next_along.abs()) < mirror.reach and above * next_above < 0.0
}

// The last tick at which the light is in the circle or has yet to get there, if it ever does. This
// creeps back from the light's end, and never by more than the gap that's left.
pub fn last_tick_bound_for(thread: Thread, circle: Circle) -> Int? {
  var time = thread.ends_at
  while time >= thread.legs[0].time {
    space = gap(thread.position_at(time), circle)
    if space < 1e-9 { return time.floor().to_int() }
    time -= space / 1.44
  }

  none
}

fn gap(point: Vector, stone: Circle) -> F64 { point.distance_to(stone.center) - stone.radius }

// This may be too little, but is never too much.
fn gap_to_glass(point: Vector, mirror: Mirror, time: F64) -> F64 {
  beyond_ring = point.distance_to(mirror.pivot) - mirror.reach
  if beyond_ring > 5.0 { return beyond_ring }
  max(beyond_ring, seen_from(mirror, point, time).1.abs())
}

// How far a point is along the glass from the pivot, and how far above it.
pub fn seen_from(mirror: Mirror, point: Vector, time: F64) -> (F64, F64) {
  glass = pointing(mirror.angle_at(time))
  (x, y) = (point.x - mirror.pivot.x, point.y - mirror.pivot.y)
  (x * glass.x + y * glass.y, y * glass.x - x * glass.y)
}

fn carried(leg: Leg, time: F64) -> Vector { leg.start + leg.heading * (1.44 * (time - leg.time)) }

fn pointing(degrees: F64) -> Vector {
  Vector(degrees.to_radians().cos(), degrees.to_radians().sin())
}
