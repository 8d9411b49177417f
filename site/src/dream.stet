// Makes up rooms without end. It only proposes them, and `try_out` decides, so a mistake here can
// make a dull room but not an impossible one.
import random
import ./clockwork { Mirror, Motion }
import ./geometry { Circle, Vector, direction }
import ./leg { light_speed }
import ./room { Lantern, Room }
import ./tested_room { Firing, TestedRoom, reaches_ruby, try_out }
import ./thread { follow }

const most_sketches = 200_000

// In ticks. A shorter window is unfair, and a longer one is dull.
const shortest_window = 64
const longest_window = 170

// The player needs a moment after starting over.
const earliest_start = 150

// The same seed always gives the same room.
pub fn dream(seed: Int, mirror_count: Int) -> TestedRoom? {
  var rng = random.new(u64.wrap(seed))
  for _ in 0..most_sketches {
    fired_at = 250 + rng.below(650)
    if finished(sketch(edit rng, mirror_count, fired_at), fired_at) is some(place) { return place }
  }

  none
}

// Scatters the pieces, and sets each mirror to pass the bit that's fired at `fired_at` on to the
// next.
fn sketch(edit rng: random.Rng, mirror_count: Int, fired_at: Int) -> Room {
  bearing = F64(rng.below(360))
  lantern = Lantern { bearing, aim: bearing + 150.0 + F64(rng.below(61)) }
  first_pivot = lantern.mouth() + direction(lantern.aim) * F64(200 + rng.below(300))
  var stops: List<Vector> = [lantern.mouth(), first_pivot]
  for _ in 0..mirror_count { stops.push(somewhere(edit rng, away_from: stops)) }

  var mirrors = List<Mirror>(), time = F64(fired_at)
  for i in 1..=mirror_count {
    (coming, going) = (stops[i] - stops[i - 1], stops[i + 1] - stops[i])
    time += coming.length() / light_speed
    motion = any_motion(edit rng)
    angle = (coming.degrees() + going.degrees()) / 2.0 - motion.turn_at(time)
    mirrors.push(Mirror { pivot: stops[i], reach: F64(56 + rng.below(20)), angle, motion })
  }

  onyx = Circle { center: somewhere(edit rng, away_from: stops), radius: F64(24 + rng.below(16)) }
  ruby = Circle { center: stops[mirror_count + 1], radius: 40.0 }
  Room { lantern, mirrors, onyxes: [onyx], ruby, capacity: 0 }
}

// If the room is too crowded this gives up, and the sketch is thrown away for being untidy.
fn somewhere(edit rng: random.Rng, away_from: [Vector]) -> Vector {
  var spot = Vector {}
  for _ in 0..20 {
    spot = direction(360.0 * rng.float()) * (270.0 * rng.float().sqrt())
    if away_from.all(other => other.distance_to(spot) > 160.0) { break }
  }

  spot
}

fn any_motion(edit rng: random.Rng) -> Motion {
  way = if rng.below(2) == 0 { 1 } else { -1 }
  match rng.below(8) {
    0 => :ratchet(way * (6 + rng.below(4)))
    1 | 2 => :pendulum(F64(way * (18 + rng.below(14))), 2 + rng.below(2))
    3 => :wheel(2 * way)
    else => :wheel(way)
  }
}

// Keeps a sketch if it has a fair window around `fired_at`, and sizes its ruby to suit.
fn finished(room: Room, fired_at: Int) -> TestedRoom? {
  if not room.is_tidy() { return none }
  thread = follow(room, fired_at)
  if thread.ending != :ruby or thread.legs.size != room.mirrors.size + 1 { return none }

  var from = fired_at, to = fired_at + 1
  while to - from <= longest_window and reaches_ruby(room, from - 1) { from -= 1 }
  while to - from <= longest_window and reaches_ruby(room, to) { to += 1 }
  if not (shortest_window <= to - from <= longest_window) or from < earliest_start { return none }
  try_out(Room { ..room, capacity: (to - from) * 2 / 3 }, Firing { from, to })
}
