// The path of one bit of light. Nothing that the player does moves a mirror, so the whole path can
// be worked out at the moment when the bit is fired.
import ./clockwork { Mirror, ticks_per_second }
import ./geometry { Circle, Vector, direction, obeys_law_of_reflection, reflect }
import ./room { Room, wall }

// In units a tick. Light takes five seconds to cross the room.
pub const light_speed = 1.44

// Light that's caught between mirrors fades at this age, so that every attempt ends.
const lifetime = F64(20 * ticks_per_second)

// A millionth of a second. Light that has just bounced is still on the glass, so the next search
// begins this much later, and a graze that's over sooner than this isn't looked for.
const instant = 1e-4

// A bounce is timed to within this much of a tick.
const precision = 1e-9

// A straight stretch, which begins at `time`. `mirror` is the one that it leaves, if any.
pub type Leg {
  pub readonly time: F64,
  pub readonly start: Vector,
  pub readonly heading: Vector,
  pub readonly mirror: Int? = none,
}
  // However often it has bounced, light goes no faster and no slower.
  claim @heading.is_direction()

pub fn Leg.position_at(self, time: F64) -> Vector {
  @start + @heading * (light_speed * (time - @time))
}

pub type Ending = ruby | wall | onyx | faded

pub data Thread { legs: List<Leg>, ends_at: F64, ending: Ending }

// The leg that the light is on at this time.
pub fn Thread.leg_at(self, time: F64) -> Leg {
  @legs.last_where(leg => leg.time <= time) else @legs[0]
}

pub fn Thread.position_at(self, time: F64) -> Vector { @leg_at(time).position_at(time) }
pub fn Thread.end(self) -> Vector { @position_at(@ends_at) }

// `after` begins where `before` has got to, and is turned by the mirror as it lies at that instant.
spec fn is_reflection(room: Room, before: Leg, after: Leg) -> Bool {
  index = after.mirror else return false
  mirror = room.mirrors.get(index) else return false
  glass = direction(mirror.angle_at(after.time))
  identical(after.start, before.position_at(after.time))
    and identical(after.heading, reflect(before.heading, glass))
    and obeys_law_of_reflection(before.heading, glass, after.heading)
}

pub fn follow(room: Room, fired_at: Int) -> Thread {
  claim result.legs.size > 0 and identical(result.legs[0].time, F64(fired_at))
  claim every i in 1..result.legs.size { is_reflection(room, result.legs[i - 1], result.legs[i]) }

  lantern = room.lantern
  var leg = Leg { time: F64(fired_at), start: lantern.mouth(), heading: direction(lantern.aim) }
  var legs: List<Leg> = [leg]
  loop {
    invariant legs.size > 0 and identical(legs[legs.size - 1], leg)
    invariant every i in 1..legs.size { is_reflection(room, legs[i - 1], legs[i]) }

    (ends_at, ending) = first_stop(room, leg, F64(fired_at) + lifetime)
    (time, index) = first_arrival(room.mirrors, leg, ends_at)
      else return Thread { legs, ends_at, ending }

    heading = reflect(leg.heading, direction(room.mirrors[index].angle_at(time)))
    leg = Leg { time, start: leg.position_at(time), heading, mirror: index }
    legs.push(leg)
  }
}

// When and how the leg would end if there were no mirrors.
fn first_stop(room: Room, leg: Leg, fades_at: F64) -> (F64, Ending) {
  (_, at_wall) = leg.times_inside(wall) else panic("light has got outside the room")
  var stop = if at_wall < fades_at { (at_wall, Ending.wall) } else { (fades_at, Ending.faded) }
  if leg.times_inside(room.ruby) is some((time, _)) and time < stop.0 { stop = (time, :ruby) }
  for onyx in room.onyxes {
    if leg.times_inside(onyx) is some((time, _)) and time < stop.0 { stop = (time, :onyx) }
  }

  stop
}

// When the leg first meets any glass, and which mirror that is.
fn first_arrival(mirrors: [Mirror], leg: Leg, deadline: F64) -> (F64, Int)? {
  var time = deadline, found: Int? = none
  for index, mirror in mirrors {
    if leg.arrival_at(mirror) is some(arrival) and arrival < time {
      time = arrival
      found = index
    }
  }

  (time, try found)
}

// When the light would enter and leave the circle, if it went straight on.
fn Leg.times_inside(self, circle: Circle) -> (F64, F64)? {
  (near, far) = try circle.crossing(@start, @heading)
  if far <= 0.0 { return none }
  (@time + max(near, 0.0) / light_speed, @time + far / light_speed)
}

// Both the light and the glass are moving, so no formula says when they meet. But inside a mirror's
// sweep, light can only change sides by meeting the glass, and this looks for that.
fn Leg.arrival_at(self, mirror: Mirror) -> F64? {
  (enters, leaves) = try @times_inside(mirror.sweep())
  from = max(enters, @time + instant)
  if not (from < leaves) { return none }
  @change_of_side(mirror, @sighting(mirror, from), @sighting(mirror, leaves))
}

// `height` is how far the light is in front of the glass, and is negative if it's behind.
data Sighting { time: F64, height: F64 }

fn Leg.sighting(self, mirror: Mirror, time: F64) -> Sighting {
  height = direction(mirror.angle_at(time)).cross(@position_at(time) - mirror.pivot)
  Sighting { time, height }
}

fn Sighting.is_in_front(self) -> Bool { @height > 0.0 }

// The first time between two sightings at which the light changes sides. Even if both are on one
// side, it may have crossed and come back, so a span is halved until that's ruled out.
fn Leg.change_of_side(self, mirror: Mirror, early: Sighting, late: Sighting) -> F64? {
  has_crossed = early.is_in_front() != late.is_in_front()
  if not has_crossed and not could_graze(mirror, early, late) { return none }

  time = (early.time + late.time) / 2.0
  if late.time - early.time <= precision or not (early.time < time < late.time) {
    return if has_crossed { early.time } else { none }
  }

  middle = @sighting(mirror, time)
  if @change_of_side(mirror, early, middle) is some(found) { return found }
  @change_of_side(mirror, middle, late)
}

// Whether there was time for the light to touch the glass between two sightings on one side of it.
// At a touch its height stops falling, and t ticks away from there it's at most bend * t² / 2.
fn could_graze(mirror: Mirror, early: Sighting, late: Sighting) -> Bool {
  span = late.time - early.time
  span > instant
    and early.height.abs().sqrt() + late.height.abs().sqrt()
      < span * (most_bend(mirror) / 2.0).sqrt()
}

// A limit on the second derivative of the light's height, anywhere in the mirror's sweep. These are
// the Euler, centrifugal and Coriolis accelerations, as seen from the turning glass.
fn most_bend(mirror: Mirror) -> F64 {
  (speed, acceleration) = mirror.motion.limits()
  (acceleration + speed * speed) * mirror.reach + 2.0 * speed * light_speed
}
