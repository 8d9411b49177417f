// The path of one bit of light. Nothing that the player does moves a mirror, so the whole path can
// be worked out at the moment when the bit is fired.
import ./arrival { first_arrival }
import ./clockwork { ticks_per_second }
import ./geometry { Vector, direction, obeys_law_of_reflection, reflect }
import ./leg { Leg }
import ./room { Room, wall }

// Light that's caught between mirrors fades at this age, so that every attempt ends.
const lifetime = F64(20 * ticks_per_second)

pub type Ending = ruby | wall | onyx | faded

pub data Thread { legs: List<Leg>, ends_at: F64, ending: Ending }

// The leg that the light is on at this time.
pub fn Thread.leg_at(self, time: F64) -> Leg {
  @legs.last_where(leg => leg.time <= time) else @legs[0]
}

pub fn Thread.position_at(self, time: F64) -> Vector { @leg_at(time).position_at(time) }
pub fn Thread.end(self) -> Vector { @position_at(@ends_at) }

// `after` begins where `before` has got to, and is turned by the mirror as it lies at that instant.
spec fn is_reflection(room: Room, before: Leg, after: Leg) -> Bool {
  index = after.mirror else return false
  mirror = room.mirrors.get(index) else return false
  glass = direction(mirror.angle_at(after.time))
  identical(after.start, before.position_at(after.time))
    and identical(after.heading, reflect(before.heading, glass))
    and obeys_law_of_reflection(before.heading, glass, after.heading)
}

pub fn follow(room: Room, fired_at: Int) -> Thread {
  claim result.legs.size > 0 and identical(result.legs[0].time, F64(fired_at))
  claim every i in 1..result.legs.size { is_reflection(room, result.legs[i - 1], result.legs[i]) }

  var leg = Leg(room.lantern, F64(fired_at))
  var legs: List<Leg> = [leg]
  loop {
    invariant legs.size > 0 and identical(legs[legs.size - 1], leg)
    invariant every i in 1..legs.size { is_reflection(room, legs[i - 1], legs[i]) }

    (ends_at, ending) = first_stop(room, leg, F64(fired_at) + lifetime)
    (time, index) = first_arrival(room.mirrors, leg, ends_at)
      else return Thread { legs, ends_at, ending }

    leg = leg.bounced(room.mirrors, index, time)
    legs.push(leg)
  }
}

// When and how the leg would end if there were no mirrors.
fn first_stop(room: Room, leg: Leg, fades_at: F64) -> (F64, Ending) {
  (_, at_wall) = leg.times_inside(wall) else panic("light has got outside the room")
  var stop = if at_wall < fades_at { (at_wall, Ending.wall) } else { (fades_at, Ending.faded) }
  if leg.times_inside(room.ruby) is some((time, _)) and time < stop.0 { stop = (time, :ruby) }
  for onyx in room.onyxes {
    if leg.times_inside(onyx) is some((time, _)) and time < stop.0 { stop = (time, :onyx) }
  }

  stop
}
