// The path of one bit of light. The player can't move a mirror that the light could still meet, so
// the whole path can be worked out at the moment when the bit is fired.
import ./arrival { first_arrival, is_on_glass, keeps_its_side }
import ./bounds { farthest_start, horizon, latest_start, longest_flight }
import ./clockwork { ticks_per_second }
import ./contact { stays_out, touches, touching_is_near }
import ./geometry { Circle, Vector, direction, obeys_law_of_reflection, reflect }
import ./leg { Leg, times_are_right, visit_is_right }
import ./room { Room, wall }

// Light that's caught between mirrors fades at this age, so that every attempt ends.
const lifetime = F64(20 * ticks_per_second)

pub type Ending = ruby | wall | onyx | faded

pub data Thread { legs: List<Leg>, ends_at: F64, ending: Ending }

// The leg that the light is on at this time.
pub fn Thread.leg_at(self, time: F64) -> Leg {
  @legs.last_where(leg => leg.time <= time) else @legs[0]
}

pub fn Thread.position_at(self, time: F64) -> Vector { @leg_at(time).position_at(time) }

pub fn Thread.end(self) -> Vector {
  claim if @legs.last() is some(last) and last.time <= @ends_at {
    identical(result, last.position_at(@ends_at))
  }

  @position_at(@ends_at)
}

// The thread's corners, as far as its light has got.
pub fn Thread.traced(self, time: F64) -> List<Vector> {
  corners = @legs.filter(leg => leg.time <= time).map(leg => leg.start)
  if corners.is_empty() { [] } else { corners + [@position_at(min(time, @ends_at))] }
}

// When the light leaves this leg, by a bounce or by coming to its end.
pub fn Thread.leg_ends_at(self, index: Int) -> F64 {
  claim if 0 <= index < @legs.size - 1 { identical(result, @legs[index + 1].time) }
  claim if index == @legs.size - 1 { identical(result, @ends_at) }

  @legs.get(index + 1)?.time else @ends_at
}

// Whether the light is in the circle at the time `from`, or at any later one.
pub fn Thread.visits(self, circle: Circle, from: F64) -> Bool {
  claim result == (any i, leg in @legs { leg.visits(circle, from, @leg_ends_at(i)) })

  for i, leg in @legs {
    if leg.visits(circle, from, @leg_ends_at(i)) { return true }
  }

  false
}

// From this time until it ends, the light never goes into the circle.
pub spec fn Thread.keeps_out_of(self, circle: Circle, from: F64) -> Bool {
  every time: F64 {
    if from <= time <= @ends_at { stays_out(@position_at(time), circle) }
  }
}

pub spec fn Thread.will_touch(self, circle: Circle, from: F64) -> Bool {
  any i, leg in @legs { leg.will_touch(circle, from, @leg_ends_at(i)) }
}

spec fn are_precise_until(legs: [Leg], last: F64) -> Bool {
  opaque
  every leg in legs { leg.is_precise_until(last) }
}

// It runs from its firing for at most twenty seconds, at times for which rounding is bounded.
pub spec fn Thread.fits_its_lifetime(self, fired_at: Int) -> Bool {
  last = F64(fired_at) + longest_flight
  @legs.size > 0
    and @legs[0].time == F64(fired_at)
    and are_precise_until(@legs, last)
    and @ends_at <= last
}

// Light that visits a circle does get to it, and light that doesn't is done with it.
pub proof fn visits_are_right(thread: Thread, fired_at: Int, circle: Circle, from: F64) {
  require thread.fits_its_lifetime(fired_at), F64(fired_at) <= from, from.is_finite()

  claim if thread.visits(circle, from) { thread.will_touch(circle, from) }
  claim if not thread.visits(circle, from) { thread.keeps_out_of(circle, from) }

  prove every i, leg in thread.legs {
    if leg.visits(circle, from, thread.leg_ends_at(i)) {
      leg.will_touch(circle, from, thread.leg_ends_at(i))
    } else {
      every time: F64 {
        if leg.time <= time and from <= time <= thread.leg_ends_at(i) {
          stays_out(leg.position_at(time), circle)
        }
      }
    }
  } by {
    visit_is_right(leg, circle, from, thread.leg_ends_at(i), F64(fired_at) + longest_flight)
  }
}

// `after` begins where `before` has got to, and is turned by the mirror as it lies at that instant.
spec fn is_reflection(room: Room, before: Leg, after: Leg) -> Bool {
  index = after.mirror else return false
  mirror = room.mirrors.get(index) else return false
  glass = direction(mirror.angle_at(after.time))
  identical(after.start, before.position_at(after.time))
    and glass.is_direction()
    and identical(after.heading, reflect(before.heading, glass))
    and obeys_law_of_reflection(before.heading, glass, after.heading)
}

// The bounce comes later than the last one, and is on the glass, with nothing in the way.
spec fn is_arrival(room: Room, before: Leg, after: Leg) -> Bool {
  opaque
  index = after.mirror else return false
  mirror = room.mirrors.get(index) else return false
  before.time < after.time
    and is_on_glass(before, mirror, after.time)
    and misses_stones(room, before, after.time)
    and misses_glass(room, before, after.time)
}

spec fn are_arrivals(room: Room, legs: [Leg]) -> Bool {
  opaque
  every i in 1..legs.size { is_arrival(room, legs[i - 1], legs[i]) }
}

// At this time the light really is where its ending says, and no stone was in the way.
spec fn is_stop(room: Room, leg: Leg, time: F64, ending: Ending, fades_at: F64) -> Bool {
  leg.time <= time <= fades_at
    and misses_stones(room, leg, time)
    and is_at(room, ending, leg.position_at(time))
    and (ending != :faded or time == fades_at)
}

spec fn is_at(room: Room, ending: Ending, point: Vector) -> Bool {
  match ending {
    :ruby => touches(point, room.ruby)
    :onyx => any onyx in room.onyxes { touches(point, onyx) }
    :wall => touches(point, wall) and stays_out(point, wall)
    :faded => true
  }
}

spec fn misses_stones(room: Room, leg: Leg, until: F64) -> Bool {
  leg.misses(room.ruby, until) and every onyx in room.onyxes { leg.misses(onyx, until) }
}

spec fn misses_glass(room: Room, leg: Leg, until: F64) -> Bool {
  opaque
  every mirror in room.mirrors { keeps_its_side(leg, mirror, until) }
}

pub fn follow(room: Room, fired_at: Int) -> Thread {
  spec is_within_horizon = 0 <= fired_at <= horizon

  // It starts at the lantern, along its aim.
  claim result.legs.size > 0 and identical(result.legs[0].time, F64(fired_at))
  claim identical(result.legs[0].start, room.lantern.mouth()) and result.legs[0].mirror is none
  claim identical(result.legs[0].heading, direction(room.lantern.aim))

  // It turns only on glass, and as that glass lies.
  claim every i in 1..result.legs.size { is_reflection(room, result.legs[i - 1], result.legs[i]) }
  claim if is_within_horizon { are_arrivals(room, result.legs) }

  // It ends where it says that it does, and only fades after twenty seconds. This repeats the 2000
  // ticks on purpose, so that changing `lifetime` breaks it.
  claim if is_within_horizon and result.legs.last() is some(last) {
    is_stop(room, last, result.ends_at, result.ending, F64(fired_at) + 2000.0)
      and misses_glass(room, last, result.ends_at)
  }

  claim if is_within_horizon { result.fits_its_lifetime(fired_at) }
  claim if is_within_horizon and result.ending == :ruby { touches(result.end(), room.ruby) }

  fades_at = F64(fired_at) + lifetime
  var legs: List<Leg> = [Leg(room.lantern, F64(fired_at))]
  loop {
    invariant legs.size > 0 and identical(legs[0], Leg(room.lantern, F64(fired_at)))
    invariant every i in 1..legs.size { is_reflection(room, legs[i - 1], legs[i]) }
    invariant if is_within_horizon { legs[legs.size - 1].is_precise_until(fades_at) }
    invariant if is_within_horizon { are_arrivals(room, legs) }
    invariant if is_within_horizon { are_precise_until(legs, fades_at) }

    leg = legs[legs.size - 1]
    (ends_at, ending) = first_stop(room, leg, fades_at)
    next = next_leg(room, leg, ends_at) else return Thread { legs, ends_at, ending }
    proof stays_precise(leg, next, fades_at)
    prove if is_within_horizon { is_arrival(room, leg, next) }
    prove if is_within_horizon { are_arrivals(room, legs + [next]) } by {
      one_more_arrival(room, legs, next)
    }

    legs.push(next)
  }
}

proof fn stays_precise(leg: Leg, next: Leg, last: F64) {
  claim if leg.is_precise_until(last)
      and leg.time < next.time <= last <= latest_start
      and next.start.is_within(farthest_start) {
    next.is_precise_until(last)
  }
}

proof fn one_more_arrival(room: Room, legs: [Leg], next: Leg) {
  claim if are_arrivals(room, legs) and legs.last() is some(last) and is_arrival(room, last, next) {
    are_arrivals(room, legs + [next])
  }
}

// What the leg becomes, if it meets glass before the deadline.
fn next_leg(room: Room, leg: Leg, deadline: F64) -> Leg? {
  claim if result is some(next) { is_reflection(room, leg, next) }
  claim if result is none { misses_glass(room, leg, deadline) }
  spec is_precise = leg.is_precise_until(deadline)
  claim if is_precise and result is some(next) {
    leg.time < next.time < deadline and next.start.is_within(farthest_start)
  }

  claim if is_precise and misses_stones(room, leg, deadline) and result is some(next) {
    is_arrival(room, leg, next)
  }

  (time, index) = try first_arrival(room.mirrors, leg, deadline)
  proof touching_is_near(leg.position_at(time), room.mirrors[index].ring())
  leg.bounced(room.mirrors, index, time)
}

// When and how the leg would end if there were no mirrors.
fn first_stop(room: Room, leg: Leg, fades_at: F64) -> (F64, Ending) {
  spec is_precise = leg.is_precise_until(fades_at)
  claim if is_precise { is_stop(room, leg, result.0, result.1, fades_at) }

  proof times_are_right(leg, wall, fades_at)
  proof times_are_right(leg, room.ruby, fades_at)
  (_, at_wall) = leg.times_inside(wall) else panic("light has got outside the room")
  var stop = if at_wall < fades_at { (at_wall, Ending.wall) } else { (fades_at, Ending.faded) }
  if leg.times_inside(room.ruby) is some((time, _)) and time < stop.0 { stop = (time, :ruby) }
  for i, onyx in room.onyxes {
    invariant if is_precise {
      leg.time <= stop.0 <= fades_at and (stop.1 != :faded or stop.0 == fades_at)
    }

    invariant if is_precise { is_at(room, stop.1, leg.position_at(stop.0)) }
    invariant if is_precise { leg.misses(room.ruby, stop.0) }
    invariant if is_precise {
      every j in 0..i { leg.misses(room.onyxes[j], stop.0) }
    }

    proof times_are_right(leg, onyx, fades_at)
    if leg.times_inside(onyx) is some((time, _)) and time < stop.0 { stop = (time, :onyx) }
  }

  stop
}
