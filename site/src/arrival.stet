// Finds the instant at which light meets turning glass.
import ./bounds { latest_time, longest_flight }
import ./clockwork { Mirror }
import ./contact { touches }
import ./geometry { direction }
import ./leg { Leg, light_speed, times_are_right }

// A millionth of a second. Light that has just bounced is still on the glass, so the next search
// begins this much later, and a graze that's over sooner than this isn't looked for.
const instant = 1e-4

// What the claims allow for that. It's a constant of its own, so that a coarser search breaks them.
const allowance = 1e-4

// A bounce is timed to within this much of a tick.
const precision = 1e-9

// The light is in the mirror's ring, and still on the side that it came in on, but it would
// change sides within a millionth of a second.
pub spec fn is_on_glass(leg: Leg, mirror: Mirror, time: F64) -> Bool {
  touches(leg.position_at(time), mirror.ring())
    and is_on_first_side(leg, mirror, time)
    and is_crossing(leg, mirror, time)
}

spec fn is_on_first_side(leg: Leg, mirror: Mirror, time: F64) -> Bool {
  (enters, _) = leg.times_inside(mirror.ring()) else return false
  side(leg, mirror, time) == side(leg, mirror, max(enters, leg.time + allowance))
}

spec fn is_crossing(leg: Leg, mirror: Mirror, time: F64) -> Bool {
  any later: F64 {
    time < later
      and later - time <= allowance
      and side(leg, mirror, later) != side(leg, mirror, time)
  }
}

// If the light is out of the mirror's ring by the time `until`, it left on the side that it came
// in on. So it can't have gone through the glass, unless it also came back.
pub spec fn keeps_its_side(leg: Leg, mirror: Mirror, until: F64) -> Bool {
  (enters, leaves) = leg.times_inside(mirror.ring()) else return true
  from = max(enters, leg.time + allowance)
  if from < leaves <= until { side(leg, mirror, from) == side(leg, mirror, leaves) } else { true }
}

spec fn side(leg: Leg, mirror: Mirror, time: F64) -> Bool {
  opaque
  direction(mirror.angle_at(time)).cross(leg.position_at(time) - mirror.pivot) > 0.0
}

// When the leg first meets any glass, and which mirror that is.
pub fn first_arrival(mirrors: [Mirror], leg: Leg, deadline: F64) -> (F64, Int)? {
  claim if result is some((_, index)) { 0 <= index < mirrors.size }
  claim if leg.is_precise_until(deadline) and result is some((time, index)) {
    leg.time < time < deadline and is_on_glass(leg, mirrors[index], time)
  }

  claim every mirror in mirrors {
    keeps_its_side(leg, mirror, if result is some((time, _)) { time } else { deadline })
  }

  var time = deadline, found: Int? = none
  for index, mirror in mirrors {
    invariant if found is none { identical(time, deadline) }
    invariant every i in 0..index { keeps_its_side(leg, mirrors[i], time) }

    // The earliest arrival so far is a real one.
    invariant if leg.is_precise_until(deadline) and found is some(i) {
      leg.time < time < deadline and 0 <= i < mirrors.size and is_on_glass(leg, mirrors[i], time)
    }

    if arrival_at(leg, mirror) is some(arrival) and arrival < time {
      time = arrival
      found = index
    }
  }

  (time, try found)
}

// Both the light and the glass are moving, so no formula says when they meet. But inside a mirror's
// ring, light can only change sides by meeting the glass, and this looks for that.
fn arrival_at(leg: Leg, mirror: Mirror) -> F64? {
  claim if leg.is_precise_until(leg.time) and result is some(time) { leg.time < time }
  claim if result is some(time) and leg.is_precise_until(time) { is_on_glass(leg, mirror, time) }
  claim every until: F64 {
    keeps_its_side(leg, mirror, until) or (result is some(time) and time < until)
  }

  proof times_are_right(leg, mirror.ring(), leg.time + longest_flight)
  prove if leg.is_precise_until(leg.time) { leg.time < leg.time + instant }
  (enters, leaves) = try leg.times_inside(mirror.ring())
  from = max(enters, leg.time + instant)
  if not (from < leaves) { return none }
  change_of_side(leg, mirror, sighting(leg, mirror, from), sighting(leg, mirror, leaves))
}

// `height` is how far the light is in front of the glass, and is negative if it's behind.
data Sighting { time: F64, height: F64 }

fn sighting(leg: Leg, mirror: Mirror, time: F64) -> Sighting {
  claim identical(result.time, time) and result.is_in_front() == side(leg, mirror, time)

  height = direction(mirror.angle_at(time)).cross(leg.position_at(time) - mirror.pivot)
  Sighting { time, height }
}

fn Sighting.is_in_front(self) -> Bool { @height > 0.0 }

// The first time between two sightings at which the light changes sides. Even if both are on one
// side, it may have crossed and come back, so a span is halved until that's ruled out.
fn change_of_side(leg: Leg, mirror: Mirror, early: Sighting, late: Sighting) -> F64? {
  proved require early.time < late.time
  proved require early.is_in_front() == side(leg, mirror, early.time)
  proved require late.is_in_front() == side(leg, mirror, late.time)
  claim if result is none { early.is_in_front() == late.is_in_front() }
  claim if result is some(found) { early.time <= found < late.time }
  claim if result is some(found) { side(leg, mirror, found) == early.is_in_front() }
  claim if -latest_time <= early.time and late.time <= latest_time and result is some(found) {
    is_crossing(leg, mirror, found)
  }

  has_crossed = early.is_in_front() != late.is_in_front()
  if not has_crossed and not could_graze(mirror, early, late) { return none }

  time = (early.time + late.time) / 2.0
  if late.time - early.time <= precision or not (early.time < time < late.time) {
    proof unsplittable_is_brief(early.time, late.time)
    return if has_crossed { early.time } else { none }
  }

  middle = sighting(leg, mirror, time)
  if change_of_side(leg, mirror, early, middle) is some(found) { return found }
  change_of_side(leg, mirror, middle, late)
}

proof fn unsplittable_is_brief(early: F64, late: F64) {
  claim if -latest_time <= early < late <= latest_time and late - early > instant {
    early < (early + late) / 2.0 < late
  }
}

// Whether there was time for the light to touch the glass between two sightings on one side of it.
// At a touch its height stops falling, and t ticks away from there it's at most bend * t² / 2.
fn could_graze(mirror: Mirror, early: Sighting, late: Sighting) -> Bool {
  span = late.time - early.time
  span > instant
    and early.height.abs().sqrt() + late.height.abs().sqrt()
      < span * (most_bend(mirror) / 2.0).sqrt()
}

// A limit on the second derivative of the light's height, anywhere in the mirror's ring. These are
// the Euler, centrifugal and Coriolis accelerations, as seen from the turning glass.
fn most_bend(mirror: Mirror) -> F64 {
  (speed, acceleration) = mirror.motion.limits()
  (acceleration + speed * speed) * mirror.reach + 2.0 * speed * light_speed
}
