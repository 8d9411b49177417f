// Light between one bounce and the next.
import ./bounds { farthest_start, latest_start, latest_time, longest_flight, longest_path }
import ./clockwork { Mirror }
import ./contact { crossing_is_right, stays_out, touches }
import ./geometry { Circle, Vector, checked_direction, reflect }
import ./room { Lantern }

// In units a tick. Light takes five seconds to cross the room.
pub const light_speed = 1.44

// A straight stretch, which begins at `time`. `mirror` is the one that it leaves, if any.
pub type Leg {
  pub readonly time: F64,
  pub readonly start: Vector,
  pub readonly heading: Vector,
  pub readonly mirror: Int? = none,
}
  // However often it has bounced, light goes no faster and no slower.
  claim @heading.is_direction()

pub fn Leg.new(lantern: Lantern, time: F64) -> Leg {
  Leg { time, start: lantern.mouth(), heading: checked_direction(lantern.aim) }
}

pub fn Leg.bounced(self, mirrors: [Mirror], index: Int, time: F64) -> Leg {
  heading = reflect(@heading, checked_direction(mirrors[index].angle_at(time)))
  Leg { time, start: @position_at(time), heading, mirror: index }
}

pub fn Leg.position_at(self, time: F64) -> Vector {
  @start + @heading * (light_speed * (time - @time))
}

// When the light would enter and leave the circle, if it went straight on.
pub fn Leg.times_inside(self, circle: Circle) -> (F64, F64)? {
  (near, far) = try circle.crossing(@start, @heading)
  if far <= 0.0 { return none }
  (@time + max(near, 0.0) / light_speed, @time + far / light_speed)
}

// Whether the light is in the circle at any time from `from` to `until`.
pub fn Leg.visits(self, circle: Circle, from: F64, until: F64) -> Bool {
  (enters, leaves) = @times_inside(circle) else return false
  max(enters, from) <= min(leaves, until)
}

// The leg's places and times are small enough, up to this time, for their rounding to be bounded.
pub spec fn Leg.is_precise_until(self, time: F64) -> Bool {
  @start.is_within(farthest_start)
    and -latest_start <= @time <= latest_start
    and @time <= time <= @time + longest_flight
}

// The light doesn't go into the circle by the time `until`.
pub spec fn Leg.misses(self, circle: Circle, until: F64) -> Bool {
  every time: F64 {
    if @time < time <= until { stays_out(@position_at(time), circle) }
  }
}

// The light is in the circle during the times that `times_inside` gives, and not before.
pub proof fn times_are_right(leg: Leg, circle: Circle, last: F64) {
  claim if leg.is_precise_until(last) and leg.times_inside(circle) is none {
    leg.misses(circle, last)
  }

  claim if leg.is_precise_until(last) and leg.times_inside(circle) is some((enters, leaves)) {
    leg.time <= enters <= leaves <= latest_time
      and leg.misses(circle, if enters < last { enters } else { last })
      and (if leaves <= last { stays_out(leg.position_at(leaves), circle) })
      and every time: F64 {
        if enters <= time <= leaves and time <= last { touches(leg.position_at(time), circle) }
      }
  }

  if leg.is_precise_until(last) {
    time_is_right(leg, circle, leg.time)
    if leg.times_inside(circle) is some((enters, leaves)) {
      prove every time: F64 {
        if leg.time <= time <= last { leg.agrees(circle, enters, leaves, time) }
      } by {
        time_is_right(leg, circle, time)
      }
    } else {
      prove every time: F64 {
        if leg.time < time <= last { stays_out(leg.position_at(time), circle) }
      } by {
        time_is_right(leg, circle, time)
      }
    }
  }
}

// Light that visits a circle does touch it, and light that doesn't stays out of it.
pub proof fn visit_is_right(leg: Leg, circle: Circle, from: F64, until: F64, last: F64) {
  require leg.is_precise_until(last), until <= last, from.is_finite()

  claim if leg.visits(circle, from, until) { leg.will_touch(circle, from, until) }
  claim every time: F64 {
    if not leg.visits(circle, from, until) and leg.time <= time and from <= time <= until {
      stays_out(leg.position_at(time), circle)
    }
  }

  time_is_right(leg, circle, leg.time)
  if leg.visits(circle, from, until) and leg.times_inside(circle) is some((enters, _)) {
    time_is_right(leg, circle, max(enters, from))
  }

  prove every time: F64 {
    if not leg.visits(circle, from, until) and leg.time <= time and from <= time <= until {
      stays_out(leg.position_at(time), circle)
    }
  } by {
    time_is_right(leg, circle, time)
  }
}

pub spec fn Leg.will_touch(self, circle: Circle, from: F64, until: F64) -> Bool {
  any time: F64 {
    @time <= time and from <= time <= until and touches(@position_at(time), circle)
  }
}

spec fn Leg.agrees(self, circle: Circle, enters: F64, leaves: F64, time: F64) -> Bool {
  (if enters <= time <= leaves { touches(@position_at(time), circle) })
    and (if time < enters or @time < time <= enters or leaves <= time {
      stays_out(@position_at(time), circle)
    })
}

proof fn time_is_right(leg: Leg, circle: Circle, time: F64) {
  require leg.is_precise_until(time)

  claim if leg.times_inside(circle) is none { stays_out(leg.position_at(time), circle) }
  claim if leg.times_inside(circle) is some((enters, leaves)) {
    leg.time <= enters <= leaves <= latest_time
  }

  claim if leg.times_inside(circle) is some((enters, leaves)) {
    leg.agrees(circle, enters, leaves, time)
  }

  prove -latest_time <= time <= latest_time

  spec traveled = light_speed * (time - leg.time)
  there_and_back(leg.time, time, 0.0)
  crossing_is_right(circle, leg.start, leg.heading, traveled)
  if circle.crossing(leg.start, leg.heading) is some((near, far)) and far > 0.0 {
    there_and_back(leg.time, time, max(near, 0.0))
    there_and_back(leg.time, time, far)
    further_is_later(leg.time, max(near, 0.0), far)
  }
}

// Turning a distance into a time and back changes it very little.
proof fn there_and_back(start: F64, time: F64, distance: F64) {
  require -latest_start <= start <= latest_start,
    -latest_time <= time <= latest_time,
    start <= time <= start + longest_flight
  require 0.0 <= distance <= 2e4

  spec traveled = light_speed * (time - start)
  claim 0.0 <= traveled <= longest_path
  claim if time <= start + distance / light_speed { traveled <= distance + 2e-6 }
  claim if time >= start + distance / light_speed { traveled >= distance - 2e-6 }
}

proof fn further_is_later(start: F64, near: F64, far: F64) {
  require -latest_start <= start <= latest_start, 0.0 <= near <= far <= 2e4

  claim start <= start + near / light_speed <= start + far / light_speed <= latest_time
  claim if near <= 0.0 { start + near / light_speed <= start }
}
