// Light between one bounce and the next.
import ./clockwork { Mirror }
import ./geometry { Circle, Vector, direction, reflect }
import ./room { Lantern }

// In units a tick. Light takes five seconds to cross the room.
pub const light_speed = 1.44

// A straight stretch, which begins at `time`. `mirror` is the one that it leaves, if any.
pub type Leg {
  pub readonly time: F64,
  pub readonly start: Vector,
  pub readonly heading: Vector,
  pub readonly mirror: Int? = none,
}
  // However often it has bounced, light goes no faster and no slower.
  claim @heading.is_direction()

pub fn Leg.new(lantern: Lantern, time: F64) -> Leg {
  Leg { time, start: lantern.mouth(), heading: direction(lantern.aim) }
}

pub fn Leg.bounced(self, mirrors: [Mirror], index: Int, time: F64) -> Leg {
  heading = reflect(@heading, direction(mirrors[index].angle_at(time)))
  Leg { time, start: @position_at(time), heading, mirror: index }
}

pub fn Leg.position_at(self, time: F64) -> Vector {
  @start + @heading * (light_speed * (time - @time))
}

// When the light would enter and leave the circle, if it went straight on.
pub fn Leg.times_inside(self, circle: Circle) -> (F64, F64)? {
  (near, far) = try circle.crossing(@start, @heading)
  if far <= 0.0 { return none }
  (@time + max(near, 0.0) / light_speed, @time + far / light_speed)
}

