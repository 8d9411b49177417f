import ./clockwork { Motion }
import ./room { Lantern }
import ./samples { corner_room, motions, open_room, opened }

test "light goes straight until the ruby, an onyx or the wall stops it" {
  direct = follow(open_room(), 7)
  expect direct.ending == :ruby and direct.ends_at.round_to(1) == 107.7

  in_front = Circle { center: Vector(-234.0, 0.0), radius: 10.0 }
  blocked = follow(Room { ..open_room(), onyxes: [in_front] }, 0)
  expect blocked.ending == :onyx and blocked.ends_at.round_to(6) == 50.0

  behind = Circle { center: Vector(0.0, 0.0), radius: 10.0 }
  expect follow(Room { ..open_room(), onyxes: [behind] }, 0).ending == :ruby

  missed = follow(Room { ..corner_room(), mirrors: [] }, 0)
  expect missed.ending == :wall and missed.end().distance_to(Vector(360.0, 0.0)) < 1e-6
}

test "a bit meets the mirror as it lies on arrival, and not as it lay at the firing" {
  thread = follow(corner_room(), 100)
  expect thread.legs.size == 2 and thread.legs[1].time.is_near(300.0, 1e-6)
  expect thread.position_at(350.0).distance_to(Vector(-28.0, 72.0)) < 1e-6
  expect thread.ending == :ruby

  // At 300 the mirror looks just right, but by the time this bit arrives it has turned to 75°.
  late = follow(corner_room(), 300)
  expect late.legs[1].heading.degrees().is_near(150.0, 1e-6) and late.ending == :wall
}

test "only the bits in the window reach the ruby, in any round" {
  start = each(0, 1200, 1200 * 7200)
  for tick in 0..1200 {
    expect (follow(corner_room(), start + tick).ending == :ruby) == (52 <= tick <= 148)
  }
}

test "light that's caught between two mirrors fades after twenty seconds" {
  upright = Mirror { pivot: Vector(0.0, 0.0), reach: 20.0, angle: 90.0, motion: :wheel(0) }
  trap = Room {
    ..corner_room(),
    mirrors: [upright, Mirror { ..upright, pivot: Vector(-330.0, 0.0) }],
  }

  expect follow(trap, 30).ending == :faded
  check_against_model(trap, 30)
}

fn crowded_room(twist: F64) -> Room {
  Room {
    lantern: Lantern { bearing: 180.0, aim: 5.0 },
    mirrors: [
      Mirror { pivot: Vector(170.0, 30.0), reach: 80.0, angle: twist, motion: :wheel(-2) },
      Mirror { pivot: Vector(0.0, 0.0), reach: 80.0, angle: 10.0, motion: :wheel(1) },
      Mirror { pivot: Vector(-40.0, 170.0), reach: 80.0, angle: twist, motion: :ratchet(6) },
      Mirror { pivot: Vector(0.0, -170.0), reach: 80.0, angle: twist, motion: :pendulum(30.0, 2) },
    ],
    onyxes: [Circle { center: Vector(130.0, 190.0), radius: 40.0 }],
    ruby: Circle { center: Vector(-170.0, -120.0), radius: 45.0 },
    capacity: 50,
  }
}

// A slow model, which creeps along a leg and names the first thing that it runs into. It measures
// the light in each mirror's own frame, and shares no search with `follow`.
fn first_touched(room: Room, leg: Leg, until: F64) -> Text? {
  var time = leg.time + 0.01
  while time < until - 0.01 {
    next = min(time + 0.25, until - 0.01)
    here = leg.position_at(time)
    if here.length() > 360.0 { return "the wall" }
    if here.distance_to(room.ruby.center) < room.ruby.radius { return "the ruby" }
    if room.onyxes.any(onyx => here.distance_to(onyx.center) < onyx.radius) { return "an onyx" }
    for mirror in room.mirrors {
      (along, above) = seen_from(mirror, here, time)
      (next_along, next_above) = seen_from(mirror, leg.position_at(next), next)
      is_in_reach = max(along.abs(), next_along.abs()) < mirror.reach
      if is_in_reach and above * next_above < 0.0 { return "a mirror" }
    }

    time = next
  }

  none
}

// How far a point is along the glass from the pivot, and how far above it.
fn seen_from(mirror: Mirror, point: Vector, time: F64) -> (F64, F64) {
  angle = mirror.angle_at(time).to_radians()
  (x, y) = (point.x - mirror.pivot.x, point.y - mirror.pivot.y)
  (x * angle.cos() + y * angle.sin(), y * angle.cos() - x * angle.sin())
}

test "light bounces only on glass, and passes through nothing" (fired_at: u16, twist: u8) {
  check_against_model(crowded_room(F64(twist)), fired_at)
}

fn check_against_model(room: Room, fired_at: Int) {
  thread = follow(room, fired_at)
  for i, leg in thread.legs {
    until = thread.legs.get(i + 1)?.time else thread.ends_at
    expect leg.time < until
    expect first_touched(room, leg, until) is none

    mirror = room.mirrors[leg.mirror else continue]
    (along, above) = seen_from(mirror, leg.start, leg.time)
    expect along.abs() <= mirror.reach and above.abs() < 1e-6
  }

  stopper = match thread.ending {
    :ruby => room.ruby
    :onyx => room.onyxes[0]
    :wall => wall
    :faded => {
      expect thread.ends_at == F64(fired_at) + 2000.0
      return
    }
  }

  expect thread.end().distance_to(stopper.center).is_near(stopper.radius, 1e-6)
}

test "a graze that's over within a tick is still a bounce" {
  (number, tick) = each((15, 501), (21, 76), (37, 885))
  check_against_model(opened(number).room, tick)
}

test "the light's height over the glass never bends more than the search allows for" {
  motion = motions[each(0..motions.size)]
  mirror = Mirror { pivot: Vector {}, reach: 80.0, angle: 0.0, motion }
  for tick in 0..1200 by 7 {
    for bearing in 0..360 by 30 {
      for aim in 0..360 by 45 {
        leg = Leg {
          time: F64(tick),
          start: direction(F64(bearing)) * 79.8,
          heading: direction(F64(aim)),
        }

        heights = [-0.1, 0.0, 0.1].map(offset => leg.sighting(mirror, leg.time + offset).height)
        expect 100.0 * (heights[0] - 2.0 * heights[1] + heights[2]).abs() <= most_bend(mirror)
      }
    }
  }
}

test "light that runs exactly along resting glass goes straight on" {
  // The light is in the sweep from 158 to 242, and this ratchet rests until 480.
  motion = each(Motion.wheel(0), Motion.ratchet(2))
  pivot = Vector(-28.0, open_room().lantern.mouth().y)
  edge_on = Mirror { pivot, reach: 60.0, angle: 0.0, motion }
  thread = follow(Room { ..corner_room(), mirrors: [edge_on] }, 0)
  expect thread.legs.size == 1 and thread.ending == :wall
}
