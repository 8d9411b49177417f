import ./clockwork { Mirror, Motion }
import ./geometry { Circle }
import ./model { check_against_model, last_tick_bound_for, seen_from }
import ./room { Lantern }
import ./samples { corner_room, dreamed, motions, open_room, opened }

test "light goes straight until the ruby, an onyx or the wall stops it" {
  direct = follow(open_room(), 7)
  expect direct.ending == :ruby and direct.ends_at.round_to(1) == 107.7

  in_front = Circle { center: Vector(-234.0, 0.0), radius: 10.0 }
  blocked = follow(Room { ..open_room(), onyxes: [in_front] }, 0)
  expect blocked.ending == :onyx and blocked.ends_at.round_to(6) == 50.0

  behind = Circle { center: Vector(0.0, 0.0), radius: 10.0 }
  expect follow(Room { ..open_room(), onyxes: [behind] }, 0).ending == :ruby

  missed = follow(Room { ..corner_room(), mirrors: [] }, 0)
  expect missed.ending == :wall and missed.end().distance_to(Vector(360.0, 0.0)) < 1e-6
}

test "a bit meets the mirror as it lies on arrival, and not as it lay at the firing" {
  thread = follow(corner_room(), 100)
  expect thread.legs.size == 2 and thread.legs[1].time.is_near(300.0, 1e-6)
  expect thread.position_at(350.0).distance_to(Vector(-28.0, 72.0)) < 1e-6
  expect thread.ending == :ruby

  // At 300 the mirror looks just right, but by the time this bit arrives it has turned to 75°.
  late = follow(corner_room(), 300)
  expect late.legs[1].heading.degrees().is_near(150.0, 1e-6) and late.ending == :wall
}

test "a thread is traced from the lantern, by the mirror, to the ruby's edge" {
  thread = follow(corner_room(), 100)
  expect thread.traced(99.0) == []
  expect rounded(thread.traced(200.0)) == [(-316.0, 0.0), (-172.0, 0.0)]
  expect rounded(thread.traced(900.0)) == [(-316.0, 0.0), (-28.0, 0.0), (-28.0, 120.0)]
}

fn rounded(points: [Vector]) -> List<(F64, F64)> { points.map(it => (it.x.round(), it.y.round())) }

test "only the bits in the window reach the ruby, in any round" {
  start = each(0, 1200, 1200 * 7200)
  for tick in 0..1200 {
    expect (follow(corner_room(), start + tick).ending == :ruby) == (52 <= tick <= 148)
  }
}

test "light that's caught between two mirrors fades after twenty seconds" {
  upright = Mirror { pivot: Vector(0.0, 0.0), reach: 20.0, angle: 90.0, motion: :wheel(0) }
  trap = Room {
    ..corner_room(),
    mirrors: [upright, Mirror { ..upright, pivot: Vector(-330.0, 0.0) }],
  }

  expect follow(trap, 30).ending == :faded
  check_against_model(trap, 30)
}

fn crowded_room(twist: F64) -> Room {
  Room {
    lantern: Lantern { bearing: 180.0, aim: 5.0 },
    mirrors: [
      Mirror { pivot: Vector(170.0, 30.0), reach: 80.0, angle: twist, motion: :wheel(-2) },
      Mirror { pivot: Vector(0.0, 0.0), reach: 80.0, angle: 10.0, motion: :wheel(1) },
      Mirror { pivot: Vector(-40.0, 170.0), reach: 80.0, angle: twist, motion: :ratchet(6) },
      Mirror { pivot: Vector(0.0, -170.0), reach: 80.0, angle: twist, motion: :pendulum(30.0, 2) },
    ],
    onyxes: [Circle { center: Vector(130.0, 190.0), radius: 40.0 }],
    ruby: Circle { center: Vector(-170.0, -120.0), radius: 45.0 },
    capacity: 50,
  }
}

test "light bounces only on glass, and passes through nothing" (fired_at: u16, twist: u8) {
  check_against_model(crowded_room(F64(twist)), fired_at)
}

test "a graze that's over within a tick is still a bounce" {
  (nth, tick) = each((3, 501), (9, 76), (25, 885))
  check_against_model(dreamed(nth).room, tick)
}

test "a graze is found even if it's over in three millionths of a second" {
  // The pivot is put where the glass lies across the light's path at 200, and again just after.
  length = each(0.5, 0.01, 0.0003)
  (first, second) = (direction(-1.5), direction(-1.5 + 0.15 * length))
  pivot = Vector(-28.0, 0.0) + first * (1.44 * length * second.y / first.cross(second))
  mirror = Mirror { pivot, reach: 60.0, angle: -31.5, motion: :wheel(1) }
  thread = follow(Room { ..corner_room(), mirrors: [mirror] }, 0)
  expect thread.legs.get(1)?.time.round_to(5) == 200.0
}

test "light that runs exactly along resting glass goes straight on" {
  // The light is in the ring from 158 to 242, and this ratchet rests until 480.
  motion = each(Motion.wheel(0), Motion.ratchet(2))
  pivot = Vector(-28.0, open_room().lantern.mouth().y)
  edge_on = Mirror { pivot, reach: 60.0, angle: 0.0, motion }
  thread = follow(Room { ..corner_room(), mirrors: [edge_on] }, 0)
  expect thread.legs.size == 1 and thread.ending == :wall
}

// For each bounce, whether it left the light on the other side of the glass.
fn overtakings(room: Room, fired_at: Int) -> List<Bool> {
  thread = follow(room, fired_at)
  thread.legs.filter_map(leg => {
    mirror = room.mirrors[try leg.mirror]
    heights = [leg.time - 0.001, leg.time + 0.001].map(
      time => seen_from(mirror, thread.position_at(time), time).1
    )
    some(heights[0] * heights[1] < 0.0)
  })
}

test "a mirror that overtakes the light turns it just as a still one does" {
  // At 200 the light is at (-28, 0), where glass lies at 2°, 50 units from its pivot. The light
  // leaves the glass at 0.05 units a tick, and a wheel's glass comes after it at 0.13.
  (motion, angle, is_overtaken) =
    each((Motion.wheel(0), 2.0, false), (Motion.wheel(1), -28.0, true))
  pivot = Vector(-28.0, 0.0) + direction(2.0) * 50.0
  room = Room { ..corner_room(), mirrors: [Mirror { pivot, reach: 60.0, angle, motion }] }
  bounce = follow(room, 0).legs[1]
  expect bounce.time.is_near(200.0, 1e-6) and bounce.heading.degrees().is_near(4.0, 1e-6)
  expect overtakings(room, 0)[0] == is_overtaken
  check_against_model(room, 0)
}

test "a wheel and a ratchet overtake light in the game's own rooms, and it can still be collected" {
  expect overtakings(opened(1).room, 660) == [true, false, true]
  expect overtakings(opened(8).room, 180) == [true, false]

  place = dreamed(11)
  ticks = List.filled_by(place.firing.to - place.firing.from, i => place.firing.from + i)
  expect ticks.count(tick => overtakings(place.room, tick).has(true)) == 14
}

test "light visits a circle until it has left it, and not if it's turned or stopped short of it" {
  // This bit goes right until 300, and then down until the ruby stops it at 383.3.
  thread = follow(corner_room(), 100)
  ring = corner_room().mirrors[0].ring()
  expect [100.0, 300.0, 341.6].all(time => thread.visits(ring, time))
  expect not thread.visits(ring, 341.7)

  behind_mirror = Circle { center: Vector(150.0, 0.0), radius: 60.0 }
  behind_ruby = Circle { center: Vector(-28.0, 280.0), radius: 60.0 }
  expect not thread.visits(behind_mirror, 100.0) and not thread.visits(behind_ruby, 100.0)
}

test "in each room with a key, all light visits the brass for as long as the model says" {
  set_time_limit(120s)
  room = opened(each(13..=18)).room.on_notch(each(0..12))
  brass = room.mirrors.first_where(it => it.is_brass) else panic("a key sets a brass mirror")
  for tick in 1..=1200 {
    thread = follow(room, tick)
    last = last_tick_bound_for(thread, brass.ring())
    expect thread.visits(brass.ring(), F64(tick)) == (last is not none)
    if last is some(then) {
      expect thread.visits(brass.ring(), F64(then))
      expect not thread.visits(brass.ring(), F64(then + 1))
    }
  }
}
