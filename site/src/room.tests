import ./samples { brass_corner, corner_room }

fn has_space_at(x: F64, y: F64) -> Bool {
  Room { ..corner_room(), onyxes: [Circle { center: Vector(x, y), radius: 20.0 }] }.is_tidy()
}

test "a tidy room keeps a piece twelve units from the wall, the lantern, a mirror and the ruby" {
  expect has_space_at(327.5, 0.0) and not has_space_at(328.5, 0.0)
  expect has_space_at(-239.5, 0.0) and not has_space_at(-240.5, 0.0)
  expect has_space_at(64.5, 0.0) and not has_space_at(63.5, 0.0)
  expect has_space_at(-28.0, 232.5) and not has_space_at(-28.0, 231.5)
}

test "a notch adds 15° to the brass mirror's clockwork, and leaves a silver mirror alone" {
  room = Room { ..corner_room(), mirrors: corner_room().mirrors + brass_corner().mirrors }
  expect room.has_key() and not corner_room().has_key()
  expect room.on_notch(0) == room
  expect room.on_notch(11).mirrors.map(mirror => mirror.angle_at(600.0)) == [90.0, 225.0]
}
