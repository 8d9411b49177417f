import ./samples { brass_corner, corner_room, open_room }

fn passes(room: Room, from: Int, to: Int) -> Bool { try_out(room, Firing { from, to }) is not none }

test "a room passes only if every bit of the firing reaches the ruby" {
  expect passes(corner_room(), 52, 149)
  expect not passes(corner_room(), 51, 149)
  expect not passes(corner_room(), 52, 150)
  expect not passes(Room { ..corner_room(), mirrors: [] }, 52, 149)
}

test "the firing has to fill the ruby, and to be one that a player could make" {
  expect passes(open_room(), 1, 51) and not passes(open_room(), 1, 50)
  expect passes(open_room(), 1, 401) and not passes(open_room(), 1, 402)
  expect not passes(open_room(), 0, 60)
  expect not passes(Room { ..open_room(), capacity: 0 }, 1, 2)
}

test "a room with a key passes only on the notch that its firing works on" {
  notch = each(0..12)
  passed = try_out(brass_corner(), Firing { from: 52, to: 149 }, notch: notch)
  expect passed?.notch == (if notch == 2 { some(2) } else { none })
}
