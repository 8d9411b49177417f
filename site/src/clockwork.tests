import ./samples { motions }

fn turns_at(motion: Motion, times: [F64]) -> List<F64> {
  times.map(time => motion.turn_at(time).round_to(6))
}

test "a wheel turns steadily, either way" {
  expect turns_at(:wheel(1), [0.0, 100.0, 600.0]) == [0.0, 15.0, 90.0]
  expect turns_at(:wheel(-2), [50.0, 1200.0]) == [-15.0, -360.0]
}

test "a pendulum swings to each side and back" {
  expect turns_at(:pendulum(20.0, 2), [0.0, 50.0, 150.0, 450.0]) == [0.0, 10.0, 20.0, -20.0]
}

test "a ratchet rests, and then jumps" {
  expect turns_at(:ratchet(6), [0.0, 160.0, 180.0, 200.0, 350.0]) == [0.0, 0.0, 15.0, 30.0, 30.0]
  expect turns_at(:ratchet(-6), [160.0, 180.0, 200.0]) == [0.0, -15.0, -30.0]
}

test "every mirror lies the same way a round later" (time: u16) {
  motion = each(Motion.wheel(-1), Motion.pendulum(25.0, 3), Motion.ratchet(5), Motion.ratchet(-8))
  before = direction(motion.turn_at(F64(time)))
  after = direction(motion.turn_at(F64(time) + 1200.0))
  expect before.cross(after).abs() < 1e-9
}

test "a motion reaches its limits, and never passes them" {
  motion = motions[each(0..motions.size)]
  angles = List.filled_by(12_002, tenth => motion.turn_at(F64(tenth) / 10.0).to_radians())
  speeds = List.filled_by(12_001, i => 10.0 * (angles[i + 1] - angles[i]))
  accelerations = List.filled_by(12_000, i => 10.0 * (speeds[i + 1] - speeds[i]))
  for (measured, limit) in [(speeds, motion.limits().0), (accelerations, motion.limits().1)] {
    expect measured.all(it => it.abs() <= limit + 1e-11)
    expect measured.any(it => it.abs() >= 0.99 * limit)
  }
}
