import ./samples { play, tested_corner }
import ./tested_room { Firing }

test "holding lets out a bit a tick, and letting go cuts the ribbon" {
  attempt = play(tested_corner(), [Firing { from: 3, to: 6 }, Firing { from: 9, to: 10 }], 20)
  expect attempt.bits.map(bit => bit.fired_at) == [3, 4, 5, 9]
  expect attempt.light_left() == 396 and attempt.tally() == Tally { traveling: 4 }
}

test "the ruby keeps its light from one round to the next" {
  firings = [Firing { from: 100, to: 149 }, Firing { from: 1300, to: 1301 }]
  nearly = play(tested_corner(), firings, 1200)
  expect nearly.tally() == Tally { collected: 49 } and not nearly.is_over()
  full = play(tested_corner(), firings, 2400)
  expect full.is_ruby_full() and full.is_over()
}

test "a full ruby shuts the lantern, but the attempt waits for the light that's still out" {
  firings = [Firing { from: 60, to: 160 }, Firing { from: 450, to: 500 }]
  waiting = play(tested_corner(), firings, 500)
  expect waiting.tally() == Tally { collected: 89, traveling: 11 } and not waiting.is_over()
  done = play(tested_corner(), firings, 700)
  expect done.tally() == Tally { collected: 89, lost: 11 } and done.is_over()
}

test "the lantern runs dry" {
  attempt = play(tested_corner(), [Firing { from: 140, to: 1100 }], 1100)
  expect attempt.tally() == Tally { collected: 9, lost: 391 }
  expect attempt.is_over() and not attempt.is_ruby_full()
}
