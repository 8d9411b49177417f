import ./samples { play, tested_corner }
import ./tested_room { Firing }

test "a ribbon sounds at the lantern, then at the mirror, and then climbs as the ruby fills" {
  bits = play(tested_corner(), [Firing { from: 100, to: 149 }], 200).bits
  var steps = List<Int>()
  for tick in 0..600 by 5 {
    steps += notes(bits, 50, from: tick, to: tick + 5).map(note => note.step)
  }

  expect steps == [0, 0, 0, 0, 3, 3, 3, 3, 5, 6, 7, 9]
}

expect Note { step: 9, volume: 1.0, seconds: 1.0 }.frequency().round() == 880.0
