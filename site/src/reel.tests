import ./samples { opened, play, tested_corner }
import ./tested_room { Firing }

test "a replay skips the wait between ribbons, and goes round again" {
  // These end at about 428, 2350 and 3984, and the second is lost.
  firings = [
    Firing { from: 100, to: 140 },
    Firing { from: 1900, to: 1901 },
    Firing { from: 3690, to: 3701 },
  ]
  cut = Reel(play(tested_corner(), firings, 3990))
  expect [60.0, 500.0, 700.0, 3400.0, 4100.0, 4190.0].map(time => cut.next_scene(time))
    == [60.0, 500.0, 1860.0, 3650.0, 4100.0, 60.0]
}

test "every third thread is drawn, starting again with each ribbon and each route" {
  firings = [Firing { from: 100, to: 107 }, Firing { from: 120, to: 121 }]
  bits = play(tested_corner(), firings, 120).bits
  expect thinned(bits).map(bit => bit.fired_at) == [100, 103, 106, 120]

  // The bits from 355 on go by the third mirror, and not the second.
  forked = play(opened(7), [Firing { from: 351, to: 360 }], 360).bits
  expect thinned(forked).map(bit => bit.fired_at) == [351, 354, 355, 358]
}
