import ./samples { play, tested_corner }
import ./tested_room { Firing }

test "a ribbon is marked in runs, and no run gives away a bit's end before it comes" {
  bits = play(tested_corner(), [Firing { from: 1240, to: 1360 }], 1400).bits
  expect marks(bits, 1200) == []
  expect marks(bits, 1299) == [Mark { from: 40, to: 100, state: :traveling }]
  expect marks(bits, 2400) == [
    Mark { from: 40, to: 52, state: :lost },
    Mark { from: 52, to: 149, state: :collected },
    Mark { from: 149, to: 160, state: :lost },
  ]
}

test "a mark runs on past XII, but not across a gap between two ribbons" {
  firings = [Firing { from: 1190, to: 1210 }, Firing { from: 1211, to: 1220 }]
  expect marks(play(tested_corner(), firings, 1220).bits, 2400)
    == [Mark { from: 1190, to: 1210, state: :lost }, Mark { from: 11, to: 20, state: :lost }]
}
