import ./samples { opened, play, tested_corner }
import ./tested_room { Firing }

test "each hold makes its own strand, with the oldest bit in front" {
  attempt = play(tested_corner(), [Firing { from: 1, to: 21 }, Firing { from: 22, to: 32 }], 51)
  found = strands(attempt.bits, 51.0)
  expect found.map(strand => strand.size) == [20, 10]
  expect found[0][0].position.distance_to(Vector(-244.0, 0.0)) < 1e-6
}

test "a wheel bends a ribbon, and a mirror's edge splits one" {
  bent = play(tested_corner(), [Firing { from: 60, to: 140 }], 300)
  expect strands(bent.bits, 300.0).map(strand => strand.size) == [80]

  two_roads = opened(7)
  torn = play(two_roads, [two_roads.firing], 850)
  expect strands(torn.bits, 850.0).size == 2
}

test "the ribbon has a bead for each bit that's counted as traveling" {
  place = opened(each(1, 7, 12))
  bits = play(place, [Firing { from: 200, to: 600 }], 600).bits
  for now in 0..2000 by 37 {
    expect strands(bits, F64(now) + 0.5).sum(strand => strand.size)
      == ledger.count(bits, now).traveling
  }
}
