import ./model { check_against_model }
import ./samples { opened, play }
import ./thread { follow }

test "each room's tested firing, when it's played, fills the ruby with no waste" {
  place = opened(each(1..=24))
  attempt = play(place, [place.firing], 2000)
  expect attempt.is_over() and attempt.is_ruby_full() and attempt.tally().lost == 0
}

test "each room is tidy, and leaves a fifth of a second for human hands" {
  place = opened(each(1..=24))
  expect place.room.is_tidy()
  expect place.firing.to - place.firing.from >= place.room.capacity + 20
  expect place.firing.from >= 150
}

test "in the first forty rooms, light that's fired at any tick of a round obeys the model" {
  set_time_limit(120s)
  room = opened(each(1..=40)).room
  for tick in 1..=1200 { check_against_model(room, tick) }
}

test "a later room opens too, and its light obeys the model" (beyond: u16, tick: u16) {
  set_time_limit(120s)
  place = opened(41 + Int(beyond))
  expect place.room.is_tidy()
  check_against_model(place.room, tick)
  for tested in place.firing.from..place.firing.to { check_against_model(place.room, tested) }
}

// The different orders in which the bits of a room's tested firing meet its mirrors.
fn routes(number: Int) -> List<List<Int>> {
  place = opened(number)
  var found = List<List<Int>>()
  for tick in place.firing.from..place.firing.to {
    route = follow(place.room, tick).legs.filter_map(leg => leg.mirror)
    if not found.has(route) { found.push(route) }
  }

  found.sorted()
}

test "the light does what each room's advice says" {
  expect routes(4) == [[0, 1]]
  expect routes(5) == [[]]
  expect routes(7) == [[0, 1], [0, 2]]
  expect routes(9) == [[0, 1, 0]]
  expect routes(10) == [[0, 1, 2]]
  expect routes(12) == [[0, 1, 2, 3, 4]]
}

expect open(0) is none

test "a dream is the same each time, and differs from the next" {
  expect opened(13).room == opened(13).room
  expect opened(13).room != opened(16).room
  expect [13, 14, 15].map(number => opened(number).room.mirrors.size) == [2, 3, 4]
}

// Bests are saved by a room's number, so a new layout would inherit a grade that it hadn't earned.
test "the dreams are the ones that players have already been given" {
  firings = [13, 14, 15, 37, 999].map(number => opened(number).firing)
  expect firings.map(it => (it.from, it.to))
    == [(791, 882), (286, 364), (774, 852), (796, 886), (747, 819)]
}

test "a mark on the rim still holds in the next round, and a day later" {
  set_time_limit(120s)
  room = opened(each(1..=24)).room
  for tick in 1..=1200 {
    endings = [0, 1, 7200].map(rounds => follow(room, tick + 1200 * rounds).ending)
    expect endings.all(ending => ending == endings[0])
  }
}
