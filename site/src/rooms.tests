import ./attempt { Attempt }
import ./model { check_against_model }
import ./room { Room }
import ./samples { dreamed, opened, play_on }
import ./thread { follow }

test "each room's tested firing, when it's played, fills the ruby with no waste" {
  place = opened(each(1..=designed_count + 12))
  var attempt = Attempt(place)
  for _ in 0..place.notch { attempt.turn_key(:clockwise) }
  play_on(edit attempt, [place.firing], place.firing.to + 2000)
  expect attempt.is_over() and attempt.is_ruby_full() and attempt.tally().lost == 0
}

test "each room is tidy, and leaves a fifth of a second for human hands" {
  place = opened(each(1..=designed_count + 12))
  expect place.room.is_tidy()
  expect place.firing.to - place.firing.from >= place.room.capacity + 20
  expect place.firing.from >= 150
}

// The room on each notch that it has.
fn settings(room: Room) -> List<Room> {
  if room.has_key() { List.filled_by(12, notch => room.on_notch(notch)) } else { [room] }
}

test "up to Dream No. 28, light that's fired at any tick, on any notch, obeys the model" {
  set_time_limit(120s)
  for room in settings(opened(each(1..=designed_count + 28)).room) {
    for tick in 1..=1200 { check_against_model(room, tick) }
  }
}

test "a later room opens too, and its light obeys the model" (beyond: u16, tick: u16) {
  set_time_limit(120s)
  place = dreamed(29 + Int(beyond))
  expect place.room.is_tidy()
  check_against_model(place.room, tick)
  for tested in place.firing.from..place.firing.to { check_against_model(place.room, tested) }
}

// The different orders in which the bits of a room's tested firing meet its mirrors.
fn routes(number: Int) -> List<List<Int>> {
  place = opened(number)
  var found = List<List<Int>>()
  for tick in place.firing.from..place.firing.to {
    route = follow(place.room.on_notch(place.notch), tick).legs.filter_map(leg => leg.mirror)
    if not found.has(route) { found.push(route) }
  }

  found.sorted()
}

test "the light does what each room's advice says" {
  expect routes(4) == [[0, 1]]
  expect routes(5) == [[]]
  expect routes(7) == [[0, 1], [0, 2]]
  expect routes(9) == [[0, 1, 0]]
  expect routes(10) == [[0, 1, 2]]
  expect routes(12) == [[0, 1, 2, 3, 4]]
  expect routes(14) == [[0, 1]] and routes(15) == [[0, 1]]
  expect routes(16) == [[0, 1, 2]] and routes(17) == [[0, 1, 2]]
  expect routes(18) == [[0, 1, 2, 3]]
}

expect open(0) is none

test "a dream is the same each time, and differs from the next" {
  expect dreamed(1).room == dreamed(1).room
  expect dreamed(1).room != dreamed(4).room
  expect [1, 2, 3].map(nth => dreamed(nth).room.mirrors.size) == [2, 3, 4]
}

// Bests are saved by a room's serial, so a new layout would inherit a grade that it hadn't earned.
test "the dreams are the ones that players have already been given" {
  firings = [1, 2, 3, 25, 987].map(nth => dreamed(nth).firing)
  expect firings.map(it => (it.from, it.to))
    == [(791, 882), (286, 364), (774, 852), (796, 886), (747, 819)]
}

test "a mark on the rim still holds in the next round, and a day later" {
  set_time_limit(120s)
  for room in settings(opened(each(1..=designed_count + 12)).room) {
    for tick in 1..=1200 {
      endings = [0, 1, 7200].map(rounds => follow(room, tick + 1200 * rounds).ending)
      expect endings.all(ending => ending == endings[0])
    }
  }
}

// The runs of a round's firing ticks that reach the ruby, each with both of its ends.
fn windows(room: Room) -> List<(Int, Int)> {
  var found = List<(Int, Int)>()
  for tick in 0..1200 {
    if follow(room, tick).ending != :ruby { continue }
    if found.last()?.1 == tick - 1 {
      found[found.size - 1].1 = tick
    } else {
      found.push((tick, tick))
    }
  }

  found
}

test "in The Winding Key, only notches 3 and 4 reach the ruby" {
  notch = each(0..12)
  found = windows(opened(13).room.on_notch(notch))
  match notch {
    3 => expect found == [(0, 291), (1053, 1199)]
    4 => expect found == [(407, 562), (782, 932)]
    else => expect found == []
  }
}

test "rooms 13 to 18 have one brass mirror each, and no other room has any" {
  number = each(1..=30)
  expect opened(number).room.mirrors.count(it => it.is_brass)
    == (if 13 <= number <= 18 { 1 } else { 0 })
}

// For each notch, how many of a round's firing ticks reach the ruby.
fn chances(number: Int) -> List<Int> {
  settings(opened(number).room).map(room => windows(room).sum(((first, last)) => last + 1 - first))
}

test "no light reaches a ruby on notch 0, and at most four notches let any reach it" {
  set_time_limit(120s)
  number = each(13..=18)
  by_notch = chances(number)
  working = by_notch.count(ticks => ticks > 0)
  expect by_notch[0] == 0 and 1 <= working <= (if number == 18 { 1 } else { 4 })
}

test "each room with a key has fewer chances than the last, less slack, and no fewer mirrors" {
  set_time_limit(120s)
  number = each(14..=18)
  (last, place) = (opened(number - 1), opened(number))
  expect chances(number).sum() < chances(number - 1).sum()
  slack = [last, place].map(it => it.firing.to - it.firing.from - it.room.capacity)
  expect slack[1] < slack[0]
  expect place.room.mirrors.size >= max(2, last.room.mirrors.size)
}

test "the five later rooms start in every quarter, and three meet silver before brass" {
  later = [14, 15, 16, 17, 18]
  expect later.map(number => opened(number).firing.from / 300) == [0, 2, 1, 3, 1]
  expect later.filter(
    number => routes(number).all(it => not opened(number).room.mirrors[it[0]].is_brass)
  ) == [15, 17, 18]
}
