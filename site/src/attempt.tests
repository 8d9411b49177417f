import ./clockwork { Mirror }
import ./marks { marks }
import ./model { check_against_model, last_tick_bound_for }
import ./room { Room }
import ./samples { opened, play, play_on, tested_brass_corner, tested_corner }
import ./tested_room { Firing }
import ./thread { Thread }

test "holding lets out a bit a tick, and letting go cuts the ribbon" {
  attempt = play(tested_corner(), [Firing { from: 3, to: 6 }, Firing { from: 9, to: 10 }], 20)
  expect attempt.bits.map(bit => bit.fired_at) == [3, 4, 5, 9]
  expect attempt.light_left() == 396 and attempt.tally() == Tally { traveling: 4 }
}

test "the ruby keeps its light from one round to the next" {
  firings = [Firing { from: 100, to: 149 }, Firing { from: 1300, to: 1301 }]
  nearly = play(tested_corner(), firings, 1200)
  expect nearly.tally() == Tally { collected: 49 } and not nearly.is_over()
  expect nearly.score() is none
  full = play(tested_corner(), firings, 2400)
  expect full.is_ruby_full() and full.is_over()
}

test "a full ruby shuts the lantern, but the attempt waits for the light that's still out" {
  firings = [Firing { from: 60, to: 160 }, Firing { from: 450, to: 500 }]
  waiting = play(tested_corner(), firings, 500)
  expect waiting.tally() == Tally { collected: 89, traveling: 11 } and not waiting.is_over()
  expect waiting.score() == 11
  done = play(tested_corner(), firings, 700)
  expect done.tally() == Tally { collected: 89, lost: 11 } and done.is_over()
}

test "the lantern runs dry" {
  attempt = play(tested_corner(), [Firing { from: 140, to: 1100 }], 1100)
  expect attempt.tally() == Tally { collected: 9, lost: 391 }
  expect attempt.is_over() and not attempt.is_ruby_full()
}

test "however the button is pressed, the counts are those of a running total" (
  room: u8,
  holds: List<(u8, u8)>,
) {
  place = opened(1 + Int(room) % 12)
  var presses = List<Bool>()
  for (pause, hold) in holds[..min(holds.size, 6)] {
    presses += List.filled(pause, false) + List.filled(hold, true)
  }

  // The last hold empties the lantern, and no light lasts for more than 2000 ticks after that.
  presses += List.filled(400, true) + List.filled(2000, false)

  var attempt = Attempt(place), out = List<(F64, Bool)>(), left = 400, lost = 0, collected = 0
  var first_score: Int? = none
  for i, is_pressed in presses {
    now = i + 1
    if is_pressed and left > 0 and collected < place.room.capacity {
      thread = follow(place.room, now)
      out.push((thread.ends_at, thread.ending == :ruby))
      left -= 1
    }

    for (ends_at, is_collected) in out {
      if ends_at > F64(now) { continue }
      if is_collected { collected += 1 } else { lost += 1 }
    }

    out.retain(((ends_at, _)) => ends_at > F64(now))
    attempt.tick(is_pressed)
    expect attempt.tally() == Tally { traveling: out.size, lost, collected }
    expect attempt.light_left() == left
    expect attempt.is_over() == (out.is_empty() and (left == 0 or collected >= place.room.capacity))
    if first_score is none { first_score = attempt.score() }
    if attempt.is_over() { break }
  }

  expect attempt.is_over()

  // The score that's saved as the ruby fills is the one that the verdict gives.
  is_full = collected >= place.room.capacity
  expect first_score == (if is_full { some((100 * lost).ceil_div(400 - left)) } else { none })
}

test "the key wraps both ways, and a room without one stays on notch 0" {
  var attempt = Attempt(tested_brass_corner()), keyless = Attempt(tested_corner())
  attempt.turn_key(:back)
  expect attempt.notch() == 11
  attempt.turn_key(:clockwise)
  expect attempt.notch() == 0
  keyless.turn_key(each(Way.all))
  expect keyless.notch() == 0
}

test "one ruby is filled from two notches, and the key's past is kept" {
  var attempt = Attempt(tested_brass_corner(), notch: 2)
  play_on(edit attempt, [Firing { from: 100, to: 130 }], 300)
  attempt.turn_key(:clockwise)
  expect attempt.lock() == Lock.light_bound_for_brass and attempt.notch() == 2

  play_on(edit attempt, [], 600)
  attempt.turn_key(:back)
  play_on(edit attempt, [Firing { from: 1400, to: 1430 }], 1800)
  expect attempt.tally() == Tally { collected: 60 } and attempt.lock() == Lock.ruby_full
  expect [-40, 300, 599, 600, 2000].map(tick => attempt.notch_at(tick)) == [2, 2, 2, 1, 1]
}

test "an empty lantern locks the key, before and after its light lands" {
  var attempt = play(tested_brass_corner(), [Firing { from: 500, to: 900 }], each(900, 2000))
  attempt.turn_key(:clockwise)
  expect attempt.lock() == Lock.lantern_empty and attempt.notch() == 0
}

test "light that has bounced locks the key until it's out of the mirror's ring" {
  // The bit bounces at the pivot at 300, is 60 units below it at 341.7, and lands at 383.3.
  var attempt = Attempt(tested_brass_corner(), notch: 2)
  play_on(edit attempt, [Firing { from: 100, to: 101 }], 341)
  expect attempt.lock() == Lock.light_bound_for_brass
  attempt.tick(false)
  expect attempt.lock() is none and attempt.tally() == Tally { traveling: 1 }
}

test "light that will miss the glass locks the key, since the next notch would be in its way" {
  place = opened(13)
  var attempt = Attempt(place, notch: 5)
  play_on(edit attempt, [Firing { from: 100, to: 101 }], each(100, 200, 320))
  expect [5, 6].map(notch => follow(wound_by_hand(place.room, notch), 100).legs.size) == [1, 2]
  attempt.turn_key(:clockwise)
  expect attempt.lock() == Lock.light_bound_for_brass and attempt.notch() == 5

  play_on(edit attempt, [], 400)
  expect attempt.lock() is none and attempt.tally() == Tally { traveling: 1 }
}

test "light that will come back to the brass locks the key between its two bounces" {
  var attempt = Attempt(opened(15), notch: 2)
  play_on(edit attempt, [Firing { from: 700, to: 701 }], 1366)
  expect attempt.bits[0].thread.legs.map(leg => leg.time.round())
    == [700.0, 1035.0, 1198.0, 1366.0, 1542.0]
  expect attempt.lock() == Lock.light_bound_for_brass
  play_on(edit attempt, [], 1650)
  expect attempt.lock() is none and attempt.tally() == Tally { traveling: 1 }
}

// Each notch adds 15° to the brass mirror. This is kept apart from `Room.on_notch`, which it
// checks.
fn wound_by_hand(room: Room, notch: Int) -> Room {
  mirrors = room.mirrors.map(it => Mirror {
    ..it,
    angle: it.angle + (if it.is_brass { F64(15 * notch) } else { 0.0 }),
  })

  Room { ..room, mirrors }
}

test "however the key and the button are pressed, light meets the mirror as the player saw it" (
  room: u8,
  steps: List<(i8, u8, u8)>,
) {
  set_time_limit(120s)
  place = opened(13 + Int(room) % 6)
  brass = place.room.mirrors.first_where(it => it.is_brass) else panic("a key sets a brass mirror")
  var attempt = Attempt(place), notch = 0, locked_until = -1

  // The notch at each tick, and each bit's firing time, notch and thread.
  var seen = List<Int>(), fired = List<(Int, Int, Thread)>()
  for (presses, hold, pause) in steps[..min(steps.size, 8)] {
    for _ in 0..Int(presses).abs() % 14 {
      attempt.turn_key(if presses > 0 { :clockwise } else { :back })
      if locked_until < seen.size and attempt.can_fire() {
        notch = (notch + (if presses > 0 { 1 } else { 11 })) % 12
      }
    }

    for is_pressed in List.filled(Int(hold) / 2, true) + List.filled(6 * Int(pause), false) {
      seen.push(notch)
      if is_pressed and attempt.can_fire() {
        thread = follow(wound_by_hand(place.room, notch), seen.size)
        fired.push((seen.size, notch, thread))
        if last_tick_bound_for(thread, brass.ring()) is some(last) {
          locked_until = max(locked_until, last)
        }
      }

      attempt.tick(is_pressed)
      expect (attempt.lock() is none) == (locked_until < seen.size and attempt.can_fire())
    }

    expect attempt.notch() == notch
  }

  expect attempt.bits.map(bit => (bit.fired_at, Int(bit.notch), bit.thread)) == fired
  for tick, then in seen { expect attempt.notch_at(tick) == then }
  for (tick, then, thread) in fired {
    if tick % 10 == 0 { check_against_model(wound_by_hand(place.room, then), tick) }
    for leg in thread.legs {
      if leg.mirror is some(index) and place.room.mirrors[index].is_brass {
        expect attempt.notch_at(leg.time.to_int_clamped()) == then
      }
    }
  }

  // The rim has each bit once, on its own notch and with its own fate.
  marked = marks(attempt.bits, Int.max_value()).flat_map(
    mark => List.filled_by(
      mark.to - mark.from,
      i => ((mark.from + i) % 1200, Int(mark.notch), mark.state == :collected),
    )
  )
  expect marked == fired.map(((tick, then, thread)) => (tick % 1200, then, thread.ending == :ruby))
}
