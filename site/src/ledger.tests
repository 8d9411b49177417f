import ./samples { corner_room }
import ./thread { follow }

test "a bit is traveling from its firing until its end" {
  // The first ends on the ruby at 383.3, and the second on the wall at 1149.2.
  bits = [
    Bit { fired_at: 100, thread: follow(corner_room(), 100) },
    Bit { fired_at: 700, thread: follow(corner_room(), 700) },
  ]
  expect count(bits, 99) == Tally {}
  expect count(bits, 100) == Tally { traveling: 1 }
  expect count(bits, 383) == Tally { traveling: 1 }
  expect count(bits, 384) == Tally { collected: 1 }
  expect count(bits, 1149) == Tally { traveling: 1, collected: 1 }
  expect count(bits, 1150) == Tally { lost: 1, collected: 1 }
}

test "waste is rounded up" {
  expect Tally {}.waste() == 0
  expect Tally { collected: 399, lost: 1 }.waste() == 1
  expect Tally { collected: 95, lost: 5 }.waste() == 5
  expect Tally { collected: 94, lost: 5 }.waste() == 6
  expect Tally { lost: 3 }.waste() == 100
}

expect [0, 5, 6, 35, 36, 99].map(waste => grade(waste).gems) == [3, 3, 2, 2, 1, 1]
