import test_tabs { css, wait }
import ./player {
  angle, attribute, back, choose_room, clockwise, counts, fire, locked_by_light, mark, open_game,
  open_screen, open_tick_by_tick, rim, shown_lock, shown_notch, turn, wait_until,
}

with test_tabs

test "the buttons turn the brass mirror at once, on top of its clockwork" {
  tab = open_game()
  choose_room(tab, "The Winding Key")
  wait(3s)
  expect attribute(tab, ".brass", "transform") == "translate(0.0 10.0) rotate(102.00)"
  tab.click(clockwise)
  expect shown_notch(tab) == 1 and angle(tab, ".brass") == 117.0
  tab.click(back)
  tab.click(back)
  expect shown_notch(tab) == 11 and angle(tab, ".brass") == 267.0
  wait(3s)
  expect angle(tab, ".brass") == 255.0
  expect counts(tab) == [0, 0, 0, 400]
}

test "A and D turn the key, which wraps both ways" {
  tab = open_game()
  choose_room(tab, "The Winding Key")
  expect shown_notch(tab) == 0
  tab.press("a")
  expect shown_notch(tab) == 11
  tab.press("d")
  expect shown_notch(tab) == 0
}

test "a room without a key draws none, and A and D do nothing there" {
  tab = open_game()

  // The notch of the room that's left mustn't come along either.
  choose_room(tab, "The Winding Key")
  tab.press("h")
  turn(tab, 4)
  choose_room(tab, "The First Mirror")
  before = attribute(tab, ".mirror", "transform")
  for key in ["a", "d", "d"] {
    tab.press(key)
    expect attribute(tab, ".mirror", "transform") == before and tab.count(css(".window")) == 1
  }

  expect tab.count(css(".key, .winder, .brass")) == 0
}

test "one ruby is filled from two notches, and the key stays locked until starting over" {
  tab = open_tick_by_tick("The Winding Key")
  turn(tab, 3)
  fire(tab, 100, 139)
  wait_until(tab, 523)
  expect shown_lock(tab) is none and counts(tab) == [39, 0, 1, 360]
  wait_until(tab, 524)
  expect shown_lock(tab) is none and counts(tab) == [40, 0, 0, 360]

  wait_until(tab, 600)
  turn(tab, 1)
  fire(tab, 800, 839)
  wait_until(tab, 1210)
  expect not tab.is_visible("The ruby is full")
  wait_until(tab, 1211)
  expect tab.is_visible("The ruby is full")
  wait_until(tab, 1219)
  expect tab.count(css(".verdict")) == 0
  wait_until(tab, 1220)
  expect tab.texts(css("h3")) == ["Flawless"] and counts(tab) == [80, 0, 0, 320]

  tab.press("d")
  expect shown_lock(tab) == "The key is locked, since the ruby is full."
  tab.click("Try again")
  expect shown_notch(tab) == 4 and shown_lock(tab) is none
}

test "a second ribbon is fired on a new notch while the first is in the air" {
  set_time_limit(120s)
  tab = open_tick_by_tick("The Winding Key")
  turn(tab, 3)
  fire(tab, 100, 139)
  wait_until(tab, 450)
  turn(tab, 1)
  fire(tab, 460, 499)
  expect counts(tab) == [13, 0, 67, 320]
  expect rim(tab, "traveling") == [mark(460, 499)] and tab.count(css(".mark")) == 1
  wait_until(tab, 600)
  expect shown_lock(tab) == locked_by_light

  wait_until(tab, 868)
  expect not tab.is_visible("The ruby is full")
  wait_until(tab, 869)
  expect tab.is_visible("The ruby is full")
  wait_until(tab, 878)
  expect tab.count(css(".verdict")) == 0
  wait_until(tab, 879)
  expect tab.texts(css("h3")) == ["Flawless"] and counts(tab) == [80, 0, 0, 320]
}

test "a press while light is bound for the brass is ignored, and isn't kept for later" {
  tab = open_tick_by_tick("The Winding Key")
  fire(tab, 100, 199)
  wait_until(tab, 300)
  tab.press("d")
  expect shown_notch(tab) == 0 and shown_lock(tab) == locked_by_light
  wait_until(tab, 671)
  expect counts(tab) == [0, 100, 0, 300] and shown_notch(tab) == 0 and shown_lock(tab) is none
}

test "the key is free once the light is past the brass" {
  tab = open_tick_by_tick("The Winding Key")
  turn(tab, 3)
  fire(tab, 100, 139)
  wait_until(tab, 300)
  tab.press("d")
  expect shown_lock(tab) == locked_by_light and shown_notch(tab) == 3
  wait_until(tab, 450)
  expect shown_lock(tab) is none and shown_notch(tab) == 3 and counts(tab) == [0, 0, 40, 360]
  turn(tab, 1)
  expect shown_notch(tab) == 4
}

test "the key is free while light that's past the brass has another mirror ahead of it" {
  set_time_limit(120s)
  tab = open_tick_by_tick("The Periscope")
  turn(tab, 9)
  fire(tab, 190, 229)
  wait_until(tab, 320)
  expect shown_lock(tab) == locked_by_light
  wait_until(tab, 500)
  expect shown_lock(tab) is none and counts(tab) == [0, 0, 40, 360]
  turn(tab, 1)
  wait_until(tab, 782)
  expect shown_notch(tab) == 10 and counts(tab) == [40, 0, 0, 360]
}

test "light that's bound elsewhere leaves the key free, even while the lantern is open" {
  set_time_limit(120s)
  tab = open_tick_by_tick("The Master Key")
  wait_until(tab, 99)
  tab.key_down("space")
  for tick in 100..=705 {
    wait_until(tab, tick)
    if tick == 150 { tab.press("d") }
    if tick == 199 { tab.key_up("space") }
    expect not tab.is_disabled(clockwise)
  }

  expect shown_notch(tab) == 1 and counts(tab) == [0, 100, 0, 300]
}

test "light that's on its way to the brass by other mirrors locks the key" {
  set_time_limit(120s)
  tab = open_tick_by_tick("The Master Key")
  turn(tab, 8)
  fire(tab, 587, 626)
  for tick in [700, 1250] {
    wait_until(tab, tick)
    expect shown_lock(tab) == locked_by_light
  }

  wait_until(tab, 1450)
  expect shown_lock(tab) is none and counts(tab) == [0, 0, 40, 360]
  wait_until(tab, 1908)
  expect counts(tab) == [40, 0, 0, 360]
}

test "an empty lantern locks the key, and says so" {
  tab = open_game()
  choose_room(tab, "The Winding Key")
  fire(tab, 1, 400)
  expect shown_lock(tab) == "The key is locked, since the lantern is empty."
  wait(6s)
  tab.press("d")
  expect shown_lock(tab) == "The key is locked, since the lantern is empty."
  tab.click("Try again")
  expect shown_notch(tab) == 0
}

test "an empty lantern or a full ruby locks the key, though all the light is past the brass" {
  set_time_limit(120s)
  tab = open_tick_by_tick("The Winding Key")
  fire(tab, 1, 400)
  wait_until(tab, 750)
  tab.press("d")
  expect counts(tab) == [0, 279, 121, 0] and shown_notch(tab) == 0
  expect shown_lock(tab) == "The key is locked, since the lantern is empty."

  tab.press("s")
  turn(tab, 3)
  fire(tab, 100, 199)
  wait_until(tab, 560)
  tab.press("d")
  expect counts(tab) == [80, 0, 20, 300] and shown_notch(tab) == 3
  expect shown_lock(tab) == "The key is locked, since the ruby is full."
}

test "the reason for a lock doesn't move the buttons below it" {
  set_time_limit(120s)
  (width, height) = each((320, 568), (1366, 650))
  tab = open_screen(width, height, has_touch: false)
  choose_room(tab, "The Winding Key")
  before = tab.bounding_box("Hold to hurry").y
  fire(tab, 1, 10)
  expect shown_lock(tab) == locked_by_light
  expect tab.bounding_box("Hold to hurry").y.is_near(before, 0.1)
}
