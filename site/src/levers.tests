import test_tabs { css, wait }
import ./player { angle, counts, fire, fire_button, open_game }

with test_tabs

test "the button and the picture let out light while they're held, wherever they're let go" {
  tab = open_game()
  tab.hover(each(fire_button, css(".board")))
  tab.pointer_down()
  wait(500ms)
  expect tab.count(css(".lantern.lit")) == 1
  tab.hover(css("h1"))
  tab.pointer_up()
  wait(500ms)
  expect counts(tab) == [0, 0, 50, 350] and tab.count(css(".lantern.lit")) == 0
}

test "a right click, which may never be followed by a release, holds nothing" {
  expect grip_of(PointerEvent { id: 4, button: 2 }) is none
  expect grip_of(PointerEvent { id: 4 }) == Grip.pointer(4)
}

test "two holds at once make one ribbon, which the last to let go cuts" {
  tab = open_game()
  tab.hover(fire_button)
  tab.pointer_down()
  fire(tab, 21, 40)
  wait(200ms)
  tab.pointer_up()
  wait(200ms)
  expect counts(tab) == [0, 0, 60, 340]
}

test "a touch that the browser takes away cuts the ribbon" {
  tab = open_game(has_touch: true)
  tab.finger_down(fire_button, 40.0, 20.0)
  wait(300ms)
  tab.cancel_touch()
  wait(300ms)
  expect counts(tab) == [0, 0, 30, 370]
}

test "leaving the tab cuts the ribbon, and the light waits" {
  tab = open_game()
  tab.key_down("space")
  wait(300ms)
  tab.hide()
  wait(1m)
  tab.show()
  wait(500ms)
  expect counts(tab) == [0, 0, 30, 370]
}

test "hurrying runs the clock four times as fast, except while firing" {
  tab = open_game()
  tab.key_down("right")
  wait(500ms)
  expect angle(tab, ".mirror") == 106.0
  fire(tab, 201, 300)
  tab.key_up("right")
  expect counts(tab) == [0, 0, 100, 300]
  tab.hover("Hold to hurry")
  tab.pointer_down()
  wait(1s)
  tab.pointer_up()
  wait(1s)
  expect angle(tab, ".mirror") == 196.0
}

test "the last of the light can be hurried while Space is still down" {
  tab = open_game()
  tab.key_down("space")
  wait(4200ms)
  expect tab.is_visible("The last of the light is still on its way. Hold → to hurry it.")
  expect angle(tab, ".mirror") == 139.0
  tab.key_down("right")
  wait(500ms)
  expect angle(tab, ".mirror") == 169.0
}

test "whatever is held, the clock hurries just when it's asked to and no light is coming out" {
  // These leave the lantern ready, empty, and shut by a full ruby, with light still on its way.
  (first, last, rest) = each((1, 10, 0s), (1, 400, 0s), (301, 600, 1200ms))
  (holds_fire, holds_hurry) = (each(false, true), each(false, true))
  tab = open_game()
  fire(tab, first, last)
  wait(rest)
  if holds_fire { tab.key_down("space") }
  if holds_hurry { tab.key_down("right") }
  (before, left) = (angle(tab, ".mirror"), counts(tab)[3])
  wait(200ms)

  is_hurried = holds_hurry and counts(tab)[3] == left
  expect (angle(tab, ".mirror") - before).round() == (if is_hurried { 12.0 } else { 3.0 })
  expect tab.attribute("Hold to hurry", "aria-pressed") == "{is_hurried}"
}
