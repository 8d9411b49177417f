import test_tabs { css, wait }
import ./player {
  Spot, attribute, clockwise, counts, now, open_game, open_screen, open_tick_by_tick, press,
  shown_notch, shows_hint, wait_until,
}

with test_tabs

test "opening the tray cuts the ribbon and stops the clock" {
  tab = open_game()
  tab.key_down("space")
  wait(500ms)
  hand = attribute(tab, ".hand", "transform")
  tab.click("Rooms")
  wait(10s)
  expect attribute(tab, ".hand", "transform") == hand
  tab.click("Close")
  wait(1s)
  expect counts(tab) == [0, 0, 50, 350] and attribute(tab, ".hand", "transform") != hand
}

test "the help cuts the ribbon, stops the clock and keeps the letter keys from the game" {
  tab = open_tick_by_tick("The Winding Key")
  wait_until(tab, 99)
  tab.key_down("space")
  wait_until(tab, 119)
  tab.press("?")
  tab.key_up("space")
  wait(10s)
  tab.press("d")
  tab.press("h")
  tab.press("escape")
  wait(1s)
  expect now(tab) == 219 and counts(tab) == [0, 0, 20, 380]
  expect shown_notch(tab) == 0 and not shows_hint(tab)

  // That light had locked the key, but now it's free.
  tab.press("s")
  expect tab.is_enabled(clockwise)
  tab.press("?")
  tab.press("d")
  tab.press("escape")
  expect shown_notch(tab) == 0
}

test "a click outside the help closes it, and a second one on the watch fires" {
  set_time_limit(120s)
  tab = open_screen(1280, 800, has_touch: false)
  tab.click("How to play")
  (watch, help) = (tab.bounding_box(css(".board")), tab.bounding_box(css("dialog")))
  spot = Spot { x: (watch.x + help.x) / 2.0, y: watch.y + watch.height / 2.0 }
  expect watch.x < spot.x < help.x
  press(tab, :mouse, spot)
  expect tab.count(css("dialog")) == 0 and counts(tab) == [0, 0, 0, 400]
  wait(100ms)
  press(tab, :mouse, spot, hold: 100ms)
  expect counts(tab) == [0, 0, 10, 390]
}
