import test_tabs { css, wait }
import ./player {
  counts, double_press, fill_first_room, fire, fire_button, middle, open_screen, press,
}

with test_tabs

test "a double tap on Next room doesn't spoil the next grade" {
  set_time_limit(120s)
  tab = open_screen(412, 915)
  fill_first_room(tab)
  double_press(tab, :finger(1), "Next room")
  wait(1s)
  expect tab.texts(css("hgroup h2")) == ["The Pendulum"] and counts(tab) == [0, 0, 0, 400]

  // That was tick 116, and this fires at 373 to 472.
  fire(tab, after: 2560ms, hold: 1s)
  tab.set_frame_rate(5)
  wait(7s)
  expect counts(tab) == [100, 0, 0, 300] and tab.texts(css("h3")) == ["Flawless"]
  expect tab.texts(css(".place")) == ["Room 2 · your best wasted 0%"]
}

test "the second tap on Try again fires nothing while it's held, but the next press does" {
  set_time_limit(120s)
  tab = open_screen(412, 915)
  fill_first_room(tab)
  double_press(tab, :finger(1), "Try again", second_hold: 1s)
  expect counts(tab) == [0, 0, 0, 400]
  press(tab, :finger(1), middle(tab, fire_button), hold: 100ms)
  expect counts(tab) == [0, 0, 10, 390]
}

test "a double click in the tray fires nothing, and Space works straight after Start over" {
  set_time_limit(120s)
  tab = open_screen(1280, 800, has_touch: false)
  tab.click("Rooms")
  double_press(tab, :mouse, css(".tray button", text: "The Fan"))
  expect tab.texts(css("hgroup h2")) == ["The Fan"] and counts(tab) == [0, 0, 0, 400]
  tab.click("Start over")
  fire(tab, after: 0s, hold: 200ms)
  expect counts(tab) == [0, 0, 20, 380]
}
