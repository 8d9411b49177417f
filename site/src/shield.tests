import test_tabs { BrowserTab, css, wait }
import ./player {
  Pointer, Spot, attribute, choose_room, counts, double_press, fill_first_room, fire, fire_button,
  is_in_sight, lift, middle, open_screen, press, put_down, shown_notch,
}

with test_tabs

test "a double tap on Next room doesn't spoil the next grade" {
  set_time_limit(120s)
  tab = open_screen(412, 915)
  fill_first_room(tab)
  tab.set_frame_rate(25)
  double_press(tab, :finger(1), "Next room")
  wait(1s)
  expect tab.texts(css("hgroup h2")) == ["The Pendulum"] and counts(tab) == [0, 0, 0, 400]

  fire(tab, 373, 472)
  tab.set_frame_rate(5)
  wait(7s)
  expect counts(tab) == [100, 0, 0, 300] and tab.texts(css("h3")) == ["Flawless"]
  expect tab.texts(css(".place")) == ["Room 2 · your best wasted 0%"]
}

test "the second tap on Try again fires nothing while it's held, but the next press does" {
  set_time_limit(120s)
  tab = open_screen(412, 915)
  fill_first_room(tab)
  double_press(tab, :finger(1), "Try again", second_hold: 1s)
  expect counts(tab) == [0, 0, 0, 400]
  press(tab, :finger(1), middle(tab, fire_button), hold: 100ms)
  expect counts(tab) == [0, 0, 10, 390]
}

test "a double click in the tray fires nothing, and Space works straight after Start over" {
  set_time_limit(120s)
  tab = open_screen(1280, 800, has_touch: false)
  tab.set_frame_rate(100)
  tab.click("Rooms")
  double_press(tab, :mouse, css(".tray button", text: "The Fan"))
  expect tab.texts(css("hgroup h2")) == ["The Fan"] and counts(tab) == [0, 0, 0, 400]
  tab.click("Start over")
  fire(tab, 1, 20)
  expect counts(tab) == [0, 0, 20, 380]
}

test "a double tap on Start over counts once, though the page scrolls up under the finger" {
  set_time_limit(120s)
  (width, height) = each((375, 553), (390, 664))
  tab = open_screen(width, height)
  choose_room(tab, "The Master Key")
  button = tab.bounding_box("Start over")
  tab.scroll_by(css("h1"), 0.0, button.y + button.height - F64(height))
  wait(500ms)
  expect tab.bounding_box(css(".board")).y < -1.0
  double_press(tab, :finger(1), "Start over")
  wait(200ms)
  expect is_in_sight(tab, css(".board"), height)
  expect counts(tab) == [0, 0, 0, 400] and shown_notch(tab) == 0
}

// All that the page says, with the state of each button, and the time on the watch.
fn seen(tab: BrowserTab) -> (Text, Text) { (tab.screen(), attribute(tab, ".hand", "transform")) }

// Gets to where this button can be pressed, and returns its target.
fn reach(tab: BrowserTab, button: Str) -> Text {
  tab.press("s")
  match button {
    "Next room" | "Try again" => {
      choose_room(tab, "The First Mirror")
      fill_first_room(tab)
    }
    "Start over" => choose_room(tab, "The Master Key")
    "Close the help" => tab.press("?")
    else => tab.press("r")
  }

  target = match button {
    "Next room" | "Try again" | "Start over" => button
    "Close the help" | "Close the tray" => "Close"
    else => css(".tray button", text: button)
  }

  tab.hover(target)
  wait(500ms)
  target
}

test "a doubled press that puts the watch in play does just what a single one does" {
  set_time_limit(120s)
  (width, height, pointer) = each((375, 553, Pointer.finger(1)), (1280, 800, Pointer.mouse))
  button = each(
    "Next room",
    "Try again",
    "Start over",
    "The Fan",
    "The Master Key",
    "Close the tray",
    "Close the help",
  )
  tab = open_screen(width, height, has_touch: pointer != :mouse)
  var outcomes = List<(Text, Text)>()

  // The first run has no second press. In the others it's on the same spot, or 39 pixels from it.
  for slip in [none, some(0.0), some(-39.0), some(39.0)] {
    spot = middle(tab, reach(tab, button))
    press(tab, pointer, spot, hold: 50ms)
    wait(350ms)
    second = slip.map(it => Spot { ..spot, y: (spot.y + it).clamp(1.0, F64(height - 1)) })
    if second is some(at) { put_down(tab, pointer, at) }
    wait(500ms)
    if second is not none { lift(tab, pointer) }
    wait(100ms)
    outcomes.push(seen(tab))
  }

  for outcome in outcomes { expect outcome == outcomes[0] }
}

test "a press is ignored just when it begins within 0.4 seconds and 40 pixels of Start over" {
  set_time_limit(120s)
  pointer = each(Pointer.finger(1), Pointer.mouse)
  tab = open_screen(412, 915, has_touch: pointer != :mouse)
  for (delay, right, down, works) in [
    (0ms, 39.0, 0.0, false),
    (0ms, 41.0, 0.0, true),
    (390ms, 39.0, 0.0, false),
    (410ms, 39.0, 0.0, true),
    (100ms, 36.0, 16.0, false),
    (100ms, 37.0, 18.0, true),
  ] {
    // The second press is on Hint, which is next to it.
    box = tab.bounding_box("Start over")
    spot = Spot { x: (box.x + box.width).round() - 12.0, y: box.y.round() + 12.0 }
    hint = tab.attribute("Hint", "aria-pressed")
    press(tab, pointer, spot)
    wait(delay)
    press(tab, pointer, Spot { x: spot.x + right, y: spot.y + down })
    expect (tab.attribute("Hint", "aria-pressed") != hint) == works
    wait(600ms)
  }

  press(tab, pointer, middle(tab, "Start over"))
  press(tab, pointer, middle(tab, css(".board")), hold: 100ms)
  expect counts(tab) == [0, 0, 10, 390]
}
