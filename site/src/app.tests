import test_tabs { BrowserTab, css, wait }
import ./designs { designs }
import ./player {
  choose_room, counts, double_press, fill_first_room, fire, fire_button, middle, now, open_game,
  open_screen, press, shown_notch,
}

with test_tabs

test "the first room's mirror turns by fifteen degrees a second" {
  tab = open_game()
  expect tab.attribute(css(".mirror"), "transform") == "translate(24.0 108.0) rotate(76.00)"
  wait(2s)
  expect tab.attribute(css(".mirror"), "transform") == "translate(24.0 108.0) rotate(106.00)"
}

test "the watch and its button fit on the screen together" {
  set_time_limit(120s)
  (width, height) = each((360, 640), (820, 1180), (844, 390), (1366, 650))
  tab = open_screen(width, height, has_touch: false)
  expect not tab.overflows_horizontally(css("html"))
  (watch, button) = (tab.bounding_box(css(".board")), tab.bounding_box(fire_button))
  expect not watch.overlaps(button)
  expect max(watch.y + watch.height, button.y + button.height) <= F64(height)
}

test "a phone of 568×320 opens with the red button below the screen, and the watch still fires" {
  set_time_limit(120s)
  tab = open_screen(568, 320)
  expect not is_in_sight(tab, fire_button, 320)
  press(tab, :finger(1), middle(tab, css(".board")), hold: 100ms)
  expect counts(tab) == [0, 0, 10, 390]
}

test "the watch, the fire button and the key's buttons are in sight together" {
  set_time_limit(120s)
  (width, height) = each((360, 640), (844, 390), (1366, 650))
  tab = open_screen(width, height, has_touch: false)
  for design in designs.filter(it => it.room.has_key()) {
    choose_room(tab, design.title)
    expect not tab.overflows_horizontally(css("html"))
    for target in [css(".board"), fire_button, css(".key")] {
      expect is_in_sight(tab, target, height)
    }
  }
}

test "on a phone, the verdict doesn't scroll the replay away" {
  set_time_limit(120s)
  tab = open_screen(360, 640, has_touch: false)
  fire(tab, 301, 380)
  wait(4s)
  expect tab.is_focused("Next room") and tab.bounding_box(css(".board")).y >= 0.0
}

fn is_in_sight(tab: BrowserTab, target: Str, height: Int) -> Bool {
  box = tab.bounding_box(target)
  box.y > -1.0 and box.y + box.height < F64(height) + 1.0
}

test "the whole watch is in sight at a verdict, after it, and in a new room" {
  set_time_limit(120s)
  (width, height) = each((320, 568), (375, 553), (390, 664), (820, 1180), (844, 390), (1366, 650))
  tab = open_screen(width, height, has_touch: false)
  tab.set_frame_rate(4)
  for way_on in ["Try again", "Next room"] {
    fire(tab, 301, 375)
    wait(4s)
    expect is_in_sight(tab, css(".board"), height) and is_in_sight(tab, way_on, height)

    // The player scrolls to the foot of the page.
    tab.focus("Sound")
    tab.click(way_on)
    expect is_in_sight(tab, css(".board"), height) and is_in_sight(tab, fire_button, height)
  }

  choose_room(tab, "The Ratchet")
  expect is_in_sight(tab, css(".board"), height) and is_in_sight(tab, fire_button, height)
}

test "on a phone, starting over brings the whole watch back into sight" {
  set_time_limit(120s)
  (width, height) = each((375, 553), (390, 664))
  tab = open_screen(width, height)
  choose_room(tab, "The Master Key")
  button = tab.bounding_box("Start over")
  scroll_down(tab, button.y + button.height - F64(height))
  double_press(tab, :finger(1), "Start over")
  wait(200ms)
  expect is_in_sight(tab, css(".board"), height)
  expect counts(tab) == [0, 0, 0, 400] and shown_notch(tab) == 0

  scroll_down(tab, 200.0)
  tab.press("s")
  expect is_in_sight(tab, css(".board"), height)
}

test "however an attempt begins, the whole watch is in sight, and stays so when Space fires" {
  set_time_limit(120s)
  (width, height) = each((375, 553), (568, 320), (844, 390))
  tab = open_screen(width, height)
  for way in [
    "Start over", "s", "The First Mirror", "reload", "Try again", "Next room", "The Fan",
  ] {
    if way is "Try again" | "Next room" {
      tab.press("s")
      fill_first_room(tab)
    }

    // The player scrolls to the foot of the page.
    tab.focus("Sound")
    match way {
      "s" => tab.press("s")
      "reload" => tab.reload()
      "The First Mirror" | "The Fan" => choose_room(tab, way)
      else => tab.click(way)
    }

    expect (way, now(tab)) == (way, 0)
    wait(500ms)
    expect (way, is_in_sight(tab, css(".board"), height)) == (way, true)
    fire(tab, 51, 60)
    expect (way, is_in_sight(tab, css(".board"), height)) == (way, true)
  }
}

// Scrolls some of the watch off the screen.
fn scroll_down(tab: BrowserTab, pixels: F64) {
  tab.scroll_by(css("h1"), 0.0, pixels)
  wait(500ms)
  expect tab.bounding_box(css(".board")).y < -1.0
}

test "pressing things at random breaks nothing" {
  set_time_limit(120s)
  tab = open_game()
  tab.run_random_steps(60)
  expect counts(tab).sum() == 400
}
