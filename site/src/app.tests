import test_tabs { BrowserTab, css, wait }
import ./designs { designs }
import ./player {
  choose_room, counts, fill_first_room, fire, fire_button, is_in_sight, middle, now, open_game,
  open_screen, press,
}

with test_tabs

test "a room opens with the watch, the red button and any key in sight together" {
  set_time_limit(120s)
  (width, height) = each((360, 640), (820, 1180), (844, 390), (1366, 650))
  tab = open_screen(width, height, has_touch: false)
  for design in [designs[0]] + designs.filter(it => it.room.has_key()) {
    if design.room.has_key() {
      choose_room(tab, design.title)
      expect is_in_sight(tab, css(".key"), height)
    }

    expect not tab.overflows_horizontally(css("html"))
    expect is_in_sight(tab, css(".board"), height) and is_in_sight(tab, fire_button, height)
    expect not tab.bounding_box(css(".board")).overlaps(tab.bounding_box(fire_button))
  }
}

test "a phone of 568×320 opens with the red button below the screen, and the watch still fires" {
  set_time_limit(120s)
  tab = open_screen(568, 320)
  expect not is_in_sight(tab, fire_button, 320)
  press(tab, :finger(1), middle(tab, css(".board")), hold: 100ms)
  expect counts(tab) == [0, 0, 10, 390]
}

test "a verdict comes with its buttons and the whole watch in sight" {
  set_time_limit(120s)
  (width, height) =
    each((320, 568), (360, 640), (375, 553), (390, 664), (820, 1180), (844, 390), (1366, 650))
  tab = open_screen(width, height, has_touch: false)
  fill_first_room(tab)
  expect tab.is_focused("Next room")
  for target in [css(".board"), "Try again", "Next room"] {
    expect is_in_sight(tab, target, height)
  }
}

test "however an attempt begins, the whole watch is in sight, and stays so when Space fires" {
  set_time_limit(120s)
  (width, height, has_touch) = each(
    (320, 568, false),
    (375, 553, false),
    (390, 664, false),
    (820, 1180, false),
    (844, 390, false),
    (1366, 650, false),
    (375, 553, true),
    (390, 664, true),
    (568, 320, true),
    (844, 390, true),
  )
  tab = open_screen(width, height, has_touch)
  for way in [
    "Start over", "The First Mirror", "reload", "Try again", "Next room", "The Master Key", "s",
  ] {
    if way is "Try again" | "Next room" {
      tab.press("s")
      fill_first_room(tab)
    }

    // The player scrolls to the foot of the page.
    tab.focus("Sound")
    match way {
      "s" => tab.press("s")
      "reload" => tab.reload()
      "The First Mirror" | "The Master Key" => choose_room(tab, way)
      else => tab.click(way)
    }

    expect (way, now(tab), is_in_sight(tab, css(".board"), height)) == (way, 0, true)

    // The red button is in sight too, on all but the one phone above.
    if height > 320 {
      expect (way, is_in_sight(tab, fire_button, height)) == (way, true)
    }

    wait(500ms)
    expect (way, is_in_sight(tab, css(".board"), height)) == (way, true)
    fire(tab, 51, 60)
    expect (way, is_in_sight(tab, css(".board"), height)) == (way, true)
  }
}

// These parts of the panel, from the top down.
fn from_the_top(tab: BrowserTab, parts: [Text]) -> List<Text> {
  parts.sorted_by(part => tab.bounding_box(css(".panel > {part}")).y)
}

test "on a small screen, the controls and the verdict come before the gauges" {
  set_time_limit(120s)
  (width, height, is_small) =
    each((375, 553, true), (820, 1180, true), (1366, 620, true), (1366, 621, false))
  tab = open_screen(width, height, has_touch: false)
  choose_room(tab, "The Winding Key")
  playing: List<Text> = if is_small {
    ["hgroup", ".fire", ".key", ".gauges", "div.tools", ".tip", "nav"]
  } else {
    ["hgroup", ".gauges", ".fire", ".key", "div.tools", ".tip", "nav"]
  }

  expect from_the_top(tab, playing.reversed()) == playing

  tab.set_frame_rate(4)
  fire(tab, 1, 400)
  wait(6s)
  over: List<Text> = if is_small {
    [".verdict", ".scrubber", "hgroup", ".key", ".gauges", "nav"]
  } else {
    ["hgroup", ".gauges", ".verdict", ".scrubber", ".key", "nav"]
  }

  expect from_the_top(tab, over.reversed()) == over
}

test "pressing things at random breaks nothing" {
  set_time_limit(120s)
  tab = open_game()
  tab.run_random_steps(60)
  expect counts(tab).sum() == 400
}
