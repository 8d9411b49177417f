import test_tabs { BoundingBox, BrowserTab, css, role, wait }
import ./player { fill_first_room, fire_button, middle, open_screen, press, put_down }

with test_tabs

const sentence = "Your changes couldn't be saved on this device."

test "the notice that a save failed leaves Next room and the red button uncovered" {
  set_time_limit(120s)
  (width, height) = each((375, 553), (1280, 800))
  tab = open_screen(width, height)
  tab.set_storage_full(true)
  fill_first_room(tab)
  tab.set_frame_rate(1)
  wait(30s)
  expect tab.is_visible(sentence)
  press(tab, :finger(1), middle(tab, "Next room"))
  wait(500ms)
  expect tab.texts(css("hgroup h2")) == ["The Pendulum"]
  expect not tab.bounding_box(role(:alert)).overlaps(tab.bounding_box(fire_button))
  tab.tap("Dismiss")
  expect not tab.is_visible(sentence)
}

// The watch and each button that's on the screen.
fn boxes_in_sight(tab: BrowserTab, height: Int) -> List<BoundingBox> {
  tab.bounding_boxes(css(".board, .panel button"))
    .filter(box => box.y >= 0.0 and box.y + box.height <= F64(height))
}

test "on any screen, the whole notice is in sight, and it takes nothing else out of sight" {
  set_time_limit(120s)
  (width, height) = each((320, 568), (375, 553), (412, 915), (844, 390), (1280, 800))
  tab = open_screen(width, height)
  put_down(tab, :finger(2), middle(tab, css(".board")))
  tab.set_storage_full(true)
  for has_verdict in [false, true] {
    tab.press("s")
    if has_verdict { fill_first_room(tab) } else { tab.click("Sound") }
    if not has_verdict { tab.press("s") }

    notice = tab.bounding_box(css(":has(> [role=alert])"))
    expect notice.y >= 0.0 and notice.y + notice.height <= F64(height)
    expect notice.x >= 0.0 and notice.x + notice.width <= F64(width)
    with_notice = boxes_in_sight(tab, height)
    expect not with_notice.any(box => box.overlaps(notice))

    // A finger is still resting on the screen.
    press(tab, :finger(1), middle(tab, "Dismiss"))
    expect not tab.is_visible(sentence) and boxes_in_sight(tab, height).size == with_notice.size
  }
}
