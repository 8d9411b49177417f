import test_tabs { css, role, wait }
import ./player { fill_first_room, fire_button, middle, open_screen, press }

with test_tabs

const sentence = "Your changes couldn't be saved on this device."

test "the notice that a save failed leaves Next room and the red button uncovered" {
  set_time_limit(120s)
  (width, height) = each((375, 553), (1280, 800))
  tab = open_screen(width, height)
  tab.set_storage_full(true)
  fill_first_room(tab)
  expect tab.is_visible(sentence)
  press(tab, :finger(1), middle(tab, "Next room"))
  wait(500ms)
  expect tab.texts(css("hgroup h2")) == ["The Pendulum"]
  expect not tab.bounding_box(role(:alert)).overlaps(tab.bounding_box(fire_button))
  tab.tap("Dismiss")
  expect not tab.is_visible(sentence)
}
