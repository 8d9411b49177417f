import test_tabs { css, open_tab, wait }

with test_tabs

test "the first room's mirror turns by fifteen degrees a second" {
  tab = open_tab("/")
  expect tab.attribute(css(".mirror"), "transform") == "translate(24.0 108.0) rotate(76.00)"
  tab.set_frame_rate(10)
  wait(2s)
  expect tab.attribute(css(".mirror"), "transform") == "translate(24.0 108.0) rotate(106.00)"
}
