import test_tabs { css, wait }
import ./player { attribute, choose_room, open_game }

with test_tabs

test "each piece is drawn where the light will meet it, and at its real size" {
  tab = open_game()
  choose_room(tab, "The Escapement")
  expect attribute(tab, ".lantern", "transform") == "translate(242.1 -203.1) rotate(169.00)"
  expect attribute(tab, ".ruby", "transform") == "translate(213.0 202.0) rotate(0.00)"
  expect attribute(tab, "#level rect", "width") == "64"
  expect attribute(tab, `[transform^="translate(50.0 30.0)"] .onyx`, "r") == "47"
  expect tab.count(css(`.mirror rect[width="132"]`)) == 2
}

test "the first room's mirror turns by fifteen degrees a second" {
  tab = open_game()
  expect tab.attribute(css(".mirror"), "transform") == "translate(24.0 108.0) rotate(76.00)"
  wait(2s)
  expect tab.attribute(css(".mirror"), "transform") == "translate(24.0 108.0) rotate(106.00)"
}
