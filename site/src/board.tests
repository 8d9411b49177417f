import test_tabs { css }
import ./player { attribute, choose_room, open_game }

test "each piece is drawn where the light will meet it, and at its real size" with test_tabs {
  tab = open_game()
  choose_room(tab, "The Escapement")
  expect attribute(tab, ".lantern", "transform") == "translate(242.1 -203.1) rotate(169.00)"
  expect attribute(tab, ".ruby", "transform") == "translate(213.0 202.0) rotate(0.00)"
  expect attribute(tab, "#level rect", "width") == "64"
  expect attribute(tab, `[transform^="translate(50.0 30.0)"] .onyx`, "r") == "47"
  expect tab.count(css(`.mirror rect[width="132"]`)) == 2
}
