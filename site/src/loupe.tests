import test_tabs { becomes_true, css, wait }
import ./player { attribute, choose_room, counts, open_game }

with test_tabs

test "the hint shows the mirror as the light will find it" {
  tab = open_game()
  wait(1s)

  // The pivot is 380 units from the lantern, which is 264 ticks, or 39.6° more of the wheel.
  expect attribute(tab, ".mirror", "transform").contains("rotate(91.0")
  expect attribute(tab, ".phantom", "transform").contains("rotate(130.7")
  expect attribute(tab, ".window", "d") == arc(298, 411, 392.0)
}

test "a player who fires whenever the forecast is gold fills the ruby" {
  tab = open_game()
  expect becomes_true(12s, () => tab.count(css(".forecast.good")) == 1)
  tab.key_down("space")
  expect becomes_true(2s, () => tab.count(css(".forecast.good")) == 0)
  tab.key_up("space")
  wait(6s)
  expect counts(tab) == [111, 9, 0, 280] and tab.count(css(".forecast")) == 0
}

test "after the first room, the hint has to be asked for" {
  tab = open_game()
  choose_room(tab, "The Pendulum")
  expect tab.count(css(".forecast, .window")) == 0
  tab.click("Hint")
  expect tab.count(css(".forecast, .window")) == 2

  // Space fires, and doesn't press the button that was last clicked.
  tab.press("space")
  expect tab.attribute("Hint", "aria-pressed") == "true"
}
