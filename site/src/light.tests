import test_tabs { css, wait }
import ./player { attribute, fire, open_game }

with test_tabs

test "the ribbon is drawn from its head back to its tail" {
  tab = open_game()
  expect attribute(tab, ".core", "d") == ""
  fire(tab, 1, 50)
  wait(500ms)

  // The lantern is at (-305.2, -81.8) and aims 30° down. The head is 99 ticks old and the tail 50.
  spine = attribute(tab, ".core", "d")
  expect spine.starts_with("M-181.8 -10.5L") and spine.ends_with("L-242.9 -45.8h0")
}

test "lost light leaves ash, and collected light leaves sparks" {
  tab = open_game()
  fire(tab, 1, 30)
  fire(tab, 331, 360)

  // The first ribbon is sent back, and meets the wall at about 570.
  wait(2400ms)
  expect tab.count(css(".ash")) > 0 and tab.count(css(".spark")) == 0
  wait(1200ms)
  expect tab.count(css(".ash")) == 0 and tab.count(css(".spark")) == 10
}
