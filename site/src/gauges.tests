import test_tabs { css, wait }
import ./player { attribute, counts, fire, open_game }

with test_tabs

test "the counts always add up, and end with what reached the ruby and what didn't" {
  tab = open_game()
  always(
    () => counts(tab).sum() == 400,
    () => {
      fire(tab, 251, 330)
      wait(6s)
    },
  )

  // The bits before 297 missed.
  expect tab.texts(css(".gauges dt")) == ["Collected", "Lost", "Traveling", "In lantern"]
  expect counts(tab) == [34, 46, 0, 320]
  expect tab.texts(css(".goal span")) == ["The ruby needs 65 bits", "Waste 58%"]
  expect attribute(tab, ".bar .collected", "style").contains(" 8.5%")
  expect attribute(tab, ".bar .lost", "style").contains(" 11.5%")

  // The ruby's radius is 52, so 34 bits of 65 fill it to 2.4 above its middle.
  expect attribute(tab, "#level rect", "y").to_float()?.round_to(1) == -2.4
}

test "holding on empties the lantern" {
  tab = open_game()
  tab.key_down("space")
  wait(4200ms)
  expect counts(tab) == [0, 0, 400, 0]
  expect tab.is_visible("The lantern is empty") and tab.count(css(".lantern.lit")) == 0
}
