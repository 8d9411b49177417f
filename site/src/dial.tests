import test_tabs { css, wait }
import ./player {
  attribute, choose_room, counts, fire, mark, open_game, open_tick_by_tick, rim, shown_notch,
  standings, turn, wait_until,
}

with test_tabs

test "the hand is at III after three seconds" {
  tab = open_game()
  wait(3s)
  expect attribute(tab, ".hand", "transform") == "rotate(0.00)"
}

test "the hand is drawn over the marks and under the light, in play and in the replay" {
  tab = open_game()
  fire(tab, 301, 380)
  expect tab.count(css(".mark ~ .hand ~ .ribbon")) == 1
  wait(5s)
  expect tab.count(css(".mark ~ .hand ~ .wasted ~ .threads ~ .successful")) == 1
}

test "a firing is marked in red, and then in gold or gray" {
  tab = open_game()
  fire(tab, 201, 350)
  expect tab.count(css(".mark")) == 1
  expect attribute(tab, ".mark-traveling", "d") == mark(201, 350)
  wait(6s)
  expect tab.count(css(".mark")) == 2
  expect attribute(tab, ".mark-lost", "d") == mark(201, 296)
  expect attribute(tab, ".mark-collected", "d") == mark(297, 350)
}

test "choosing the present room keeps its notch and its marks, and leaving it clears them" {
  tab = open_tick_by_tick("The Winding Key")
  turn(tab, 3)
  fire(tab, 100, 139)
  wait_until(tab, 600)
  choose_room(tab, "The Winding Key")
  expect counts(tab) == [0, 0, 0, 400] and shown_notch(tab) == 3
  expect rim(tab, "collected") == [mark(100, 139)] and tab.count(css(".mark")) == 1

  choose_room(tab, "The Periscope")
  choose_room(tab, "The Winding Key")
  expect shown_notch(tab) == 0 and tab.count(css(".mark")) == 0 and standings(tab) == ([], [])
}

// From II to IV.
expect arc(200, 400, 100.0) == "M86.6 -50.0A100 100 0 0 1 86.6 50.0"
