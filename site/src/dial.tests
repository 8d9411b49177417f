import test_tabs { css, wait }
import ./player {
  angle, attribute, choose_room, counts, fire, mark, open_game, open_tick_by_tick, rim, shown_notch,
  standings, turn, wait_until,
}

with test_tabs

test "the hand is at III after three seconds" {
  tab = open_game()
  wait(3s)
  expect attribute(tab, ".hand", "transform") == "rotate(0.00)"
}

test "the hand is drawn over the marks and under the light, in play and in the replay" {
  tab = open_game()
  fire(tab, 301, 380)
  expect tab.count(css(".mark ~ .hand ~ .ribbon")) == 1
  wait(5s)
  expect tab.count(css(".mark ~ .hand ~ .wasted ~ .threads ~ .successful")) == 1
}

// From II to IV.
expect arc(200, 400, 100.0) == "M86.6 -50.0A100 100 0 0 1 86.6 50.0"

test "a firing is marked in red, and then in gold or gray" {
  tab = open_game()
  fire(tab, 201, 350)
  expect tab.count(css(".mark")) == 1
  expect attribute(tab, ".mark-traveling", "d") == mark(201, 350)
  wait(6s)
  expect tab.count(css(".mark")) == 2
  expect attribute(tab, ".mark-lost", "d") == mark(201, 296)
  expect attribute(tab, ".mark-collected", "d") == mark(297, 350)
}

test "each notch keeps its own marks, and starting over keeps them all" {
  set_time_limit(120s)
  tab = open_tick_by_tick("The Winding Key")
  turn(tab, 4)
  fire(tab, 100, 149)
  wait_until(tab, 623)
  expect counts(tab) == [0, 50, 0, 350]
  turn(tab, -1)
  expect tab.count(css(".mark")) == 0
  fire(tab, 1300, 1379)
  wait_until(tab, 1800)
  expect counts(tab) == [80, 50, 0, 270] and tab.texts(css("h3")) == ["Cloudy"]
  expect tab.texts(css(".goal span"))[1] == "Waste 39%"

  tab.press("s")
  expect shown_notch(tab) == 3
  expect rim(tab, "collected") == [mark(100, 179)] and rim(tab, "lost") == []
  turn(tab, 1)
  expect rim(tab, "collected") == [] and rim(tab, "lost") == [mark(100, 149)]
  turn(tab, 1)
  expect shown_notch(tab) == 5 and tab.count(css(".mark")) == 0
  expect standings(tab) == (["4"], ["3"])
}

test "a notch shows as tried once light is fired, but as gold only when some has arrived" {
  tab = open_game()
  choose_room(tab, "The Winding Key")
  turn(tab, 3)
  expect standings(tab) == ([], [])
  fire(tab, 271, 320)
  expect standings(tab) == (["3"], [])
  wait(6s)
  expect standings(tab) == ([], ["3"]) and rim(tab, "lost") == [mark(292, 320)]
  expect tab.name_of(css(".notch-gold")) == "Notch 3, gold"
}

test "light marks the notch that it was fired on, wherever the key is when it lands" {
  tab = open_tick_by_tick("The Winding Key")
  turn(tab, 3)
  fire(tab, 100, 139)
  wait_until(tab, 450)
  turn(tab, 1)
  expect shown_notch(tab) == 4 and standings(tab) == (["3"], [])
  wait_until(tab, 524)
  expect counts(tab) == [40, 0, 0, 360] and tab.count(css(".mark")) == 0
  expect standings(tab) == ([], ["3"])
  turn(tab, -1)
  expect rim(tab, "collected") == [mark(100, 139)] and tab.count(css(".mark")) == 1
}

test "a turn in the middle of a hold splits its marks between two notches" {
  tab = open_tick_by_tick("The Master Key")
  wait_until(tab, 99)
  tab.key_down("space")
  wait_until(tab, 150)
  tab.press("d")
  wait_until(tab, 199)
  tab.key_up("space")
  wait_until(tab, 705)
  expect rim(tab, "lost") == [mark(151, 199)] and tab.count(css(".mark")) == 1
  turn(tab, -1)
  expect rim(tab, "lost") == [mark(100, 150)] and tab.count(css(".mark")) == 1
  expect standings(tab) == (["0", "1"], [])
}

test "starting over refills the lantern, turns back the hand and keeps the settled marks" {
  tab = open_game()
  fire(tab, 251, 330)
  fire(tab, 931, 980)
  tab.click("Start over")
  wait(500ms)
  tab.click("Start over")
  expect counts(tab) == [0, 0, 0, 400] and attribute(tab, ".core", "d") == ""
  expect angle(tab, ".hand") == -90.0
  expect tab.count(css(".mark")) == 2 and tab.count(css(".mark-traveling")) == 0
}

test "starting over from a full ruby also marks the light that was still out" {
  tab = open_game()
  fire(tab, 301, 600)
  wait(2s)
  tab.click("Start over")
  expect attribute(tab, ".mark-lost", "d") == mark(412, 600)
}

test "starting over keeps the marks of light that landed after the key had moved on" {
  tab = open_tick_by_tick("The Winding Key")
  turn(tab, 3)
  fire(tab, 100, 139)
  wait_until(tab, 450)
  turn(tab, 1)
  fire(tab, 460, 499)

  // Only the first 13 bits have landed.
  tab.press("s")
  expect shown_notch(tab) == 4 and tab.count(css(".mark")) == 0 and standings(tab) == ([], ["3"])
  turn(tab, -1)
  expect rim(tab, "collected") == [mark(100, 112)] and tab.count(css(".mark")) == 1
}

test "choosing the present room keeps its notch and its marks, and leaving it clears them" {
  tab = open_tick_by_tick("The Winding Key")
  turn(tab, 3)
  fire(tab, 100, 139)
  wait_until(tab, 600)
  choose_room(tab, "The Winding Key")
  expect counts(tab) == [0, 0, 0, 400] and shown_notch(tab) == 3
  expect rim(tab, "collected") == [mark(100, 139)] and tab.count(css(".mark")) == 1

  choose_room(tab, "The Periscope")
  choose_room(tab, "The Winding Key")
  expect shown_notch(tab) == 0 and tab.count(css(".mark")) == 0 and standings(tab) == ([], [])
}

test "leaving for a room without a key also clears the notch and its marks" {
  tab = open_game()
  choose_room(tab, "The Winding Key")
  turn(tab, 4)
  fire(tab, 1, 10)
  wait(6s)
  expect standings(tab) == (["4"], [])
  choose_room(tab, "The First Mirror")
  choose_room(tab, "The Winding Key")
  expect shown_notch(tab) == 0 and standings(tab) == ([], [])
}
