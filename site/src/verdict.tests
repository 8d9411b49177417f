import test_tabs { css, wait }
import ./player { choose_room, counts, fire, fire_button, open_game }

with test_tabs

test "the first room is Flawless if it's played as README.md shows" {
  tab = open_game()
  wait(2s)
  tab.press("s")
  fire(tab, 301, 400)
  wait(4s)
  expect tab.texts(css("h3")) == ["Flawless"] and counts(tab) == [100, 0, 0, 300]
}

test "the verdict goes by the waste" {
  (first, title, gems, tally) = each(
    (301, "Flawless", 3, [100, 0, 0, 300]),
    (281, "Bright", 2, [104, 16, 0, 280]),
    (101, "Cloudy", 1, [104, 196, 0, 100]),
  )
  tab = open_game()
  fire(tab, first, 400)
  wait(6s)
  expect tab.texts(css("h3")) == [title] and counts(tab) == tally
  expect tab.count(css(".verdict .earned")) == gems
}

test "a ruby with waste offers Next room, but a cloudy one gives Try again the focus" {
  (first, title, tally, waste, focused) = each(
    (281, "Bright", [104, 16], "Waste 14%", "Next room"),
    (101, "Cloudy", [104, 196], "Waste 66%", "Try again"),
  )
  tab = open_game()
  fire(tab, first, 400)
  wait(6s)
  expect tab.texts(css("h3")) == [title] and counts(tab)[..2] == tally
  expect tab.texts(css(".goal span"))[1] == waste
  expect tab.is_visible("Next room") and tab.is_focused(focused)
  expect tab.texts(css(".verdict p"))
    == ["Fire only while the hand is on gold. A flawless ruby wastes 5% at most."]
}

test "when all the light is lost in a room with a key, the verdict suggests another notch" {
  tab = open_game()
  choose_room(tab, "The Winding Key")
  fire(tab, 1, 400)
  wait(6s)
  expect tab.texts(css("h3")) == ["Out of light"] and counts(tab) == [0, 400, 0, 0]
  expect tab.texts(css(".verdict p"))
    == ["None of it reached the ruby. Try another notch, or another part of the rim."]
  expect tab.is_focused("Try again") and not tab.is_visible("Next room")
}

test "there's no verdict while light is still traveling" {
  tab = open_game()
  fire(tab, 301, 600)
  wait(2s)
  expect tab.is_visible("The ruby is full") and tab.count(css(".verdict")) == 0
  wait(4s)
  expect tab.count(css(".verdict")) == 1
}

test "running out of light earns nothing, and a key that's still down starts nothing" {
  tab = open_game()
  key = each("space", "enter")
  wait(5s)
  tab.focus(fire_button)
  tab.key_down(key)
  wait(11s)
  tab.key_repeat(key)
  expect tab.texts(css("h3")) == ["Out of light"] and tab.count(css(".verdict .earned")) == 0
  expect tab.has_text(css(".verdict"), "None of it reached the ruby.")
  tab.click("Try again")
  tab.key_repeat(key)
  wait(1s)
  expect counts(tab) == [0, 0, 0, 400]
}
