import test_tabs { css, wait }
import ./player { choose_room, counts, fire, heading, open_game, turn }
import ./samples { dreamed }

with test_tabs

test "light doesn't follow the player into another room" {
  tab = open_game()
  fire(tab, 301, 400)
  choose_room(tab, "Grand Complication")
  wait(5s)
  expect heading(tab) == ["Room 12", "Grand Complication"]
  expect counts(tab) == [0, 0, 0, 400] and tab.count(css(".mirror")) == 5
}

test "the rooms with a key follow Grand Complication" {
  tab = open_game()
  choose_room(tab, "Grand Complication")
  fire(tab, 351, 420)
  wait(13s)
  tab.click("Next room")
  expect heading(tab) == ["Room 13", "The Winding Key"]
}

test "the dreams follow the last room, and the tray offers one more than have been filled" {
  tab = open_game()
  choose_room(tab, "The Master Key")
  turn(tab, 8)
  fire(tab, 591, 660)
  wait(15s)
  tab.click("Next room")
  expect heading(tab) == ["Room 19", "Dream No. 1"]

  firing = dreamed(1).firing
  (first_frame, last_frame) = (firing.from / 10 + 1, firing.to / 10 - 1)
  fire(tab, 10 * first_frame + 1, 10 * last_frame)
  wait(12s)
  expect tab.texts(css("h3")) == ["Flawless"]
  tab.click("Rooms")
  expect tab.is_visible("Dream No. 2") and tab.count(css(".tray button")) == 20
}
