import test_tabs { css, open_tab, wait }
import ./player { fire, open_game }

with test_tabs

test "sound stays off once it's turned off" {
  tab = open_tab("/")
  expect tab.attribute("Sound", "aria-pressed") == "true"
  tab.click("Sound")
  tab.reload()
  expect tab.attribute("Sound", "aria-pressed") == "false"
}

test "a room can be played through with the sound on" {
  set_time_limit(120s)
  tab = open_game()
  tab.click("Sound")
  fire(tab, 301, 400)
  wait(4s)
  expect tab.texts(css("h3")) == ["Flawless"]
}
