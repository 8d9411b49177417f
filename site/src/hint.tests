import test_tabs { becomes_true, css, wait }
import ./player { attribute, choose_room, counts, open_game, shows_hint, turn }

with test_tabs

test "the hint shows the mirror as the light will find it" {
  tab = open_game()
  wait(1s)

  // The pivot is 380 units from the lantern, which is 264 ticks, or 39.6° more of the wheel.
  expect attribute(tab, ".mirror", "transform").contains("rotate(91.0")
  expect attribute(tab, ".phantom", "transform").contains("rotate(130.7")
  expect attribute(tab, ".window", "d") == arc(298, 411, 392.0)
}

test "a player who fires whenever the forecast is gold fills the ruby" {
  tab = open_game()
  expect becomes_true(12s, () => tab.count(css(".forecast.good")) == 1)
  tab.key_down("space")
  expect becomes_true(2s, () => tab.count(css(".forecast.good")) == 0)
  tab.key_up("space")
  wait(6s)
  expect counts(tab) == [111, 9, 0, 280] and tab.count(css(".forecast")) == 0
}

test "after the first room, the hint has to be asked for" {
  tab = open_game()
  choose_room(tab, "The Pendulum")
  expect tab.count(css(".forecast, .window")) == 0
  tab.click("Hint")
  expect tab.count(css(".forecast, .window")) == 2
}

test "the player's choice about the hint holds in every room, until a reload" {
  tab = open_game()
  tab.press("h")
  expect not shows_hint(tab)
  choose_room(tab, "The Pendulum")
  choose_room(tab, "The First Mirror")
  expect not shows_hint(tab)

  tab.press("h")
  choose_room(tab, "The Ratchet")
  expect shows_hint(tab)

  tab.press("h")
  tab.reload()
  expect tab.texts(css("hgroup h2")) == ["The First Mirror"] and shows_hint(tab)
}

test "the hint names the tested notch, and has a gold band only there" {
  tab = open_game()
  choose_room(tab, "The Winding Key")
  expect not tab.has_text(css(".panel"), "notch 4")
  tab.press("h")
  for notch in 0..12 {
    expect tab.is_visible("The key is on notch {notch}. The jeweler tested notch 4.")
    expect tab.has_text(css(".tip"), "Turn the key to notch 4") == (notch != 4)
    expect tab.count(css(".window")) == (if notch == 4 { 1 } else { 0 })
    turn(tab, 1)
  }

  turn(tab, 4)
  expect attribute(tab, ".window", "d") == arc(420, 550, 392.0)
}

test "the hint's dots and its mirror follow the present notch" {
  tab = open_game()
  choose_room(tab, "The Winding Key")
  tab.press("h")
  wait(1s)
  for notch in 0..12 {
    expect tab.count(css(".forecast.good")) == (if notch == 3 { 1 } else { 0 })

    // Light that leaves now arrives at about 325, when the pendulum has swung by 11.9°.
    if notch == 3 {
      expect attribute(tab, ".phantom", "transform").contains("rotate(146.8")
    }

    turn(tab, 1)
  }
}

test "the numerals are drawn over the gold band, with a dark edge" {
  tab = open_game()
  expect tab.texts(css(".window ~ .outlined text"))[3..5] == ["III", "IV"]
  tab.click("Hint")
  expect tab.count(css(".outlined")) == 0
}
