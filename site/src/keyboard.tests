import test_tabs { css, role, wait }
import ./player {
  back, choose_room, clockwise, counts, fill_first_room, fire, fire_button, open_game, shown_lock,
  shown_notch, shows_hint, wait_until,
}

with test_tabs

test "each key in the help does what it says" {
  tab = open_game()
  fire(tab, 1, 100)
  tab.press("s")
  expect counts(tab) == [0, 0, 0, 400]
  tab.press("h")
  expect tab.attribute("Hint", "aria-pressed") == "false"
  tab.press("r")
  expect tab.is_visible(role(:dialog, "The jeweler's tray"))
  tab.press("escape")
  tab.press("?")
  expect tab.is_visible(role(:dialog, "The jeweler's dream"))
  expect tab.is_visible("Some rooms have a key.") and tab.is_visible("Turn the key a notch back")
  tab.press("escape")
  fire(tab, 11, 30)
  expect counts(tab) == [0, 0, 20, 380]
}

test "the letter keys need a Latin layout" {
  (latin, russian) = (KeyEvent { key: "d", code: "KeyD" }, KeyEvent { key: "в", code: "KeyD" })
  var fresh = shortcuts.Listener()
  expect fresh.press(latin, commands) == Shortcut.turn(:clockwise)
  expect fresh.press(russian, commands) is none
}

test "Space and Enter both hold the button" {
  tab = open_game()
  key = each("space", "enter")
  tab.focus(fire_button)
  tab.key_down(key)
  wait(200ms)
  tab.key_repeat(key)
  wait(100ms)
  tab.key_up(key)
  wait(500ms)
  expect counts(tab) == [0, 0, 30, 370]
}

test "during an attempt Space fires, whichever of the panel's buttons has the focus" {
  tab = open_game()
  choose_room(tab, "The Master Key")
  wait_until(tab, 100)
  tab.focus(
    each(clockwise, back, "Hold to hurry", "Start over", "Hint", "Rooms", "How to play", "Sound")
  )
  fire(tab, 101, 120)
  expect counts(tab) == [0, 0, 20, 380] and tab.is_focused(fire_button)
  expect shown_notch(tab) == 0 and not shows_hint(tab) and tab.count(css("dialog")) == 0
  expect tab.attribute("Sound", "aria-pressed") == "false"
}

test "Space doesn't press the button that was last clicked" {
  tab = open_game()
  choose_room(tab, "The Pendulum")
  tab.click("Hint")
  tab.press("space")
  expect shows_hint(tab)
}

test "Space fires nothing while Ctrl, Alt or Meta is down" {
  tab = open_game()
  for i, modifier in ["ctrl", "alt", "meta"] {
    tab.key_down(modifier)
    fire(tab, 20 * i + 1, 20 * i + 20)
    tab.key_up(modifier)
    expect (modifier, counts(tab)) == (modifier, [0, 0, 0, 400])
  }

  fire(tab, 61, 80)
  expect counts(tab) == [0, 0, 20, 380]
}

test "at a verdict Space presses the focused button, and a second Space fires at once" {
  tab = open_game()
  fill_first_room(tab)
  tab.press("space")
  expect tab.texts(css("hgroup h2")) == ["The Pendulum"]
  fire(tab, 1, 20)
  expect counts(tab) == [0, 0, 20, 380]
}

test "holding D through a lock doesn't turn the key when the lock opens" {
  tab = open_game()
  choose_room(tab, "The Winding Key")
  fire(tab, 1, 10)
  tab.key_down("d")
  wait(6s)
  tab.key_repeat("d")
  expect shown_notch(tab) == 0 and shown_lock(tab) is none
}
