import test_tabs { css, wait }
import ./player { angle, attribute, choose_room, fire, open_game, turn }

with test_tabs

// A selector for a part of this room's plan.
fn part(number: Int, selector: Str) -> Text { ".tray button:nth-child({number}) {selector}" }

test "a plan shows its room's lantern, glass and onyxes" {
  tab = open_game()
  tab.click("Rooms")
  expect attribute(tab, part(8, ".lamp"), "transform") == "translate(242.1 -203.1) rotate(169.00)"
  expect attribute(tab, part(8, `[transform="translate(-158.0 -140.0) rotate(62.00)"] .glass`), "d")
    == "M-66 0H66"
  expect ["cx", "cy", "r"].map(name => attribute(tab, part(8, ".black-stone"), name))
    == ["50", "30", "48"]
  expect [1, 3, 12, 18].map(number => tab.count(css(part(number, ".glass")))) == [1, 1, 5, 4]
  expect [1, 3, 12, 18].map(number => tab.count(css(part(number, ".black-stone")))) == [0, 3, 0, 2]
}

test "the tray shows which rooms have a key" {
  tab = open_game()
  tab.click("Rooms")
  for number in 1..=19 {
    keys = if 13 <= number <= 18 { 1 } else { 0 }
    expect [".key-badge", ".keyed"].all(it => tab.count(css(part(number, it))) == keys)
  }
}

test "a plan gives away its notch only once the ruby has been filled" {
  tab = open_game()
  choose_room(tab, "The Winding Key")
  turn(tab, 4)
  tab.click("Rooms")
  expect angle(tab, part(13, ".keyed")) == 90.0
  tab.click("Close")
  fire(tab, 441, 520)
  wait(5s)
  tab.click("Rooms")
  expect angle(tab, part(13, ".keyed")) == 150.0

  // The ruby's lower edge is at about y = -204.
  last_y = attribute(tab, part(13, ".solution"), "d").cut_last(' ').1?.to_float()
  expect last_y is some(y) and -240.0 < y < -200.0
}
