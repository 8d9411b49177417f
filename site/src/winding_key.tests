import test_tabs { BrowserTab, css, wait }
import ./dial { arc }
import ./player {
  attribute, choose_room, counts, fire, open_game, rim, shown_notch, standings, turn,
  visit_winding_key,
}

with test_tabs

const back = "Turn the key back"
const clockwise = "Turn the key clockwise"

// What the page says about the key, if its buttons are dimmed.
fn shown_lock(tab: BrowserTab) -> Text? {
  expect tab.is_disabled(back) == tab.is_disabled(clockwise)
  says = tab.texts(css(".key p")).join("")
  expect says.contains("locked") == tab.is_disabled(back)
  if tab.is_disabled(back) { says } else { none }
}

test "the buttons turn the brass mirror at once, on top of its clockwork" {
  tab = open_game()
  choose_room(tab, "The Winding Key")
  wait(3s)
  expect attribute(tab, ".brass", "transform") == "translate(0.0 10.0) rotate(102.00)"
  tab.click(clockwise)
  expect shown_notch(tab) == 1 and attribute(tab, ".brass", "transform").ends_with("rotate(117.00)")
  tab.click(back)
  tab.click(back)
  expect shown_notch(tab) == 11
    and attribute(tab, ".brass", "transform").ends_with("rotate(267.00)")
  wait(3s)
  expect attribute(tab, ".brass", "transform").ends_with("rotate(255.00)")
  expect counts(tab) == [0, 0, 0, 400]
}

test "case 2: the key wraps, and a press while light is traveling is ignored" {
  var visit = visit_winding_key()
  tab = visit.tab
  expect shown_notch(tab) == 0
  tab.press("a")
  expect shown_notch(tab) == 11
  tab.press("d")
  expect shown_notch(tab) == 0

  visit.fire(100, 199)
  visit.wait_until(300)
  tab.press("d")
  expect shown_notch(tab) == 0 and shown_lock(tab) == "The key is locked while light is traveling."
  visit.wait_until(671)
  expect counts(tab) == [0, 100, 0, 300] and shown_notch(tab) == 0 and shown_lock(tab) is none
}

test "case 3: one ruby is filled from two notches, and the key stays locked until starting over" {
  var visit = visit_winding_key()
  tab = visit.tab
  turn(tab, 3)
  visit.fire(100, 139)
  visit.wait_until(523)
  expect shown_lock(tab) is not none
  visit.wait_until(524)
  expect shown_lock(tab) is none and counts(tab) == [40, 0, 0, 360]

  visit.wait_until(600)
  turn(tab, 1)
  visit.fire(800, 839)
  visit.wait_until(1210)
  expect not tab.is_visible("The ruby is full")
  visit.wait_until(1211)
  expect tab.is_visible("The ruby is full")
  visit.wait_until(1219)
  expect tab.count(css(".verdict")) == 0
  visit.wait_until(1220)
  expect tab.texts(css("h3")) == ["Flawless"] and counts(tab) == [80, 0, 0, 320]

  tab.press("d")
  expect shown_lock(tab) == "The key is locked, since the ruby is full."
  tab.click("Try again")
  expect shown_notch(tab) == 4 and shown_lock(tab) is none
}

test "an empty lantern locks the key, and says so" {
  tab = open_game()
  choose_room(tab, "The Winding Key")
  fire(tab, after: 0s, hold: 4s)
  expect shown_lock(tab) == "The key is locked, since the lantern is empty."
  wait(6s)
  tab.press("d")
  expect shown_lock(tab) == "The key is locked, since the lantern is empty."
  tab.click("Try again")
  expect shown_notch(tab) == 0
}

test "a key that's held down through the lock doesn't turn when the lock opens" {
  tab = open_game()
  choose_room(tab, "The Winding Key")
  fire(tab, after: 0s, hold: 100ms)
  tab.key_down("d")
  wait(6s)
  tab.key_repeat("d")
  expect shown_notch(tab) == 0 and shown_lock(tab) is none
}

test "case 5: each notch keeps its own marks, and starting over keeps them all" {
  var visit = visit_winding_key()
  tab = visit.tab
  turn(tab, 4)
  visit.fire(100, 149)
  visit.wait_until(623)
  expect counts(tab) == [0, 50, 0, 350]
  turn(tab, -1)
  expect tab.count(css(".mark")) == 0
  visit.fire(1300, 1379)
  visit.wait_until(1800)
  expect counts(tab) == [80, 50, 0, 270] and tab.texts(css("h3")) == ["Cloudy"]
  expect tab.texts(css(".goal span"))[1] == "Waste 39%"

  tab.press("s")
  expect shown_notch(tab) == 3
  expect rim(tab, "collected") == [arc(100, 180, 374.0)] and rim(tab, "lost") == []
  turn(tab, 1)
  expect rim(tab, "collected") == [] and rim(tab, "lost") == [arc(100, 150, 374.0)]
  turn(tab, 1)
  expect shown_notch(tab) == 5 and tab.count(css(".mark")) == 0
  expect standings(tab) == (["4"], ["3"])
}

test "a notch shows as tried once light is fired, but as gold only when some has arrived" {
  tab = open_game()
  choose_room(tab, "The Winding Key")
  turn(tab, 3)
  expect standings(tab) == ([], [])
  fire(tab, after: 2700ms, hold: 500ms)
  expect standings(tab) == (["3"], [])
  wait(6s)
  expect standings(tab) == ([], ["3"]) and rim(tab, "lost") == [arc(292, 321, 374.0)]
  expect tab.name_of(css(".notch-gold")) == "Notch 3, gold"
}
