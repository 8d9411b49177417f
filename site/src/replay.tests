import test_tabs { BrowserTab, becomes_true, css, wait }
import ./geometry { Circle, Vector }
import ./player {
  angle, attribute, choose_room, counts, fire, load_old_save, mark, open_game, open_tick_by_tick,
  rim, shown_notch, standings, turn, wait_until,
}
import ./samples { dreamed }
import ./thread

with test_tabs

// The bits from 251 to 296 are lost, and those from 297 to 380 are collected.
fn finished_game() -> BrowserTab {
  tab = open_game()
  fire(tab, 251, 380)
  wait(5s)
  tab
}

fn beads(tab: BrowserTab, group: Str) -> Int {
  attribute(tab, "{group} .core", "d").bytes.count(letter => letter is 'M' | 'L')
}

// Each gold thread's corners, as in "-305.2 -81.8L24.0 108.0L99.1 9.8".
fn gold_threads(tab: BrowserTab) -> List<Text> {
  drawing = attribute(tab, ".threads", "d")
  drawing.split('M').list()[1..].map(corners => Text(corners))
}

const first_ruby = Circle { center: Vector(130.0, -32.0), radius: 52.0 }
const winding_keys_ruby = Circle { center: Vector(90.0, -240.0), radius: 36.0 }

fn ends_on(corners: Str, ruby: Circle) -> Bool {
  (x, y) = (corners.cut_last('L').1 else "").cut(' ')
  end = Vector(x.to_float() else return false, y?.to_float() else return false)
  end.distance_to(ruby.center).is_near(ruby.radius, 0.1)
}

test "the replay tells the successful light from the wasted" {
  tab = finished_game()
  tab.type("Replay", "500")
  expect beads(tab, ".successful") == 84 and beads(tab, ".wasted") == 46
  expect angle(tab, ".mirror") == 151.0
  expect tab.count(css(".ruby.full")) == 0

  // The score stays as it ended.
  expect counts(tab) == [84, 46, 0, 270]
}

test "each gold thread runs from the lantern to the ruby" {
  tab = finished_game()
  expect tab.count(css(".ruby.full")) == 1
  threads = gold_threads(tab)
  expect threads.size == 84 / 3
  expect threads.all(it => it.starts_with("-305.2 -81.8L") and ends_on(it, first_ruby))
}

test "a lone bit that found its own way to the ruby has its thread drawn" {
  tab = open_game()
  load_old_save(tab, List.filled(20, 0))
  choose_room(tab, "Dream No. 9")

  // In this dream, the bits of 17 and 18 get there by two bounces, and that of 31 by three.
  fire(tab, 11, 40)
  fire(tab, 321, 390)
  expect becomes_true(25s, () => tab.is_visible("Next room"))
  lone = thread.follow(dreamed(9).room, 31)
  expect lone.ending == :ruby and counts(tab)[0] == 73
  expect attribute(tab, ".threads", "d").contains(line(lone.traced(lone.ends_at)))
}

test "seeking pauses the replay, and Play goes on from there" {
  tab = finished_game()
  tab.type("Replay", "300")
  wait(1s)
  expect tab.value("Replay") == "300"
  tab.click("Play the replay")
  wait(1s)
  tab.click("Pause the replay")
  wait(1s)
  expect tab.value("Replay") == "400"
}

test "the replay goes round again, from just before the first bit was fired" {
  tab = finished_game()
  tab.type("Replay", attribute(tab, ".scrubber input", "max"))
  tab.click("Play the replay")
  expect tab.value("Replay") == "211"
  wait(100ms)
  expect tab.value("Replay") == "221"
}

test "a paused replay leaves nothing behind for the next attempt" {
  tab = finished_game()
  tab.type("Replay", "300")
  tab.click("Try again")
  expect tab.count(css(".threads")) == 0
  fire(tab, 311, 390)
  wait(4s)
  expect tab.is_visible("Pause the replay") and tab.count(css(".ruby.full")) == 1
  expect counts(tab) == [80, 0, 0, 320]
}

test "without a key, the rim keeps the finished attempt's marks throughout the replay" {
  tab = finished_game()
  tab.type("Replay", "220")
  expect rim(tab, "lost") == [mark(251, 296)] and rim(tab, "collected") == [mark(297, 380)]
}

test "the replay shows the brass mirror, its notch and the rim as they were" {
  tab = open_tick_by_tick("The Winding Key")
  turn(tab, 3)
  fire(tab, 100, 139)
  wait_until(tab, 600)
  turn(tab, 1)
  fire(tab, 800, 839)
  wait_until(tab, 1220)

  // Both ribbons' threads end on the ruby. Every third one is drawn.
  threads = gold_threads(tab)
  expect threads.size == 2 * 14 and threads.all(it => ends_on(it, winding_keys_ruby))

  tab.type("Replay", "1028")
  expect angle(tab, ".brass").round_to(1) == 140.6
  expect shown_notch(tab) == 4 and standings(tab) == (["4"], ["3"])
  expect rim(tab, "traveling") == [mark(800, 839)] and tab.count(css(".mark")) == 1

  // The first ribbon's threads stay where they were, though the mirror has been turned.
  expect gold_threads(tab)[..14] == threads[..14]

  tab.type("Replay", "600")
  expect shown_notch(tab) == 4 and tab.count(css(".mark")) == 0
  tab.type("Replay", "599")
  expect shown_notch(tab) == 3 and rim(tab, "collected") == [mark(100, 139)]

  tab.type("Replay", "330")
  expect angle(tab, ".brass").round_to(1) == 146.9
  expect shown_notch(tab) == 3 and standings(tab) == (["3"], [])
  expect rim(tab, "traveling") == [mark(100, 139)] and tab.count(css(".mark")) == 1

  // The next attempt starts where the key was left, and not where the replay was.
  tab.click("Try again")
  expect shown_notch(tab) == 4 and standings(tab) == ([], ["3", "4"])
}

test "the replay shows a turn when it happened, with both ribbons that were in the air" {
  set_time_limit(120s)
  tab = open_tick_by_tick("The Winding Key")
  turn(tab, 3)
  fire(tab, 100, 139)
  wait_until(tab, 450)
  turn(tab, 1)
  fire(tab, 460, 499)
  wait_until(tab, 879)

  // The first ribbon has 40 bits in the air, and the second has 11 so far.
  tab.type("Replay", "470")
  expect angle(tab, ".brass").round_to(1) == 157.6
  expect shown_notch(tab) == 4 and rim(tab, "traveling") == [mark(460, 470)]
  ribbons = attribute(tab, ".successful .core", "d")
  expect ribbons.bytes.count(letter => letter == 'M') == 2 and beads(tab, ".successful") == 51

  // The first ribbon lands while the key is on notch 4.
  tab.type("Replay", "524")
  expect standings(tab) == (["4"], ["3"]) and tab.count(css(".mark-collected")) == 0

  for (tick, notch) in [(450, 4), (449, 3)] {
    tab.type("Replay", "{tick}")
    expect shown_notch(tab) == notch and beads(tab, ".successful") == 40
  }

  tab.type("Replay", "330")
  expect angle(tab, ".brass").round_to(1) == 146.9
  expect shown_notch(tab) == 3

  tab.type("Replay", "879")
  threads = gold_threads(tab)
  expect threads.size == 2 * 14 and threads.all(it => ends_on(it, winding_keys_ruby))
  expect tab.count(css(".wasted .ash")) == 0
}
