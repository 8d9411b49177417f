import test_tabs { BrowserTab, css, role, wait }
import ./player { choose_room, counts, fire, heading, load_old_save, open_game, turn }

with test_tabs

test "filling a ruby leads on to the next room, where a reload picks up" {
  tab = open_game()
  fire(tab, 301, 400)
  wait(4s)
  tab.click("Next room")
  expect heading(tab) == ["Room 2", "The Pendulum"]
  expect counts(tab) == [0, 0, 0, 400] and tab.count(css(".mark")) == 0
  tab.reload()
  expect heading(tab) == ["Room 2", "The Pendulum"]
  tab.click("Rooms")
  expect tab.count(css(".tray .earned")) == 3 and tab.count(css(".solution")) == 1
  expect tab.count(css(".tray button:first-child .earned")) == 3
}

test "only a better attempt replaces a room's best" {
  set_time_limit(120s)
  tab = open_game()
  for (first, best) in [(101, 66), (281, 14), (201, 14)] {
    fire(tab, first, 400)
    wait(6s)
    expect heading(tab)[0] == "Room 1 · your best wasted {best}%"
    tab.click("Try again")
  }

  tab.click("Rooms")
  expect tab.count(css(".tray .earned")) == 2
}

test "leaving a full ruby early earns the same as waiting for the stray light" {
  tab = open_game()
  fire(tab, 301, 600)
  wait(2s)
  expect tab.is_visible("The ruby is full")
  choose_room(tab, "The Ratchet")
  expect heading(tab)[0] == "Room 3"
  choose_room(tab, "The First Mirror")

  // Of the 300 bits, the 189 after tick 411 were lost.
  expect heading(tab)[0] == "Room 1 · your best wasted 63%"
}

test "a full ruby is kept if the page is reloaded before the stray light lands" {
  tab = open_game()
  fire(tab, 301, 600)
  wait(2s)
  expect tab.is_visible("The ruby is full")
  tab.reload()
  expect heading(tab)[0] == "Room 2"
  choose_room(tab, "The First Mirror")
  expect heading(tab)[0] == "Room 1 · your best wasted 63%"
}

test "an attempt that runs out of light isn't recorded" {
  tab = open_game()
  fire(tab, 401, 800)
  wait(7s)
  expect tab.is_visible("Try again") and not tab.is_visible("Next room")
  expect heading(tab)[0] == "Room 1"
}

test "two tabs that are played at once keep each other's records" {
  first = open_game()
  second = open_game()
  choose_room(second, "The Pendulum")
  fire(first, 301, 380)
  fire(second, 391, 470)
  wait(7s)
  first.reload()
  expect heading(first) == ["Room 3", "The Ratchet"]
}

test "progress that can't be read starts the game afresh, with no notice" {
  tab = open_game()
  tab.store(:local, "progress", "[oops")
  tab.reload()
  expect heading(tab) == ["Room 1", "The First Mirror"]
  expect tab.count(role(:alert)) == 0 and tab.count(css(".notices span")) == 0
}

test "an old save opens on The Winding Key, and its dreams keep their bests" {
  set_time_limit(120s)
  tab = open_game()
  load_old_save(tab, List.filled(12, 9) + [20, 3])
  expect heading(tab) == ["Room 13", "The Winding Key"]
  tab.click("Rooms")
  titles = tab.texts(css(".tray button > span:not(.gems)"))
  tab.click("Close")
  expect titles[11..] == [
    "Grand Complication", "The Winding Key", "The Periscope", "Second Hand", "The Detour",
    "The Go-Between", "The Master Key", "Dream No. 1", "Dream No. 2", "Dream No. 3",
  ]
  expect bests(tab, titles)
    == List.filled(12, some(9)) + List.filled(6, none) + [some(20), some(3), none]

  choose_room(tab, "The Winding Key")
  turn(tab, 4)
  fire(tab, 441, 520)
  wait(5s)
  tab.reload()
  expect heading(tab) == ["Room 14", "The Periscope"]
  expect bests(tab, ["The Winding Key", "Dream No. 1", "Dream No. 2"])
    == [some(0), some(20), some(3)]
}

// Visits each room, and reads its best from the heading.
fn bests(tab: BrowserTab, titles: [Text]) -> List<Int?> {
  var found = List<Int?>()
  for title in titles {
    choose_room(tab, title)
    found.push(heading(tab)[0].cut_text("wasted ").1?.strip_suffix("%")?.to_int())
  }

  found
}
