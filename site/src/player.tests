// Steps that the page tests share. In the first room, the bits that are fired from tick 297 to 411
// reach the ruby, about 350 ticks later, and it takes 65 of them to fill it.
import test_tabs { BrowserTab, css, open_blank_tab, wait }
import ./dial { arc }

pub const fire_button = "Hold to let out light"
pub const clockwise = "Turn the key clockwise"
pub const back = "Turn the key back"

// At ten frames a second, each frame is exactly ten ticks. The sound is off, since the simulated
// browser has none, and a test that needs Chromium is much slower.
pub fn open_game(has_touch: Bool = false) -> BrowserTab {
  tab = open_blank_tab()
  if has_touch { tab.add_touch_screen() }
  tab.store(:local, "sound", "false")
  tab.visit("/")
  tab.set_frame_rate(10)
  tab
}

pub fn open_screen(width: Int, height: Int, has_touch: Bool = true) -> BrowserTab {
  tab = open_game(has_touch)
  tab.resize(width, height)
  tab
}

// Here each frame is one tick, for a test whose ticks aren't multiples of ten.
pub fn open_tick_by_tick(title: Str) -> BrowserTab {
  tab = open_game()
  tab.set_frame_rate(100)
  choose_room(tab, title)
  tab
}

// The tick that the watch shows. Its hand starts at XII, and turns by 0.3° in a tick.
pub fn now(tab: BrowserTab) -> Int {
  ((angle(tab, ".hand") + 90.0) / 0.3).round().to_int_clamped()
}

// This counts on the clock's usual pace, so it's no use while hurrying.
pub fn wait_until(tab: BrowserTab, tick: Int) {
  expect now(tab) <= tick
  wait(10ms * (tick - now(tab)))
}

// Holds Space for both of these ticks, and all those between. The first has to begin a frame, and
// the last has to end one.
pub fn fire(tab: BrowserTab, first: Int, last: Int) {
  wait_until(tab, first - 1)
  expect now(tab) == first - 1
  tab.key_down("space")
  wait(10ms * (last + 1 - first))
  tab.key_up("space")
}

pub fn fill_first_room(tab: BrowserTab) {
  tab.set_frame_rate(5)
  fire(tab, 301, 380)
  wait(4s)
  expect tab.texts(css("h3")) == ["Flawless"]
  tab.set_frame_rate(10)
}

// The numbers of bits that are collected, lost, traveling and in the lantern.
pub fn counts(tab: BrowserTab) -> List<Int> {
  tab.texts(css(".gauges dd")).map(text => text.to_int() else panic("{text} isn't a count"))
}

// The line with the room's number and its best, and then its title.
pub fn heading(tab: BrowserTab) -> List<Text> { tab.texts(css(".place, hgroup h2")) }

pub fn attribute(tab: BrowserTab, selector: Str, name: Str) -> Text {
  tab.attribute(css(selector), name) else panic("{selector} has no {name}")
}

// In degrees, from a transform such as "translate(0 10) rotate(90)".
pub fn angle(tab: BrowserTab, selector: Str) -> F64 {
  degrees = attribute(tab, selector, "transform").cut_last('(').1?.strip_suffix(")")
  degrees?.to_float() else panic("{selector} has no angle")
}

// This uses a key, since two clicks in no time would be a double click, and need Chromium.
pub fn choose_room(tab: BrowserTab, title: Str) {
  tab.click("Rooms")
  tab.press_in(css(".tray button", text: title), "enter")
  expect now(tab) == 0
}

// A place on the screen, which stays put when the page scrolls or changes under it.
pub data Spot { x: F64, y: F64 }

pub fn middle(tab: BrowserTab, target: Str) -> Spot {
  box = tab.bounding_box(target)
  Spot { x: box.x + box.width / 2.0, y: box.y + box.height / 2.0 }
}

// Whether all of it is on a screen of this height.
pub fn is_in_sight(tab: BrowserTab, target: Str, height: Int) -> Bool {
  box = tab.bounding_box(target)
  box.y >= 0.0 and box.y + box.height <= F64(height)
}

pub type Pointer = mouse | finger(Int)

pub fn put_down(tab: BrowserTab, pointer: Pointer, spot: Spot) {
  front = css(if tab.count(css("dialog")) > 0 { "dialog" } else { "html" })
  box = tab.bounding_box(front)
  (x, y) = (spot.x - box.x, spot.y - box.y)
  match pointer {
    :finger(finger) => tab.finger_down(front, x, y, finger)
    :mouse => {
      tab.point_at(front, x, y)
      tab.pointer_down()
    }
  }
}

pub fn lift(tab: BrowserTab, pointer: Pointer) {
  match pointer {
    :finger(finger) => tab.finger_up(finger)
    :mouse => tab.pointer_up()
  }
}

pub fn press(tab: BrowserTab, pointer: Pointer, spot: Spot, hold: Duration = 60ms) {
  put_down(tab, pointer, spot)
  wait(hold)
  lift(tab, pointer)
}

pub fn double_press(tab: BrowserTab, pointer: Pointer, target: Str, second_hold: Duration = 60ms) {
  spot = middle(tab, target)
  press(tab, pointer, spot)
  wait(100ms)
  press(tab, pointer, spot, hold: second_hold)
}

// Reloads with these bests in the first rooms, as they were saved when Dream No. 1 was room 13.
pub fn load_old_save(tab: BrowserTab, wastes: [Int]) {
  records = List.filled_by(wastes.size, i => "\{\"room\":{i + 1},\"waste\":{wastes[i]}}")
  tab.store(:local, "progress", "\{\"records\":[{records.join(",")}]}")
  tab.reload()
}

// Whether the hint is on, which its button and the watch have to agree about.
pub fn shows_hint(tab: BrowserTab) -> Bool {
  is_drawn = tab.count(css(".forecast")) == 1
  expect tab.attribute("Hint", "aria-pressed") == "{is_drawn}"
  is_drawn
}

pub fn turn(tab: BrowserTab, notches: Int) {
  for _ in 0..notches.abs() {
    tab.press(if notches > 0 { "d" } else { "a" })
  }
}

// The notch that the brass mirror shows, which the row of notches has to agree with.
pub fn shown_notch(tab: BrowserTab) -> Int {
  on_mirror = tab.texts(css(".winder text"))
  expect tab.texts(css(`.key [aria-current="true"]`)) == on_mirror
  on_mirror.first()?.to_int() else panic("the mirror shows no notch")
}

pub const locked_by_light =
  "The key is locked while light is on its way to the brass mirror, or passing it."

// What the page says about the key, if its buttons are dimmed.
pub fn shown_lock(tab: BrowserTab) -> Text? {
  expect tab.is_disabled(back) == tab.is_disabled(clockwise)
  says = tab.texts(css(".key p")).join("")
  expect says.contains("locked") == tab.is_disabled(back)
  if tab.is_disabled(back) { says } else { none }
}

// The arc of a mark on the rim for both of these ticks, and all those between.
pub fn mark(first: Int, last: Int) -> Text { arc(first, last + 1, 374.0) }

// The arcs of the rim's marks that are in this state.
pub fn rim(tab: BrowserTab, state: Str) -> List<Text> {
  List
    .filled_by(tab.count(css(".room > *")), i => ".room > .mark-{state}:nth-child({i + 1})")
    .filter_map(selector => if tab.count(css(selector)) == 1 {
      attribute(tab, selector, "d")
    } else {
      none
    })
}

// The notches that show as tried with no gold, and those that show as gold.
pub fn standings(tab: BrowserTab) -> (List<Text>, List<Text>) {
  (tab.texts(css(".notch-tried")), tab.texts(css(".notch-gold")))
}
