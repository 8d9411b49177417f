import test_tabs { BrowserTab, becomes_true, css, wait }
import ./player {
  Pointer, choose_room, clockwise, counts, double_press, fill_first_room, fire, fire_button, lift,
  locked_by_light, middle, open_game, open_screen, press, put_down, shown_lock, shown_notch,
}

with test_tabs

// Something else that the player holds.
type Company = key(Literal) | on(Pointer, Text)

fn hold(tab: BrowserTab, company: Company, is_down: Bool) {
  match company {
    :key(name) => if is_down { tab.key_down(name) } else { tab.key_up(name) }
    :on(pointer, target) => if is_down {
      put_down(tab, pointer, middle(tab, target))
    } else {
      lift(tab, pointer)
    }
  }
}

test "a press turns a free key by one notch, however it overlaps with anything else that's held" {
  set_time_limit(120s)
  (pointer, company) = each(
    (Pointer.finger(1), Company.on(:finger(2), "Hold to hurry")),
    (Pointer.finger(1), Company.on(:finger(2), fire_button)),
    (Pointer.finger(1), Company.on(:finger(2), css("h1"))),
    (Pointer.finger(1), Company.on(:finger(2), "Hint")),
    (Pointer.finger(1), Company.on(:mouse, css(".board"))),
    (Pointer.finger(1), Company.key("space")),
    (Pointer.mouse, Company.on(:finger(2), "Hold to hurry")),
    (Pointer.mouse, Company.on(:finger(2), "Hint")),
    (Pointer.mouse, Company.key("space")),
    (Pointer.mouse, Company.key("right")),
  )
  tab = open_screen(412, 915)
  choose_room(tab, "The Master Key")

  // P and p are the press going down and up, and C and c are its company.
  for order in ["CPpc", "CPcp", "PCpc", "PCcp"] {
    tab.press("s")
    wait(1s)
    for step in order.chars {
      match step {
        'P' => put_down(tab, pointer, middle(tab, clockwise))
        'p' => lift(tab, pointer)
        else => hold(tab, company, is_down: step == 'C')
      }

      wait(50ms)
    }

    expect (order, shown_notch(tab)) == (order, 1)
    tab.press("a")
  }
}

test "turning the key doesn't cut the ribbon, and taps and Enter each turn it once afterward" {
  set_time_limit(120s)
  tab = open_game(has_touch: true)
  choose_room(tab, "The Master Key")
  wait(1s)
  tab.finger_down(fire_button, 40.0, 20.0)
  wait(200ms)
  tab.finger_down(clockwise, 20.0, 20.0, finger: 2)
  tab.finger_up(finger: 2)
  wait(200ms)
  tab.finger_up()
  expect shown_notch(tab) == 1 and counts(tab) == [0, 0, 40, 360]

  // Here the browser does send a click.
  tab.key_down("space")
  tab.tap(clockwise)
  tab.key_up("space")
  expect shown_notch(tab) == 2

  tab.press_in(clockwise, "enter")
  expect shown_notch(tab) == 3
  tab.tap(clockwise)
  expect shown_notch(tab) == 4
}

test "while another finger hurries, taps turn a free key and start over, but leave a locked key" {
  set_time_limit(120s)
  tab = open_screen(412, 915)
  choose_room(tab, "The Winding Key")
  hurry = middle(tab, "Hold to hurry")
  put_down(tab, :finger(1), hurry)
  press(tab, :finger(2), middle(tab, clockwise))
  expect shown_notch(tab) == 1 and tab.attribute("Hold to hurry", "aria-pressed") == "true"
  lift(tab, :finger(1))

  // Only a button that raises the shield counts a double tap once.
  double_press(tab, :finger(1), clockwise)
  expect shown_notch(tab) == 3

  // The tap comes at about tick 260.
  tab.press("s")
  tab.set_frame_rate(100)
  fire(tab, 100, 139)
  tab.set_frame_rate(10)
  put_down(tab, :finger(1), hurry)
  wait(300ms)
  press(tab, :finger(2), middle(tab, clockwise))
  expect shown_notch(tab) == 3 and shown_lock(tab) == locked_by_light
  wait(1s)
  expect shown_notch(tab) == 3 and shown_lock(tab) is none and counts(tab) == [40, 0, 0, 360]
  press(tab, :finger(2), middle(tab, "Start over"))
  expect counts(tab) == [0, 0, 0, 400]
}

test "a press that's down on the key when the lantern opens turns it before light can lock it" {
  set_time_limit(120s)
  tab = open_screen(412, 915)

  // In the second room, that light locks the key at once.
  choose_room(tab, each("The Master Key", "The Winding Key"))
  wait(1s)
  put_down(tab, :finger(1), middle(tab, clockwise))
  wait(100ms)
  put_down(tab, :finger(2), middle(tab, fire_button))
  wait(100ms)
  lift(tab, :finger(1))
  wait(100ms)
  lift(tab, :finger(2))
  expect shown_notch(tab) == 1
  wait(1s)
  expect shown_notch(tab) == 1 and counts(tab) == [0, 0, 20, 380]
}

test "every button answers a tap once while another finger rests on the screen" {
  set_time_limit(120s)
  tab = open_screen(412, 915)
  put_down(tab, :finger(2), middle(tab, css("h1")))
  tap(tab, "Hint")
  expect tab.attribute("Hint", "aria-pressed") == "false"
  tap(tab, "Sound")
  expect tab.attribute("Sound", "aria-pressed") == "true"
  tap(tab, "Sound")
  for opener in ["Rooms", "How to play"] {
    tap(tab, opener)
    expect tab.count(css("dialog")) == 1
    tap(tab, "Close")
    expect tab.count(css("dialog")) == 0
  }

  for (way_on, room) in [("Try again", "The First Mirror"), ("Next room", "The Pendulum")] {
    tab.press("s")
    fill_first_room(tab)
    tap(tab, "Pause the replay")
    expect tab.is_visible("Play the replay")
    tap(tab, way_on)
    expect tab.texts(css("hgroup h2")) == [room] and counts(tab) == [0, 0, 0, 400]
  }

  tap(tab, "Rooms")
  tap(tab, css(".tray button", text: "The Fan"))
  expect tab.texts(css("hgroup h2")) == ["The Fan"]
}

fn tap(tab: BrowserTab, target: Str) {
  press(tab, :finger(1), middle(tab, target))
  wait(500ms)
}

test "a press that slides off the key, or begins while it's locked, never turns it" {
  set_time_limit(120s)
  (pointer, has_company) = (each(Pointer.finger(1), Pointer.mouse), each(false, true))
  tab = open_screen(412, 915)
  choose_room(tab, "The Winding Key")
  if has_company { put_down(tab, :finger(2), middle(tab, "Hold to hurry")) }
  put_down(tab, pointer, middle(tab, clockwise))
  if pointer == :mouse {
    tab.point_at(clockwise, -80.0, 20.0)
  } else {
    tab.finger_move(clockwise, -80.0, 20.0)
  }

  lift(tab, pointer)
  fire(tab, 1, 10)
  expect shown_notch(tab) == 0 and tab.is_disabled(clockwise)

  put_down(tab, pointer, middle(tab, clockwise))
  expect becomes_true(6s, () => tab.is_enabled(clockwise))
  lift(tab, pointer)
  expect shown_notch(tab) == 0
}
