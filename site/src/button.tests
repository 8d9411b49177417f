import test_tabs { BrowserTab, becomes_true, css, wait }
import ./player {
  Pointer, choose_room, clockwise, counts, fill_first_room, fire, fire_button, lift, middle,
  open_screen, press, put_down, shown_notch,
}

with test_tabs

// Something else that the player holds.
type Company = key(Literal) | on(Pointer, Text)

fn hold(tab: BrowserTab, company: Company, is_down: Bool) {
  match company {
    :key(name) => if is_down { tab.key_down(name) } else { tab.key_up(name) }
    :on(pointer, target) => if is_down {
      put_down(tab, pointer, middle(tab, target))
    } else {
      lift(tab, pointer)
    }
  }
}

test "a press turns a free key by one notch, however it overlaps with anything else that's held" {
  set_time_limit(120s)
  (pointer, company) = each(
    (Pointer.finger(1), Company.on(:finger(2), "Hold to hurry")),
    (Pointer.finger(1), Company.on(:finger(2), fire_button)),
    (Pointer.finger(1), Company.on(:finger(2), css("h1"))),
    (Pointer.finger(1), Company.on(:finger(2), "Hint")),
    (Pointer.finger(1), Company.on(:mouse, css(".board"))),
    (Pointer.finger(1), Company.key("space")),
    (Pointer.mouse, Company.on(:finger(2), "Hold to hurry")),
    (Pointer.mouse, Company.on(:finger(2), "Hint")),
    (Pointer.mouse, Company.key("space")),
    (Pointer.mouse, Company.key("right")),
  )
  tab = open_screen(412, 915)
  choose_room(tab, "The Master Key")

  // P and p are the press going down and up, and C and c are its company.
  for order in ["CPpc", "CPcp", "PCpc", "PCcp"] {
    tab.press("s")
    wait(1s)
    for step in order.chars {
      match step {
        'P' => put_down(tab, pointer, middle(tab, clockwise))
        'p' => lift(tab, pointer)
        else => hold(tab, company, is_down: step == 'C')
      }

      wait(50ms)
    }

    expect (order, shown_notch(tab)) == (order, 1)
    tab.press("a")
  }
}

test "every button answers a tap once while another finger rests on the screen" {
  set_time_limit(120s)
  tab = open_screen(412, 915)
  put_down(tab, :finger(2), middle(tab, css("h1")))
  tap(tab, "Hint")
  expect tab.attribute("Hint", "aria-pressed") == "false"
  tap(tab, "Sound")
  expect tab.attribute("Sound", "aria-pressed") == "true"
  tap(tab, "Sound")
  for opener in ["Rooms", "How to play"] {
    tap(tab, opener)
    expect tab.count(css("dialog")) == 1
    tap(tab, "Close")
    expect tab.count(css("dialog")) == 0
  }

  for (way_on, room) in [("Try again", "The First Mirror"), ("Next room", "The Pendulum")] {
    tab.press("s")
    fill_first_room(tab)
    tap(tab, "Pause the replay")
    expect tab.is_visible("Play the replay")
    tap(tab, way_on)
    expect tab.texts(css("hgroup h2")) == [room] and counts(tab) == [0, 0, 0, 400]
  }

  tap(tab, "Rooms")
  tap(tab, css(".tray button", text: "The Fan"))
  expect tab.texts(css("hgroup h2")) == ["The Fan"]
}

fn tap(tab: BrowserTab, target: Str) {
  press(tab, :finger(1), middle(tab, target))
  wait(500ms)
}

test "a press that slides off the key, or begins while it's locked, never turns it" {
  set_time_limit(120s)
  (pointer, has_company) = (each(Pointer.finger(1), Pointer.mouse), each(false, true))
  tab = open_screen(412, 915)
  choose_room(tab, "The Winding Key")
  if has_company { put_down(tab, :finger(2), middle(tab, "Hold to hurry")) }
  put_down(tab, pointer, middle(tab, clockwise))
  if pointer == :mouse {
    tab.point_at(clockwise, -80.0, 20.0)
  } else {
    tab.finger_move(clockwise, -80.0, 20.0)
  }

  lift(tab, pointer)
  fire(tab, 1, 10)
  expect shown_notch(tab) == 0 and tab.is_disabled(clockwise)

  put_down(tab, pointer, middle(tab, clockwise))
  expect becomes_true(6s, () => tab.is_enabled(clockwise))
  lift(tab, pointer)
  expect shown_notch(tab) == 0
}
