import browser
import icons { Icon }
import widgets/shortcuts
import ./board { Board }
import ./controls { Controls }
import ./game
import ./gauges { Gauges }
import ./help { Help, Shortcut }
import ./levers
import ./loupe
import ./notice { NoticeArea }
import ./presses { Button }
import ./replay { Scrubber }
import ./sound { SoundButton }
import ./tray { RoomHeading, Tray }
import ./verdict { Verdict }
import ./winding_key { WindingKey }

type Sheet = tray | help

var sheet: Sheet? = none
var listener = shortcuts.Listener()

fn show(sheet: Sheet?) {
  @sheet = sheet
  game.set_paused(sheet is not none)
}

fn obey(shortcut: Shortcut) {
  match shortcut {
    :turn(way) => game.turn_key(way)
    :start_over => game.start_over()
    :hint => loupe.toggle()
    :tray => show(:tray)
    :help => show(:help)
  }
}

fn press_key(event: KeyEvent) {
  if not event.repeat and @listener.press(event, help.commands) is some(shortcut) {
    return obey(shortcut)
  }

  if game.is_over {
    // A key that's still down from firing mustn't press the button that has just been given the
    // focus.
    if event.repeat and event.key is " " | "Enter" { event.prevent_default() }
    return
  }

  match event.key {
    " " => {
      // Otherwise letting go could press whichever button was last used.
      if document.get_element_by_id("fire") is some(button) { button.focus(prevent_scroll: true) }
      levers.press_key(event, :fire)
    }
    "ArrowRight" => levers.press_key(event, :hurry)
    else => return
  }
}

// The clock doesn't wait for a player who has scrolled down to a button.
task show_watch {
  restart on game.starts, game.is_over

  // Otherwise a reload would go back to where the page was scrolled.
  window.history.scroll_restoration = :manual
  Window.scroll("html", 0, 0)
}

view Page() {
  <main
    class="dark"
    on.keydown={press_key(event)}
    on.keyup={levers.release_key(event)}
    on.pointerup={levers.release(:pointer(event.id))}
    on.pointercancel={levers.release(:pointer(event.id))}
  >
    <h1>"Slow Light " <em>"for a Ruby"</em></h1>
    <NoticeArea/>
    <div class="stage"><Board/></div>
    <div class="panel">
      <RoomHeading/>
      <Gauges/>
      if game.is_over {
        <Verdict/>
        <Scrubber/>
        <WindingKey/>
      } else {
        <Controls/>
      }
      <nav class="tools">
        <Button class="quiet" on.press={show(:tray)}><Icon name={icons.gem}/>"Rooms"</Button>
        <Button class="quiet" on.press={show(:help)}>
          <Icon name={icons.book_open}/>"How to play"
        </Button>
        <SoundButton class="quiet"/>
      </nav>
    </div>
    if @sheet == :tray { <Tray on.close={show(none)}/> }
    if @sheet == :help { <Help on.close={show(none)}/> }
  </main>
}
