import browser
import icons { Icon }
import ./board { Board }
import ./button { Button }
import ./controls { Controls }
import ./game
import ./gauges { Gauges }
import ./help { Help }
import ./hint
import ./keyboard { Shortcut }
import ./levers
import ./notice { NoticeArea }
import ./replay { Scrubber }
import ./sound { SoundButton }
import ./tray { RoomHeading, Tray }
import ./verdict { Verdict }
import ./winding_key { WindingKey }

type Sheet = tray | help

var sheet: Sheet? = none

fn show(sheet: Sheet?) {
  @sheet = sheet
  game.set_paused(sheet is not none)
}

fn obey(shortcut: Shortcut) {
  match shortcut {
    :turn(way) => game.turn_key(way)
    :start_over => game.start_over()
    :hint => hint.toggle()
    :tray => show(:tray)
    :help => show(:help)
  }
}

// The clock doesn't wait for a player who has scrolled down to a button.
task show_watch {
  restart on game.starts, game.is_over

  // Otherwise a reload would go back to where the page was scrolled.
  window.history.scroll_restoration = :manual
  Window.scroll("html", 0, 0)
}

view Page() {
  <main
    class="dark"
    on.keydown={match keyboard.shortcut_for(event) {
      some(shortcut) => obey(shortcut)
      none => keyboard.press(event)
    }}
    on.keyup={keyboard.release(event)}
    on.pointerup={levers.release(:pointer(event.id))}
    on.pointercancel={levers.release(:pointer(event.id))}
  >
    <h1>"Slow Light " <em>"for a Ruby"</em></h1>
    <NoticeArea/>
    <div class="stage"><Board/></div>
    // A small screen shows these in another order, which app.css gives.
    <div class="panel">
      <RoomHeading/>
      <Gauges/>
      if game.is_over {
        <Verdict/>
        <Scrubber/>
        <WindingKey/>
      } else {
        <Controls/>
      }
      <nav class="tools">
        <Button class="quiet" on.press={show(:tray)}><Icon name={icons.gem}/>"Rooms"</Button>
        <Button class="quiet" on.press={show(:help)}>
          <Icon name={icons.book_open}/>"How to play"
        </Button>
        <SoundButton class="quiet"/>
      </nav>
    </div>
    if @sheet == :tray { <Tray on.close={show(none)}/> }
    if @sheet == :help { <Help on.close={show(none)}/> }
  </main>
}
