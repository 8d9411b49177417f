import icons { Icon }
import ./board { Board }
import ./controls { Controls }
import ./game
import ./gauges { Gauges }
import ./levers
import ./replay { Scrubber }
import ./tray { RoomHeading, Tray }
import ./verdict { Verdict }

type Sheet = tray

var sheet: Sheet? = none

fn show(sheet: Sheet?) {
  @sheet = sheet
  game.set_paused(sheet is not none)
}

fn press_key(event: KeyEvent) {
  if game.is_over {
    // A key that's still down from firing mustn't press the button that has just been given the
    // focus.
    if event.repeat and event.key is " " | "Enter" { event.prevent_default() }
    return
  }

  match event.key {
    " " => levers.press_key(event, :fire)
    "ArrowRight" => levers.press_key(event, :hurry)
    else => return
  }
}

view Page() {
  <main
    class="dark"
    on.keydown={press_key(event)}
    on.keyup={levers.release(:key(event.code))}
    on.pointerup={levers.release(:pointer(event.id))}
    on.pointercancel={levers.release(:pointer(event.id))}
  >
    <h1>"Slow Light " <em>"for a Ruby"</em></h1>
    <div class="stage"><Board/></div>
    <div class="panel">
      <RoomHeading/>
      <Gauges/>
      if game.is_over {
        <Verdict/>
        <Scrubber/>
      } else {
        <Controls/>
      }
      <nav class="tools">
        <button on.click={show(:tray)}><Icon name={icons.gem}/>"Rooms"</button>
      </nav>
    </div>
    if @sheet == :tray { <Tray on.close={show(none)}/> }
  </main>
}
