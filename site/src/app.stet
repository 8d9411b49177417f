import ./board { Board }
import ./controls { Controls }
import ./gauges { Gauges }
import ./levers

fn press_key(event: KeyEvent) {
  match event.key {
    " " => levers.press_key(event, :fire)
    "ArrowRight" => levers.press_key(event, :hurry)
    else => return
  }
}

view Page() {
  <main
    class="dark"
    on.keydown={press_key(event)}
    on.keyup={levers.release(:key(event.code))}
    on.pointerup={levers.release(:pointer(event.id))}
    on.pointercancel={levers.release(:pointer(event.id))}
  >
    <h1>"Slow Light " <em>"for a Ruby"</em></h1>
    <div class="stage"><Board/></div>
    <div class="panel">
      <Gauges/>
      <Controls/>
    </div>
  </main>
}
