// Plays a finished attempt again and again, with the threads that reached the ruby in gold.
import icons { Icon }
import ./button { Button }
import ./clockwork { ticks_per_second }
import ./game
import ./light { Light }
import ./reel { Reel, thinned }
import ./shapes { line }
import ./shown

live cut = Reel(game.attempt)
var is_paused = false

task unpause {
  restart on game.is_over

  @is_paused = false
}

task roll {
  run while game.is_over and not @is_paused

  var last_frame = await Window.next_frame()
  loop {
    frame = await Window.next_frame()
    shown.go_to(@cut.next_scene(shown.time + game.ticks_between(last_frame, frame)))
    last_frame = frame
  }
}

fn seek(tick: Int) {
  @is_paused = true
  shown.go_to(F64(tick))
}

pub view Highlights() {
  live drawn = thinned(@cut.collected)
  live threads = @drawn.map(bit => bit.thread.traced(shown.time))

  <g class="wasted"><Light bits={@cut.lost} time={shown.time}/></g>
  <path
    class="threads"
    d={@threads.filter(corners => not corners.is_empty()).map(corners => line(corners)).join("")}
  />
  <g class="successful"><Light bits={@cut.collected} time={shown.time}/></g>
}

pub view Scrubber() {
  live seconds = F64(shown.tick - @cut.from) / F64(ticks_per_second)

  <div class="scrubber">
    <Button
      aria-label={if @is_paused { "Play the replay" } else { "Pause the replay" }}
      on.press={@is_paused = not @is_paused}
    >
      <Icon name={if @is_paused { icons.play } else { icons.pause }}/>
    </Button>
    <label>
      "Replay"
      <input
        type="range"
        min={@cut.from}
        max={@cut.to}
        value={shown.tick}
        aria-valuetext="{@seconds.to_fixed(1)} seconds"
        on.input={seek(value)}
      />
    </label>
  </div>
}
