// Plays a finished attempt again and again, with the threads that reached the ruby in gold.
import icons { Icon }
import ./button { Button }
import ./clockwork { ticks_per_second }
import ./game
import ./light { Light }
import ./marks { marks }
import ./reel { Reel, thinned }
import ./shapes { line }

live cut = Reel(game.attempt)
var position: F64? = none
var is_paused = false

// The instant that the picture shows.
pub live time = if game.is_over { @position else game.time } else { game.time }
pub live tick = @time.to_int_clamped()

// Where the key was at that instant.
pub live notch = game.attempt.notch_at(@tick)

// This attempt's marks, on every notch. Only in a room with a key do they go back with the replay.
pub live rim = marks(game.attempt.bits, if game.room.has_key() { @tick } else { game.attempt.now })

// A replay begins at its end, so that the player first sees the ruby as they left it.
task rewind {
  restart on game.is_over

  @position = none
  @is_paused = false
}

task roll {
  run while game.is_over and not @is_paused

  var last_frame = await Window.next_frame()
  loop {
    frame = await Window.next_frame()
    @position = @cut.next_scene(@time + game.ticks_between(last_frame, frame))
    last_frame = frame
  }
}

fn seek(tick: Int) {
  @is_paused = true
  @position = F64(tick)
}

pub view Highlights() {
  live drawn = thinned(@cut.collected)
  live threads = @drawn.map(bit => bit.thread.traced(@time))

  <g class="wasted"><Light bits={@cut.lost} time={@time}/></g>
  <path
    class="threads"
    d={@threads.filter(corners => not corners.is_empty()).map(corners => line(corners)).join("")}
  />
  <g class="successful"><Light bits={@cut.collected} time={@time}/></g>
}

pub view Scrubber() {
  live seconds = F64(@tick - @cut.from) / F64(ticks_per_second)

  <div class="scrubber">
    <Button
      aria-label={if @is_paused { "Play the replay" } else { "Pause the replay" }}
      on.press={@is_paused = not @is_paused}
    >
      <Icon name={if @is_paused { icons.play } else { icons.pause }}/>
    </Button>
    <label>
      "Replay"
      <input
        type="range"
        min={@cut.from}
        max={@cut.to}
        value={@tick}
        aria-valuetext="{@seconds.to_fixed(1)} seconds"
        on.input={seek(value)}
      />
    </label>
  </div>
}
