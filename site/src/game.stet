// What's being played, and the clock that drives it.
import ./attempt { Attempt }
import ./clockwork { ticks_per_second }
import ./rooms

// A hidden tab gets no frames, so a longer gap than this counts as a pause.
const longest_frame_ms = 250.0

pub var attempt = Attempt(rooms.open(1) else panic("the first room failed its test"))
pub live room = @attempt.place.room

task keep_time {
  var last_frame = await Window.next_frame()
  var ticks_due = 0.0
  loop {
    frame = await Window.next_frame()
    ticks_due += min(frame - last_frame, longest_frame_ms) * F64(ticks_per_second) / 1000.0
    last_frame = frame
    while ticks_due >= 1.0 {
      ticks_due -= 1.0
      @attempt.tick(false)
    }
  }
}
