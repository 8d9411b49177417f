// What's being played, and the clock that drives it.
import storage
import ./attempt { Attempt, Way }
import ./clockwork { ticks_per_second }
import ./levers
import ./marks { Mark, marks }
import ./progress { Progress }
import ./rooms

// A hidden tab gets no frames, so a longer gap than this counts as a pause.
const longest_frame_ms = 250.0

const hurried_pace = 4.0

live saved = storage.slot("progress", Progress())
pub live records = @saved.value

pub var number = @records.first_unfilled(1)
pub var attempt = new_attempt(@number)
pub live room = @attempt.place.room
pub live tally = @attempt.tally()
pub live can_fire = @attempt.can_fire()
pub live is_over = @attempt.is_over()
pub live is_shining = levers.is_firing and @can_fire

// Light that's coming out brings the clock back to its usual pace, or the lantern would be empty in
// a second.
pub live is_hurrying = levers.wants_hurry and not @is_shining

// Frames don't fall on whole ticks, and the picture would stutter if it left out the remainder.
var ticks_due = 0.0
pub live time = F64(@attempt.now) + @ticks_due

// What earlier attempts at this room found out.
pub var earlier_marks: List<Mark> = []

// This goes up as each attempt begins, in whatever way.
pub var starts = 1

var is_paused = false

// The page can be closed at any moment, so a full ruby is never left unrecorded.
tested claim if @attempt.is_ruby_full() {
  lost = @attempt.bits.count(bit => bit.thread.ending != :ruby)
  @records.best(@number) is some(best) and (best - 1) * @attempt.bits.size < 100 * lost
}

fn new_attempt(number: Int) -> Attempt {
  Attempt(rooms.open(number) else panic("room {number} failed its test"))
}

pub fn enter(number: Int) {
  start_over()
  if number == @number { return }
  @number = number
  @attempt = new_attempt(number)
  @earlier_marks = []
}

pub fn set_paused(is_paused: Bool) {
  @is_paused = is_paused
  levers.release_all()
}

pub fn start_over() {
  found = marks(@attempt.bits, @attempt.known_until())
  @earlier_marks += found.filter(mark => mark.state != :traveling)
  @attempt = Attempt(@attempt.place, notch: @attempt.notch())
  @starts += 1
  @ticks_due = 0.0
  levers.release_all()
}

pub fn turn_key(way: Way) { @attempt.turn_key(way) }

pub fn ticks_between(last_frame: F64, frame: F64) -> F64 {
  min(frame - last_frame, longest_frame_ms) * F64(ticks_per_second) / 1000.0
}

task keep_time {
  run while not @is_over and not @is_paused

  var last_frame = await Window.next_frame()
  loop {
    frame = await Window.next_frame()
    pace = if @is_hurrying { hurried_pace } else { 1.0 }
    @ticks_due += pace * ticks_between(last_frame, frame)
    last_frame = frame
    while @ticks_due >= 1.0 {
      @ticks_due -= 1.0
      tick()
      if @is_over { return }
    }
  }
}

fn tick() {
  was_full = @attempt.is_ruby_full()
  @attempt.tick(levers.is_firing)
  if not was_full and @attempt.score() is some(waste) {
    filled = @number
    @saved.change(it => it.add(filled, waste))
  }
}
