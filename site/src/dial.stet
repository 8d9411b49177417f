// The rim of the watch, where the hand goes round and each firing leaves its mark.
import ./clockwork { notch_count, ticks_per_round }
import ./game
import ./geometry { direction }
import ./marks { Mark, marks, standing }
import ./shapes { point }
import ./shown

const track_radius = 374.0

// The rim's marks are `game.earlier_marks` and this attempt's, and only this file puts the two
// together. This attempt's go back with the replay, but only in a room with a key.
live marked_until = if game.room.has_key() { shown.tick } else { game.attempt.now }
live new_marks = marks(game.attempt.bits, @marked_until)
live all_marks = game.earlier_marks + @new_marks

// Whether each notch has been tried, or has worked.
pub live standings = List.filled_by(notch_count, notch => standing(@all_marks, notch))

fn degrees_at(time: F64) -> F64 { 360.0 * time / F64(ticks_per_round) - 90.0 }

// No firing lasts for half a round, so this always goes the short way.
pub fn arc(from: Int, to: Int, radius: F64) -> Text {
  start = direction(degrees_at(F64(from))) * radius
  end = direction(degrees_at(F64(to))) * radius
  "M{point(start)}A{radius} {radius} 0 0 1 {point(end)}"
}

// The marks of the notch that's shown. The earlier ones are drawn apart, since there may be many,
// and they don't change from one tick to the next.
pub view Marks() {
  <Arcs list={game.earlier_marks}/>
  <Arcs list={@new_marks}/>
}

view Arcs(list: [Mark]) {
  for i, mark in list key i {
    if mark.notch != shown.notch { continue }
    <path class="mark mark-{mark.state.name}" d={arc(mark.from, mark.to, track_radius)}/>
  }
}

// It turns on the middle of the watch, and its point stops among the marks, short of the numerals.
// The shaft is faint, so that it isn't taken for glass.
pub view Hand(time: F64) {
  <g class="hand" transform="rotate({degrees_at(time).to_fixed(2)})">
    <path class="shaft" d="M-62-9L-54 0-62 9-10 5.5 300 2.5V-2.5L-10-5.5Z"/>
    <circle class="arbor" r="11"/>
    <path
      class="spade"
      d="M284 0Q306-4 314-11Q326-14 338-7Q352-2.5 385 0Q352 2.5 338 7Q326 14 314 11Q306 4 284 0Z"
    />
  </g>
}
