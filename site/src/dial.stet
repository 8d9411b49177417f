// The rim of the watch, where the hand goes round and each firing leaves its mark.
import ./clockwork { Notch, ticks_per_round }
import ./geometry { direction }
import ./marks { Mark }
import ./shapes { point }

const track_radius = 374.0

fn degrees_at(time: F64) -> F64 { 360.0 * time / F64(ticks_per_round) - 90.0 }

// No firing lasts for half a round, so this always goes the short way.
pub fn arc(from: Int, to: Int, radius: F64) -> Text {
  start = direction(degrees_at(F64(from))) * radius
  end = direction(degrees_at(F64(to))) * radius
  "M{point(start)}A{radius} {radius} 0 0 1 {point(end)}"
}

pub view Marks(marks: [Mark], notch: Notch) {
  for i, mark in marks key i {
    if mark.notch != notch { continue }
    <path class="mark mark-{mark.state.name}" d={arc(mark.from, mark.to, track_radius)}/>
  }
}

// It turns on the middle of the watch, and its point stops among the marks, short of the numerals.
// The shaft is faint, so that it isn't taken for glass.
pub view Hand(time: F64) {
  <g class="hand" transform="rotate({degrees_at(time).to_fixed(2)})">
    <path class="shaft" d="M-62-9L-54 0-62 9-10 5.5 300 2.5V-2.5L-10-5.5Z"/>
    <circle class="arbor" r="11"/>
    <path
      class="spade"
      d="M284 0Q306-4 314-11Q326-14 338-7Q352-2.5 385 0Q352 2.5 338 7Q326 14 314 11Q306 4 284 0Z"
    />
  </g>
}
