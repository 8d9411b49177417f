// The rim of the watch, where the hand goes round and each firing leaves its mark.
import ./clockwork { Notch, ticks_per_round }
import ./geometry { direction }
import ./marks { Mark }
import ./shapes { placement, point }

const track_radius = 374.0

fn degrees_at(time: F64) -> F64 { 360.0 * time / F64(ticks_per_round) - 90.0 }

// No firing lasts for half a round, so this always goes the short way.
pub fn arc(from: Int, to: Int, radius: F64) -> Text {
  start = direction(degrees_at(F64(from))) * radius
  end = direction(degrees_at(F64(to))) * radius
  "M{point(start)}A{radius} {radius} 0 0 1 {point(end)}"
}

// The slice of the watch that the hand sweeps between two ticks, out to this radius.
pub fn slice(from: Int, to: Int, radius: F64) -> Text { arc(from, to, radius) + "L0 0Z" }

pub view Marks(marks: [Mark], notch: Notch) {
  for i, mark in marks key i {
    if mark.notch != notch { continue }
    <path class="mark mark-{mark.state.name}" d={arc(mark.from, mark.to, track_radius)}/>
  }
}

pub view Hand(time: F64) {
  live degrees = degrees_at(time)

  <g class="hand" transform={placement(direction(@degrees) * track_radius, degrees: @degrees)}>
    <circle cx="26" r="24"/>
    <path d="M2-7L-20 0 2 7Z"/>
  </g>
}
