// A small plan of a room, for the tray.
import ./geometry { Circle }
import ./reel { traced }
import ./room { wall }
import ./shapes { line }
import ./tested_room { TestedRoom }
import ./thread { follow }

fn solution(place: TestedRoom) -> Text {
  var paths = ""
  for tick in place.firing.from..place.firing.to by 12 {
    thread = follow(place.room, tick)
    paths += line(traced(thread, thread.ends_at))
  }

  paths
}

// The way through would be a spoiler, so it's engraved only once the ruby has been filled.
pub view Miniature(place: TestedRoom, is_filled: Bool) {
  <svg viewBox="-370 -370 740 740" aria-hidden="true">
    <Disc class="case" shape={wall}/>
    for i, mirror in place.room.mirrors key i { <Disc class="sweep" shape={mirror.sweep()}/> }
    if is_filled { <path class="solution" d={solution(place)}/> }
    <Disc class="stone" shape={place.room.ruby}/>
  </svg>
}

view Disc(shape: Circle, ...circle) {
  <circle cx={shape.center.x} cy={shape.center.y} r={shape.radius} .../>
}
