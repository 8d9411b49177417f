// A small plan of a room, for the tray.
import icons { Icon }
import ./geometry { Circle }
import ./room { wall }
import ./shapes { line, placement }
import ./tested_room { TestedRoom }
import ./thread { follow }

fn solution(place: TestedRoom) -> Text {
  room = place.room.on_notch(place.notch)
  var paths = ""
  for tick in place.firing.from..place.firing.to by 12 {
    thread = follow(room, tick)
    paths += line(thread.traced(thread.ends_at))
  }

  paths
}

// The way through would be a spoiler, so it's engraved only once the ruby has been filled. Until
// then a brass mirror lies on notch 0.
pub view Miniature(place: TestedRoom, is_filled: Bool) {
  live room = place.room.on_notch(if is_filled { place.notch } else { 0 })

  <div class="miniature">
    <svg class="layout" viewBox="-370 -370 740 740" aria-hidden="true">
      <Disc class="case" shape={wall}/>
      if is_filled { <path class="solution" d={solution(place)}/> }
      for i, mirror in @room.mirrors key i {
        <g class.keyed={mirror.is_brass} transform={placement(mirror.pivot, degrees: mirror.angle)}>
          <circle class="ring" r={mirror.reach}/>
          <path class="glass" d="M{-mirror.reach} 0H{mirror.reach}"/>
        </g>
      }
      for i, onyx in @room.onyxes key i { <Disc class="black-stone" shape={onyx}/> }
      <Disc class="stone" shape={@room.ruby}/>
      <g class="lamp" transform={placement(@room.lantern.mouth(), degrees: @room.lantern.aim)}>
        <path class="beam" d="M20 0H105"/>
        <path d="M-20-14L26-30V30L-20 14Z"/>
        <circle cx="-18" r="30"/>
      </g>
    </svg>
    if @room.has_key() {
      <span class="key-badge" role="img" aria-label="With a key:">
        <Icon name={icons.key_round}/>
      </span>
    }
  </div>
}

view Disc(shape: Circle, ...circle) {
  <circle cx={shape.center.x} cy={shape.center.y} r={shape.radius} .../>
}
