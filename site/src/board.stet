// The picture of a room at one instant.
import ./dial { Hand, Marks }
import ./game
import ./hint
import ./ledger
import ./levers
import ./light { Light }
import ./pieces { Glass, Lamp, Onyx, Ruby, Winder, Works }
import ./replay
import ./shown
import ./watch_case { WatchCase }

pub view Board() {
  live time = shown.time
  live collected = ledger.count(game.attempt.bits, shown.tick).collected
  live mirrors = game.room.on_notch(shown.notch).mirrors

  <div
    class="board"
    on.pointerdown={levers.press(event, :fire)}
    on.pointermove={}
    on.contextmenu.prevent={}
  >
    <WatchCase/>
    <svg class="room" viewBox="-430 -430 860 860" role="img" aria-label="The room">
      for i, mirror in @mirrors key i { <Works mirror={mirror} time={@time}/> }
      if hint.is_on and not game.is_over { <hint.Band/> }
      <Marks/>
      // The hand passes under the light, and under all that light can meet.
      <Hand time={@time}/>
      for i, mirror in @mirrors key i {
        if mirror.is_brass {
          <Winder mirror={mirror} notch={shown.notch} time={@time}/>
        }
      }
      for i, stone in game.room.onyxes key i { <Onyx stone={stone}/> }
      <Ruby stone={game.room.ruby} level={min(1.0, F64(@collected) / F64(game.room.capacity))}/>
      if game.is_over {
        <replay.Highlights/>
      } else {
        if hint.is_on { <hint.Forecast/> }
        <Light bits={game.attempt.bits} time={@time}/>
      }
      for i, mirror in @mirrors key i { <Glass mirror={mirror} time={@time}/> }
      <Lamp lantern={game.room.lantern} is_lit={game.is_shining}/>
    </svg>
  </div>
}
