// Where all of the lantern's light is now.
import ./game
import ./tested_room { spool }

pub view Gauges() {
  live shares = [
    Share { label: "Collected", style: "collected", bits: game.tally.collected },
    Share { label: "Lost", style: "lost", bits: game.tally.lost },
    Share { label: "Traveling", style: "traveling", bits: game.tally.traveling },
    Share { label: "In lantern", style: "unfired", bits: game.attempt.light_left() },
  ]

  <section class="gauges" aria-label="The light">
    <p class="goal">
      <span>"The ruby needs " <b>"{game.room.capacity}"</b> " bits"</span>
      <span>"Waste " <b>"{game.tally.waste()}%"</b></span>
    </p>
    <div class="bar">
      for i, share in @shares key i {
        <span class={share.style} style.width="{F64(100 * share.bits) / F64(spool)}%"></span>
      }
    </div>
    <dl>
      for i, share in @shares key i {
        <div class={share.style}><dt>{share.label}</dt><dd>"{share.bits}"</dd></div>
      }
    </dl>
  </section>
}

type Share { label: Literal, style: Literal, bits: Int }
