// Draws the ribbon. However many bits there are, it takes only a few paths.
import ./ledger { Bit }
import ./ribbon { Bead, silk, sparks, strands }
import ./shapes { line, polygon }

// The last step has no length, and makes a lone bead show as a dot.
fn spine(strand: [Bead]) -> Text { line(strand.map(bead => bead.position)) + "h0" }

fn wakes(strand: [Bead]) -> Text {
  strand
    .filter(bead => bead.fired_at % 2 == 0)
    .map(bead => line([bead.position, bead.wake]))
    .join("")
}

pub view Light(bits: [Bit], time: F64) {
  live pieces = strands(bits, time)
  live spines = @pieces.map(strand => spine(strand)).join("")

  <g class="ribbon">
    <path class="wake" d={@pieces.map(strand => wakes(strand)).join("")}/>
    <path class="haze" d={@spines}/>
    <path class="glow" d={@spines}/>
    <path class="silk" d={@pieces.map(strand => polygon(silk(strand, time))).join("")}/>
    <path class="core" d={@spines}/>
    for spark in sparks(bits, time) {
      <circle
        class={if spark.is_collected { "spark" } else { "ash" }}
        cx={spark.position.x}
        cy={spark.position.y}
        r={3.0 * spark.glow}
      />
    }
  </g>
}
