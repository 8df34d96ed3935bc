// The timing chart: when each tube is lit in one cycle of the motor, and where the hawker goes.
import ../cellar/filing
import ../cellar/wiring
import ../play
import ../rules/gears { cycle }
import ../rules/numbering { bay_of }
import ../rules/signs { tube_name }
import ./tape { Stay }

const left = 212.0
const tick_width = 11.0
const row_height = 20.0

live clockwork = play.checkpoint.machine
live bottom = y_of(@clockwork.wires.size) - row_height / 2.0
live stays = tape.stays(play.checkpoint)

// His line starts at the checkpoint, and goes on from the left edge until it's back there. After a
// delivery, none of it is still to come.
live now: Int = play.game.tick + if play.game.is_delivered() { 1 } else { 0 }
live traveled = tape.between(@stays, play.checkpoint.tick, @now)
live to_come = tape.between(@stays, @now, cycle) + tape.between(@stays, 0, play.checkpoint.tick)

fn x_of(tick: Int) -> F64 { left + F64(tick) * tick_width }

fn y_of(tube: Int) -> F64 { 30.0 + F64(tube) * row_height }

pub view Chart() {
  <section id="chart" class="chart">
    <h2>"Timing chart"</h2>
    <p>
      "A block is filled in while its tube is lit. Each numbered one is a lobe, and a click files it or puts it back. The dim line is where he has been, the bright line is where he’ll go, and × is a fall."
    </p>
    <div class="paper">
      <svg viewBox="0 0 1280 {@bottom + 4.0}" role="img" aria-label="When each tube is lit">
        for tick in 0..=cycle by 12 {
          <path class="rule" d="M{x_of(tick)} 16 V{@bottom}"/>
          <text class="tick" x={x_of(tick)} y="11">{tick}</text>
        }
        for tube in 0..@clockwork.wires.size { <Row tube={tube}/> }
        <g class="traveled">
          for i, stay in @traveled key i { <Trace stay={stay}/> }
        </g>
        <g class="to-come">
          for i, stay in @to_come key i { <Trace stay={stay}/> }
        </g>
        <path class="now" d="M{x_of(play.game.tick) + tick_width / 2.0} 16 V{@bottom}"/>
      </svg>
    </div>
  </section>
}

view Row(tube: Int) {
  live relay = @clockwork.relays[@clockwork.wires[tube]]

  <g class="gas-{wiring.gas_of(tube).name}" data-row={tube} transform="translate(0 {y_of(tube)})">
    <text class="tag" x="18" y="4">{tube + 1}</text>
    <text class="tube-name" x="28" y="4">{tube_name(play.signs, tube)}</text>
    if @relay != :plain {
      <text class="relay-name" x={left - 5.0} y="4">{@relay.name}</text>
    }
    for block in tape.blocks(@clockwork, tube) key block.start {
      <g
        class="block-{block.lobe.name}"
        class.lit={block.is_lit}
        role="presentation"
        on.click={filing.file(bay_of(@clockwork.wires[tube]), block.place)}
      >
        <rect
          x={x_of(block.start)}
          y="-8.5"
          width={F64(block.ticks) * tick_width}
          height="17"
          rx="3"
        />
        if block.lobe != :blank {
          <text x={x_of(block.start) + 6.0} y="2.5">{block.place + 1}</text>
        }
      </g>
    }
  </g>
}

// The line runs along the foot of a row, where it doesn't hide the lobes' numbers.
view Trace(stay: Stay) {
  (x, y) = (x_of(stay.end), y_of(stay.tube) + 7.0)

  <path class="trace" d="M{x_of(stay.start)} {y} H{x}"/>
  match stay.ending {
    :steps_to(tube) => <path class="trace" d="M{x} {y} V{y_of(tube) + 7.0}"/>
    :falls => <path class="fall" d="M{x} {y} m-6 -6 l12 12 m0 -12 l-12 12"/>
    :goes_on => {}
  }
}
