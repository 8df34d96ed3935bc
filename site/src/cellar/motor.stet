// The motor, and the chain by which it turns every stud.
import ../play
import ../rules/gears
import ./floor { chain_height }

const motor_x = 68.0

// Six links of twelve units go round a sprocket of this size.
const sprocket_radius = 11.46
const chain_per_turn = 72.0

live turns = play.motor_position / F64(gears.ticks_per_stud_turn)

pub view Motor(last_stud: F64) {
  live end = "a{sprocket_radius} {sprocket_radius} 0 0 1 0"
  live chain =
    "M{motor_x} {chain_height - sprocket_radius} H{last_stud} {@end} {2.0 * sprocket_radius} "
      + "H{motor_x} {@end} {-2.0 * sprocket_radius}"

  <g transform="translate({motor_x} {chain_height})">
    <path class="casting" d="M-34 30 l-14 44 v8 h96 v-8 l-14 -44 z M-16 -44 v-18 h32 v18 z"/>
    <circle class="casting" r="50"/>
    <circle class="well" r="39"/>
    <circle
      class="windings"
      r="27"
      pathLength="60"
      transform="rotate({(@turns * 360.0).to_fixed(2)})"
    />
    <text class="engraved" y="72">"MOTOR"</text>
    <Sprocket/>
  </g>
  <path class="chain" d={@chain}/>
  <path class="links" d={@chain} stroke-dashoffset={-@turns * chain_per_turn}/>
}

pub view Sprocket() {
  <circle class="sprocket" r={sprocket_radius}/>
  <rect
    class="shaft"
    x="-4"
    y="-4"
    width="8"
    height="8"
    transform="rotate({(@turns * 360.0).to_fixed(2)})"
  />
}
