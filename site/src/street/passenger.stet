// The passenger, who sits in the bus's window and has never once looked round.
import ../ending
import ../point { ring }
import ./neon { Strokes, fine }
import ./props { Prop }

const body = "{ring(122, 101, 9.5)} M106 127 q2 -15 16 -15 t16 15"
const hat = "M109 93 h26 M114 92 q0 -13 8 -13 t8 13"

live holding: Prop = match ending.act {
  :chasing => :nothing
  :returning_the_coin => :coin
  :selling_a_bun | :left_behind => :bun
}

pub view Passenger(is_lit: Bool) {
  <Strokes
    strokes={[fine(:pink, "{body} M126 100 h0.5 M132 100 l3 4 h-4"), fine(:violet, hat)]}
    is_lit={is_lit}
  />
  <g transform="translate(98 117)">
    <g class="handed-over" key={@holding}>
      <Strokes strokes={props.strokes(@holding)} is_lit={is_lit}/>
    </g>
  </g>
}
