// A relay, as it's drawn around its own center. The cam's contact feeds the coil, and the coil
// pulls the armature down: onto its point, or off it if the relay is contrary.
import ../point { ring }
import ../rules/relays { Relay }

// The kinds are square, pointed and round.
pub table outline(kind: Relay) -> Text {
  :plain    => "M-15 -14 H15 V15 H-15 Z"
  :contrary => "M-17.5 -15 H17.5 V2 L0 19 L-17.5 2 Z"
  :slow     => ring(0, 1, 17.5)
}

// A slow relay's is wound in the shape of an hourglass.
table coil(kind: Relay) -> Str {
  :plain    => "M-8 0 h12 v13 h-12 z"
  :contrary => "M-8 3 h16 l-8 11 z"
  :slow     => "M-8 1 h12 l-4.5 7 l4.5 7 h-12 l4.5 -7 z"
}

table posts(kind: Relay) -> Str {
  :plain    => "M-11.5 14 V-3 M10 14 V1"
  :contrary => "M-11.5 5 V-7 M10 -11 h4 V3"
  :slow     => "M-11.5 11 V-3 M10 12 V1"
}

table armature(kind: Relay, is_closed: Bool) -> Str {
  :contrary | true  => "M-11.5 -7 H12"
  :contrary | false => "M-11.5 -7 L11 0.5"
  _         | true  => "M-11.5 -3 H12"
  _         | false => "M-11.5 -3 L11 -10.5"
}

pub view Body(kind: Relay, is_coil_fed: Bool, is_closed: Bool) {
  <g class="relay relay-{kind.name}" class.fed={is_coil_fed} class.closed={is_closed}>
    <path class="case" d={outline(kind)}/>
    <path class="coil" d={coil(kind)}/>
    if kind == :plain { <path class="turns" d="M-8 3 h12 M-8 6.5 h12 M-8 10 h12"/> }
    <path class="post" d={posts(kind)}/>
    <circle class="point" cx="10" cy={if kind == :contrary { -10 } else { 0 }} r="2.6"/>
    <path class="armature" d={armature(kind, is_closed)}/>
  </g>
}

// With nothing to feed its coil, only a contrary relay is closed.
pub view Unplugged(kind: Relay) {
  <Body kind={kind} is_coil_fed={false} is_closed={kind.closes(false)}/>
}
