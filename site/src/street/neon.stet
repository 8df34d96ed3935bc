// Glass tubes. Every one on the page is drawn here, and has to be told whether it's lit.
import ../point { Point }
import ./alphabet

pub type Gas = red | orange | gold | green | cyan | blue | violet | pink | white

pub data Stroke { gas: Gas, path: Text, transform: Text?, is_fine: Bool }

pub fn tube(gas: Gas, path: Str, transform: Text? = none) -> Stroke {
  Stroke { gas, path, transform, is_fine: false }
}

pub fn fine(gas: Gas, path: Str, transform: Text? = none) -> Stroke {
  Stroke { gas, path, transform, is_fine: true }
}

pub view Strokes(strokes: [Stroke], is_lit: Bool) {
  for i, stroke in strokes key i {
    <g
      class="neon gas-{stroke.gas.name}"
      class.fine={stroke.is_fine}
      class.lit={is_lit}
      transform={stroke.transform}
    >
      <Glass path={stroke.path}/>
    </g>
  }
}

pub view Words(
  words: Str,
  center: Point,
  scale: F64,
  gas: Gas,
  is_lit: Bool,
  is_upright: Bool = false,
) {
  <g
    class="neon lettering gas-{gas.name}"
    class.lit={is_lit}
    transform="translate({center.svg()}) scale({scale})"
  >
    <Glass path={if is_upright { alphabet.down(words) } else { alphabet.across(words) }}/>
  </g>
}

view Glass(path: Str) {
  <path class="haze" d={path}/>
  <path class="glass" d={path}/>
  <path class="core" d={path}/>
}
