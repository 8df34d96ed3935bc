// The way from a relay to its tube: a socket, a plug and a wire.
import ../play
import ../point { Point }
import ../rules/numbering { bay_of }
import ../street/neon { Gas }
import ../street/shops
import ./hotspot { Hotspot }

// A wire has the color of the shop that it goes to.
pub fn gas_of(tube: Int) -> Gas { shops.wording(play.signs[bay_of(tube)]).gas }

// One lead runs from the cam's contact to the relay's coil, and one from the relay to the plug.
pub view Socket(contact: Int, center: Point) {
  <g data-contact={contact} transform="translate({center.svg()})">
    <path class="lead" class.live={play.cam_contacts[contact]} d="M0 30 V54"/>
    <path class="lead" class.live={play.relay_contacts[contact]} d="M0 10 V30"/>
    <circle class="socket" r="9"/>
  </g>
}

pub view Wire(tube: Int, terminal: Point, plug: Point) {
  live path = "M{terminal.svg()} C{terminal.x} 44 {plug.x} {plug.y - 48.0} {plug.svg()}"

  <g class="wire gas-{gas_of(tube).name}" data-wire={tube} class.live={play.lights[tube]}>
    <path class="sheath" d={@path}/>
    <path class="strand" d={@path}/>
    <rect class="gland" x={terminal.x - 7.0} width="14" height="7" rx="2"/>
  </g>
}

pub view Plug(tube: Int) {
  <g class="plug gas-{gas_of(tube).name}" class.live={play.lights[tube]}>
    <circle r="12"/>
    <text y="4.5">{tube + 1}</text>
  </g>
}

pub view KnifeSwitch() {
  <g transform="translate(68 0)">
    <g class="wire gas-white" class.live={play.is_switch_closed}>
      <path class="sheath" d="M0 0 V60"/>
      <path class="strand" d="M0 0 V60"/>
    </g>
    <path class="lead" d="M0 170 V214"/>
    <Hotspot
      label="Knife switch for the steady tubes"
      aria-pressed={play.is_switch_closed}
      on.press={play.throw_switch()}
    >
      <rect class="slate" x="-40" y="46" width="80" height="128" rx="6"/>
      <path class="jaws" d="M-9 72 h18 v14 h-18 z M-9 122 h18 v14 h-18 z"/>
      <g transform="rotate({if play.is_switch_closed { 0 } else { 28 }} 0 129)">
        <path class="blade" d="M0 129 V68"/>
        <path class="handle" d="M0 67 V55"/>
      </g>
      <text class="engraved" y="153">"STEADY"</text>
      <text class="engraved" y="166">"TUBES"</text>
      <rect class="ring" x="-40" y="46" width="80" height="128" rx="6"/>
    </Hotspot>
  </g>
}
