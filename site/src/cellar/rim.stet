// A cam's rim, rolled out flat below it. It holds still, so its lobes are easier to file.
import ../fitter
import ../play
import ../rules/cams { Lobe, Place }
import ./filing
import ./hotspot { Hotspot }

live clockwork = play.game.machine

fn label(bay: Int, place: Place, lobe: Lobe) -> Text {
  verb = if bay == @clockwork.sealed_bay() {
    "sealed"
  } else if lobe == :raised {
    "file off"
  } else {
    "put back"
  }

  "{play.signs[bay].title} cam: {verb} lobe {place + 1}"
}

pub view Rim(bay: Int, width: F64) {
  live cell = width / F64(cams.places)

  <g class="rim" transform="translate({-width / 2.0} 0)">
    <rect class="base" y="18" width={width} height="5" rx="1"/>
    for place, lobe in @clockwork.cams[bay] key place {
      if lobe == :blank { continue }
      <Hotspot
        label={label(bay, place, lobe)}
        transform="translate({F64(place) * @cell} 0)"
        class.hinted={fitter.hint == :file(bay, place)}
        on.press={filing.file(bay, place)}
      >
        <rect class="tooth-{lobe.name}" width={@cell} height="18"/>
        <text class="number-{lobe.name}" x={@cell / 2.0} y="13">{place + 1}</text>
        <rect class="ring" y="-5" width={@cell} height="32" rx="3"/>
      </Hotspot>
    }
  </g>
}
