// The street. It's a stack of pictures, so that what moves doesn't repaint what's still.
import ../play
import ../point { Point }
import ./art
import ./backdrop { Backdrop }
import ./neon { Strokes }
import ./plots { Plot }
import ./shops

const view_box = "0 0 {plots.width} {plots.height}"

live row = plots.divide(play.signs)

pub view Scene() {
  <div class="scene" role="img" aria-label="{play.street.name}, at night, in the rain">
    <div class="camera">
      <svg viewBox={view_box}><Backdrop row={@row}/></svg>
      <svg class="bloom" viewBox={view_box}><use href="#signs"/></svg>
      <svg viewBox={view_box}>
        <g id="signs">
          for bay, plot in @row key bay { <Business bay={bay} plot={plot}/> }
        </g>
      </svg>
    </div>
  </div>
}

fn art_transform(plot: Plot) -> Text {
  "translate({plot.place(Point(0, 0)).svg()}) scale({plot.art_scale()})"
}

view Business(bay: Int, plot: Plot) {
  <g class="steady">
    <shops.Name plot={plot} is_lit={play.is_switch_closed}/>
    <g transform={art_transform(plot)}>
      <Strokes strokes={art.of(plot.sign).steady} is_lit={play.is_switch_closed}/>
    </g>
  </g>
  for frame in 0..2 { <FlashingTube tube={bay * 2 + frame} plot={plot}/> }
}

view FlashingTube(tube: Int, plot: Plot) {
  live is_lit = play.lights.get(tube) == true
  live strokes = art.of(plot.sign).frames[tube % 2].strokes

  <g class="tube" data-tube={tube}>
    <g transform={art_transform(plot)}><Strokes strokes={@strokes} is_lit={@is_lit}/></g>
    if plot.is_shop() {
      <shops.WindowLine plot={plot} line={tube % 2} is_lit={@is_lit}/>
    }
  </g>
}
