// The street. It's a stack of pictures, so that what moves doesn't repaint what's still.
import ../ending
import ../play
import ../point { Point }
import ../rules/cams { followers }
import ../rules/hawker
import ../rules/numbering { bay_of, count_in, number_at, side_of }
import ../rules/signs
import ./art
import ./backdrop { Backdrop }
import ./figure { Figure, Stance }
import ./neon { Strokes }
import ./passenger { Passenger }
import ./plots { Plot }
import ./shops
import ./weather

const view_box = "0 0 {plots.width} {plots.height}"

live row = plots.divide(play.signs)
live whereabouts = play.game.hawker
live perches = List.filled_by(count_in(@row.size), tube => figure.perch_of(@row, tube).center)

live stance = match ending.act {
  :chasing => figure.stance_of(@row, @whereabouts)
  :returning_the_coin => Stance { ..figure.stance_of(@row, @whereabouts), holding: :nothing }
  :selling_a_bun => Stance { ..figure.stance_of(@row, @whereabouts), holding: :note }
  :left_behind => figure.stance_of(@row, :fallen(@perches.size - 1, hawker.walk_ticks, :timing))
}

// On a narrow screen only part of the street fits, and the camera pans from 0 to 1 to follow him.
live pan = ((@stance.perch.center.x - 200.0) / (plots.width - 400.0)).clamp(0.0, 1.0)

pub view Scene() {
  <div
    id="scene"
    class="scene"
    class.over={ending.act != :chasing}
    role="img"
    aria-label="{play.street.name}, at night, in the rain"
  >
    <div class="camera" class.close-up={ending.subtitle is not none} style.--pan={@pan}>
      <svg viewBox={view_box}><Backdrop row={@row}/></svg>
      <Reflections/>
      <svg viewBox={view_box}><weather.Tarmac/></svg>
      <svg class="bloom" viewBox={view_box}><CopyOfSigns/></svg>
      <svg viewBox={view_box}><g class="routes"><Route/></g></svg>
      <svg id="signs" viewBox={view_box}><Signs/><Tags/></svg>
      <svg class="hawker" viewBox={view_box}><Figure stance={@stance}/></svg>
      <weather.Rain/>
    </div>
    if ending.subtitle is some(line) { <p class="subtitle">"“{line}”"</p> }
  </div>
}

view Signs() {
  live bus_bay = @row.size - 1

  <g id="shops">
    for bay in 0..@bus_bay { <Business bay={bay} plot={@row[bay]}/> }
  </g>
  <g class.bus-gone={ending.act == :left_behind}>
    <g id="bus"><Business bay={@bus_bay} plot={@row[@bus_bay]}/></g>
  </g>
}

// An animation inside a <use> keeps its own time, so each copy of the bus is moved from outside.
view CopyOfSigns() {
  <use href="#shops"/>
  <use href="#bus" class.bus-gone={ending.act == :left_behind}/>
}

// The road is seen at a slant, so the signs are squashed into it. The hawker keeps more of his
// height, and stays in the puddles however far up he's thrown.
view Reflections() {
  live depth = 366.0 + (plots.pavement - @stance.perch.center.y) * 0.06

  <svg class="mirrored-signs" viewBox={view_box}>
    <g transform="translate(0 339) scale(1 -0.3) translate(0 {-plots.pavement})"><CopyOfSigns/></g>
  </svg>
  <svg class="mirrored-hawker" viewBox={view_box}>
    <g transform="translate(0 {@depth}) scale(1 -0.62)">
      <Figure stance={@stance.at_height(0.0)}/>
    </g>
  </svg>
}

// A dotted line joins each pair of tubes that are beside each other. Both ways out of a fork are
// heavier, and the way into an arrow has the arrow's color.
view Route() {
  for tube, beside in signs.neighbors(play.signs) key tube {
    onward = beside.filter(other => other > tube)
    for other in onward {
      <path
        class="route"
        class.fork={onward.size > 1}
        class.dead-end={play.signs[bay_of(other)] == :arrow}
        d="M{@perches[tube].svg()} L{@perches[other].svg()}"
      />
    }
  }
}

// Each tube's number is on its wire in the cellar too.
view Tags() {
  for tube, center in @perches key tube {
    <g
      class="tag"
      class.taken={@whereabouts == :in_tube(tube)}
      transform="translate({center.svg()})"
    >
      <circle r="8.5"/>
      <text y="3.8">"{tube + 1}"</text>
    </g>
  }
}

fn art_transform(plot: Plot) -> Text {
  "translate({plot.place(Point(0, 0)).svg()}) scale({plot.art_scale()})"
}

view Business(bay: Int, plot: Plot) {
  <g class="steady">
    <g transform={art_transform(plot)}>
      if plot.sign == :bus {
        <path class="coachwork" d="M-12 172 V70 L2 58 H176 L190 70 L197 130 V172 Z"/>
      }
      <Strokes strokes={art.of(plot.sign).steady} is_lit={play.is_switch_closed}/>
      if plot.sign == :bus { <Passenger is_lit={play.is_switch_closed}/> }
    </g>
    <shops.Name plot={plot} is_lit={play.is_switch_closed}/>
  </g>
  for side in 0..followers { <FlashingTube tube={number_at(bay, side)} plot={plot}/> }
}

view FlashingTube(tube: Int, plot: Plot) {
  live is_lit = play.lights.get(tube) == true
  live strokes = art.of(plot.sign).frames[side_of(tube)].strokes

  <g class="tube" data-tube={tube}>
    <g transform={art_transform(plot)}><Strokes strokes={@strokes} is_lit={@is_lit}/></g>
    if plot.is_shop() {
      <shops.WindowLine plot={plot} line={side_of(tube)} is_lit={@is_lit}/>
    }
  </g>
}
