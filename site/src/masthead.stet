// The page's title, and the stops on the bus's route.
import browser
import icons { Icon }
import widgets/tabs
import ./desk/controls { IconButton }
import ./help { Help }
import ./play
import ./point { Point }
import ./progress
import ./rules/streets
import ./sound
import ./street/neon

const numbers: List<streets.Number> = List.filled_by(streets.count, number => number)

live not_reached: List<Int> = numbers.filter(it => it > progress.streets_done).map(it => Int(it))

// The tabs don't report a press on the one that's selected, or let its click bubble. So the click
// is caught on its way in. A finger or a key sends one too.
fn reopen_on_click(row: HTMLElement) {
  row.on_click(click => {
    pressed = click.target?.as<Element>()?.closest("[aria-selected='true']")
    if pressed is not none { play.open_street(play.street_number) }
  }, capture: true)
}

pub view Masthead() {
  var is_helping = false

  <header>
    <h1>
      <svg viewBox="-156 -18 312 36" role="img" aria-label="Your Change, Sir">
        <neon.Words
          words="YOUR CHANGE, SIR"
          center={Point(0, 0)}
          scale={2.1}
          gas={:gold}
          is_lit={play.is_switch_closed}
        />
      </svg>
    </h1>
    <p class="street-name"><strong>{play.street.name}</strong>" "{play.street.rumor}</p>
    <tabs.Tabs
      id="streets"
      class="stops"
      aria-label="Streets"
      items={numbers}
      selected={play.street_number}
      disabled={@not_reached}
      on.select={play.open_street(value)}
      on.mount={reopen_on_click(element)}
    >
      view label(number) {
        <span class="stop" class.paid={number < progress.streets_done} aria-hidden="true">
          {number + 1}
        </span>
        <span class="sr-only">{streets.all[number].name}</span>
      }
    </tabs.Tabs>
    <IconButton label="Sound" aria-pressed={sound.is_on} on.click={sound.toggle()}>
      <Icon name={if sound.is_on { icons.volume_2 } else { icons.volume_x }}/>
    </IconButton>
    <IconButton label="How it works" on.click={@is_helping = true}>
      <Icon name={icons.circle_question_mark}/>
    </IconButton>
  </header>
  if @is_helping { <Help on.close={@is_helping = false}/> }
}
