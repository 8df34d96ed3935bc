// The buttons that work the motor and take changes back, and their keys.
import icons { Icon }
import widgets/shortcuts { Command }
import ../fitter
import ../play { Speed }

pub type Shortcut = start_or_stop | crank_back | crank | undo | hint

pub live commands = [
  Command { id: Shortcut.start_or_stop, label: "Stop or start the motor", keys: "p" },
  Command { id: Shortcut.crank_back, label: "Crank back one tick", keys: "," },
  Command { id: Shortcut.crank, label: "Crank one tick", keys: "." },
  Command { id: Shortcut.undo, label: "Undo", keys: "mod+z" },
  Command { id: Shortcut.hint, label: "Hint", keys: "h" },
]

var listener = shortcuts.Listener()

pub fn press_key(event: KeyEvent) {
  shortcut = @listener.press(event, @commands) else return
  match shortcut {
    :start_or_stop => if not event.repeat { play.start_or_stop() }
    :crank_back => play.crank_back()
    :crank => play.crank()
    :undo => play.take_back()
    :hint => fitter.ask()
  }
}

pub view Controls() {
  <fieldset class="controls" aria-label="Controls" disabled={play.game.is_delivered()}>
    <button class="small" disabled={not fitter.is_needed} on.click={fitter.ask()}>
      <Icon name={icons.wrench}/>"Hint"
    </button>
    <button class="small" on.click={Window.scroll_into_view("chart")}>
      <Icon name={icons.arrow_down}/>"Chart"
    </button>
    <IconButton label="Undo" disabled={not play.can_undo} on.click={play.take_back()}>
      <Icon name={icons.undo_2}/>
    </IconButton>
    <IconButton label="Put everything back" on.click={play.put_everything_back()}>
      <Icon name={icons.refresh_ccw}/>
    </IconButton>
    <IconButton
      label={if play.is_running { "Stop the motor" } else { "Start the motor" }}
      on.click={play.start_or_stop()}
    >
      <Icon name={if play.is_running { icons.pause } else { icons.play }}/>
    </IconButton>
    <div class="cranks">
      <IconButton
        label="Crank back one tick"
        disabled={not play.can_crank_back}
        on.click={play.crank_back()}
      >
        <Icon name={icons.step_back}/>
      </IconButton>
      <IconButton label="Crank one tick" on.click={play.crank()}>
        <Icon name={icons.step_forward}/>
      </IconButton>
    </div>
    <div class="segmented" role="group" aria-label="Motor speed">
      for speed in Speed.all {
        <button class="small" aria-pressed={play.speed == speed} on.click={play.set_speed(speed)}>
          {speed.label}
        </button>
      }
    </div>
  </fieldset>
}

pub view IconButton(label: Str, children: view(), ...button) {
  <button class="icon ghost" aria-label={label} data-tip={label} ...>children()</button>
}
