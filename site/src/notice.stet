// The notice that answers a press on any part of the sealed bay.
import ./play

live clockwork = play.game.machine
live is_delivered = play.game.is_delivered()

// The notice is up for as long as this runs.
pub action show() {
  restart if running

  await sleep(5s)
}

task take_down_after_any_change {
  restart on @clockwork, @is_delivered, play.visit

  show.stop()
}

// The outer element is always there, so that a screen reader announces the words when they come.
pub view Notice() {
  <div aria-live="polite">
    if show.running {
      <p class="notice">"That bay is sealed by the bus company. The bus keeps its own time."</p>
    }
  </div>
}
