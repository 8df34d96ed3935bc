// Says in words how the hawker is getting on, and what the player can do next.
import ../cellar/hand
import ../ending
import ../fitter
import ../notice { Notice }
import ../play
import ../rules/forecast { Outlook, Snag }
import ../rules/signs { Sign, tube_name }

fn explain(snag: Snag, next: Int) -> Text {
  match snag {
    :never_let_go => "It never goes dark."
    :next_never_lit => "Tube {next} never lights."
    :next_always_lit => "Tube {next} is stuck on."
    :early(ticks) => "Tube {next} lights {ticks.with_noun("tick", "ticks")} too soon."
    :late(ticks) => "Tube {next} lights {ticks.with_noun("tick", "ticks")} too late."
    :lured_away => "Tube {next} is on time, but he follows the arrow."
  }
}

fn describe(outlook: Outlook, row: [Sign], is_running: Bool) -> Text {
  match outlook {
    :delivery if is_running => "That’s the timing. Hands off, and watch him go."
    :delivery => "That’s the timing. Start the motor, and watch him go."
    :never_starts => "He can’t set off, since tube 1 never lights."
    :bounced_aside(first, second) =>
      "He’s held in the arrows. Tubes {first + 1} and {second + 1} pass him back and forth."
    :stuck(tube, next, snag) =>
      "He reaches tube {tube + 1}, {tube_name(row, tube)}. {explain(snag, next + 1)}"
  }
}

live movable_parts = if play.game.machine.has_spare_relays() {
  "gears, plugs and relays"
} else {
  "gears and plugs"
}

live advice: Text = match hand.held {
  some(:gear(_)) => "Now choose the gear, stud or peg to swap it with. Escape puts it back."
  some(:plug(_)) => "Now choose the plug to swap it with. Escape puts it back."
  some(:relay(_)) => "Now choose the relay to swap it with. Escape puts it back."
  none if play.game.is_delivered() =>
    ending.subtitle else "The bus has gone, and he owes the passenger one coin."
  none if fitter.hint is some(hint) => "The night fitter says: “{fitter.put_in_words(hint)}”"
  none if play.game.hawker is :fallen(_, _, :change) =>
    "He fell because the changed clockwork couldn’t have carried him to where he was."
  none => "To reach the bus, he needs each tube to light just as his goes dark. Click lobes, or drag {@movable_parts}."
}

pub view Report() {
  <div class="report">
    <div class="headline">
      <p class="outlook" class.good={play.outlook == :delivery} role="status">
        if play.game.is_delivered() {
          "He has reached the window."
        } else {
          {describe(play.outlook, play.signs, play.is_running)}
        }
      </p>
      <Notice/>
    </div>
    <p class="advice" class.hint={fitter.hint is not none} aria-live="polite">{@advice}</p>
  </div>
}

expect explain(:late(1), 7) == "Tube 7 lights 1 tick too late."
