// The night fitter, who gives one hint each time that he's asked.
import ./play
import ./rules/hints
import ./rules/machine { Change, Machine }
import ./rules/numbering { bay_of, side_name }

var asked_about: Machine? = none

live clockwork = play.game.machine

pub live is_needed = play.outlook != :delivery

// A hint shows whenever the machine is as it was when he was last asked.
pub live hint: Change? = if @is_needed and @asked_about == @clockwork {
  hints.next_step(@clockwork, play.street.mended_machine())
} else {
  none
}

pub fn ask() { @asked_about = @clockwork }

pub fn put_in_words(change: Change) -> Text {
  match change {
    :swap_wires(a, b) => "Swap plugs {a + 1} and {b + 1}."
    :swap_gears(bay, source) => gear_advice(bay, source)
    :swap_relays(socket, source) => "Swap {name_relay(socket)} with {name_relay(source)}."
    :file(bay, place) => if @clockwork.cams[bay][place] == :raised {
      "File lobe {place + 1} off the {play.signs[bay].title} cam."
    } else {
      "Put lobe {place + 1} back on the {play.signs[bay].title} cam."
    }
  }
}

fn gear_advice(bay: Int, source: Int) -> Text {
  gear = @clockwork.mounts[source] else panic("every solution has a gear in each bay")
  home = match @clockwork.mount(source) {
    :stud(lender) => "{play.signs[lender].title} bay"
    :peg(_) => "spares"
  }

  "Give the {play.signs[bay].title} bay the {gear.teeth}-tooth gear from the {home}."
}

fn name_relay(slot: Int) -> Text {
  kind = @clockwork.relays[slot].name
  :socket(contact) = @clockwork.slot(slot) else return "the spare {kind} relay"
  "the {kind} relay in the {play.signs[bay_of(contact)].title} bay’s {side_name(contact)} socket"
}
