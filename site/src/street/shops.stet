// The shops' names, and the unhelpful things that their windows say.
import ../point { Point }
import ../rules/signs { Sign }
import ./alphabet
import ./neon { Gas, Words }
import ./plots { Plot, fascia }

// The window's two lines flash with the sign's two tubes. The blade is an upright sign on the wall.
pub data Wording { gas: Gas, name: Text, lines: [Text; 2], blade: Text }

fn says(gas: Gas, name: Text, first: Text, second: Text, blade: Text) -> Wording {
  Wording { gas, name, lines: [first, second], blade }
}

pub table wording(sign: Sign) -> Wording {
  :stall      => says(:gold, "BUNS", "", "", "")
  :noodles    => says(:red, "LONG NOODLE", "ALL YOU", "CAN LIFT", "SLURP")
  :teapot     => says(:green, "TEA AT LAST", "OPEN", "EARLIER", "TEPID")
  :dentist    => says(:pink, "DR. YANK", "PAIN", "LESS", "RELAX")
  :cobbler    => says(:orange, "LEFT SHOES", "WHILE", "YOU HOP", "HEELS")
  :fishmonger => says(:blue, "RECENT FISH", "FRESH", "ONCE", "BONES")
  :umbrellas  => says(:violet, "UMBRELLAS", "CLOSED", "IF WET", "SORRY")
  :toaster    => says(:orange, "JUST TOAST", "BUTTER", "NOT HERE", "BURNT")
  :pawnshop   => says(:pink, "LUCKY PAWN", "WE BUY", "WE KEEP", "LOANS")
  :laundry    => says(:blue, "ONE SOCK", "SAME DAY", "NEXT YEAR", "MOIST")
  :gym        => says(:green, "GLASS JAW", "FIRST HIT", "FREE", "DODGE")
  :anchors    => says(:cyan, "USED ANCHORS", "SANK", "ONLY ONCE", "HEAVY")
  :conjurer   => says(:violet, "HAT TRICKS", "NOW OPEN", "NOW NOT", "VOILA")
  :clocks     => says(:orange, "ABOUT TIME", "BACK AT", "SOME POINT", "LATER")
  :florist    => says(:green, "LATE BLOOMS", "SAY IT", "YOURSELF", "WILTS")
  :trombones  => says(:blue, "SAD BRASS", "ONE NOTE", "NO CHANGE", "PARPS")
  :magnets    => says(:red, "MAGNETS", "PUSH", "TO PULL", "CLANG")
  :arrow      => says(:red, "NO EXIT", "THIS", "WAY", "")
  :bus        => says(:cyan, "NOT STOPPING", "", "", "")
}

fn name_center(plot: Plot) -> Point {
  match plot.sign {
    :stall => plot.place(Point(52, 48))
    :bus => plot.place(Point(88, 143))
    else => Point(plot.middle(), fascia + 16.0)
  }
}

pub view Name(plot: Plot, is_lit: Bool) {
  words = wording(plot.sign)
  largest = if plot.sign == :bus { 1.15 } else { 1.8 }
  scale = min(largest, (plot.width - 34.0) / alphabet.length(words.name))

  <Words
    words={words.name}
    center={name_center(plot)}
    scale={scale}
    gas={words.gas}
    is_lit={is_lit}
  />
  if plot.has_room_for_a_blade() {
    <neon.Strokes
      strokes={[neon.fine(words.gas, "M{plot.left + 12.0} 58 h24 v104 h-24 z")]}
      is_lit={is_lit}
    />
    <Words
      words={words.blade}
      center={Point(plot.left + 24.0, 67.0)}
      scale={1.3}
      gas={:violet}
      is_lit={is_lit}
      is_upright={true}
    />
  }
}

pub view WindowLine(plot: Plot, line: Int, is_lit: Bool) {
  words = wording(plot.sign)
  center = Point(plot.middle() - 16.0, fascia + 51.0 + F64(line) * 19.0)

  <Words
    words={words.lines[line]}
    center={center}
    scale={1.15}
    gas={if line == 0 { :white } else { words.gas }}
    is_lit={is_lit}
  />
}
