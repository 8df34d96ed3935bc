// One street in motion: its machine, the motor's position and the hawker.
import ./gears { Tick }
import ./hawker { Flicker, Hawker }
import ./machine { Machine }

pub type Game {
  pub readonly machine: Machine,
  pub readonly beside: List<List<Size>>,
  pub readonly tick: Tick,
  pub readonly hawker: Hawker,
}
  claim @beside.size == @machine.wires.size
  // Whatever has been done to the machine, the tube that he's in has a closed contact behind it.
  claim if @hawker is :in_tube(tube) {
    tube < @machine.wires.size and @machine.is_closed(@machine.wires[tube], @tick)
  }

pub fn Game.new(take machine: Machine, take beside: List<List<Size>>) -> Game {
  require beside.size == machine.wires.size

  lights = machine.lights(0)
  start = hawker.trudge(hawker.home_tube, 0, Flicker { before: lights, after: lights })
  Game { machine, beside, tick: 0, hawker: start }
}

// The bus's window is the last tube.
pub fn Game.is_delivered(self) -> Bool { @hawker is :in_tube(tube) and tube == @beside.size - 1 }

pub fn Game.lights(self) -> List<Bool> { @machine.lights(@tick) }

spec fn is_fed(game: Game, tube: Int) -> Bool {
  0 <= tube < game.machine.wires.size
    and game.machine.is_closed(game.machine.wires[tube], game.tick)
}

spec fn lit_up(before: Game, after: Game, tube: Int) -> Bool {
  not is_fed(before, tube) and is_fed(after, tube)
}

// He stays in a tube while it's lit. When it goes dark, he steps into one beside it that has just
// lit up, and he falls only if there's none.
spec fn obeys_the_lights(before: Game, after: Game) -> Bool {
  :in_tube(tube) = before.hawker else return true
  if is_fed(after, tube) { return after.hawker == before.hawker }
  match after.hawker {
    :in_tube(next) => before.beside[tube].has(next) and lit_up(before, after, next)
    :fallen(_, _) => every other in before.beside[tube] { not lit_up(before, after, other) }
  }
}

// Turns the motor by one tick. It stops once he's at the window, which keeps the window lit.
pub fn Game.advance(edit self) {
  claim obeys_the_lights(old self, self)

  // A fall is never a shortcut.
  claim if old @hawker is :fallen(_, _) and @hawker is :in_tube(tube) { tube == 0 }
  claim identical(@machine, old @machine)
  claim if old @is_delivered() {
    identical(self, old self)
  } else {
    @tick == gears.tick_after(old @tick)
  }

  if @is_delivered() { return }
  tick = gears.tick_after(@tick)
  flicker = Flicker { before: @lights(), after: @machine.lights(tick) }
  @hawker = match @hawker {
    :in_tube(tube) => hawker.react(tube, @beside[tube], flicker)
    :fallen(from, ticks_left) => hawker.trudge(from, ticks_left, flicker)
  }

  @tick = tick
}

// Replaces the machine with a changed one, without stopping the motor. The hawker can't tell a
// hand from a cam, so he goes by the same rule if his tube goes dark.
pub fn Game.refit(edit self, take changed: Machine) {
  require changed.wires.size == @machine.wires.size
  claim obeys_the_lights(old self, self)
  claim if old @hawker is :fallen(_, _) { @hawker == old @hawker }
  claim @tick == old @tick
  claim if old @is_delivered() { identical(self, old self) } else { @machine == old changed }

  if @is_delivered() { return }
  flicker = Flicker { before: @lights(), after: changed.lights(@tick) }
  if @hawker is :in_tube(tube) { @hawker = hawker.react(tube, @beside[tube], flicker) }
  @machine = changed
}
