// One street in motion: its machine, the motor's position and the hawker.
import ./gears { Tick }
import ./hawker { Flicker, Hawker }
import ./machine { Machine }

pub type Game {
  pub readonly machine: Machine,
  pub readonly beside: List<List<Size>>,
  pub readonly tick: Tick,
  pub readonly hawker: Hawker,
}
  claim @beside.size == @machine.wires.size
  // Whatever has been done to the machine, the tube that he's in has a closed contact behind it.
  claim if @hawker is :in_tube(tube) {
    tube < @machine.wires.size and @machine.is_closed(@machine.wires[tube], @tick)
  }

pub fn Game.new(take machine: Machine, take beside: List<List<Size>>) -> Game {
  require beside.size == machine.wires.size

  lights = machine.lights(0)
  start = hawker.trudge(hawker.home_tube, 0, Flicker { before: lights, after: lights })
  Game { machine, beside, tick: 0, hawker: start }
}

// The bus's window is the last tube.
pub fn Game.is_delivered(self) -> Bool { @hawker is :in_tube(tube) and tube == @beside.size - 1 }

pub fn Game.lights(self) -> List<Bool> { @machine.lights(@tick) }

// Turns the motor by one tick. It stops once he's at the window, which keeps the window lit.
pub fn Game.advance(edit self) {
  claim identical(@machine, old @machine)
  claim if old @is_delivered() {
    identical(self, old self)
  } else {
    @tick == gears.tick_after(old @tick)
  }

  if @is_delivered() { return }
  tick = gears.tick_after(@tick)
  flicker = Flicker { before: @lights(), after: @machine.lights(tick) }
  @hawker = match @hawker {
    :in_tube(tube) => hawker.react(tube, @beside[tube], flicker)
    :fallen(from, ticks_left) => hawker.trudge(from, ticks_left, flicker)
  }

  @tick = tick
}

// Replaces the machine with a changed one, without stopping the motor. The hawker can't tell a
// hand from a cam, so he goes by the same rule if his tube goes dark.
pub fn Game.refit(edit self, take changed: Machine) {
  require changed.wires.size == @machine.wires.size
  claim @tick == old @tick
  claim if old @is_delivered() { identical(self, old self) } else { @machine == old changed }

  if @is_delivered() { return }
  flicker = Flicker { before: @lights(), after: changed.lights(@tick) }
  if @hawker is :in_tube(tube) { @hawker = hawker.react(tube, @beside[tube], flicker) }
  @machine = changed
}
