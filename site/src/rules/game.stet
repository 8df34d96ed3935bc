// One street in motion: its machine, the motor's position and the hawker.
import ./gears { Tick }
import ./hawker { Flicker, Hawker }
import ./machine { Machine }
import ./trips { Spot, Trip, could_carry }

pub type Game {
  pub readonly machine: Machine,
  pub readonly beside: List<List<Size>>,
  pub readonly tick: Tick,
  pub readonly hawker: Hawker,
}
  claim @beside.size == @machine.wires.size
  // Whatever has been done to the machine, the tube that he's in has a closed contact behind it.
  claim if @hawker is :in_tube(tube) {
    tube < @machine.wires.size and @machine.is_relay_closed(@machine.wires[tube], @tick)
  }
  // The machine as it stands could have carried him there from the first tube.
  claim if @hawker is :in_tube(tube) { could_carry(@machine, @beside, Spot { tube, tick: @tick }) }
  // He's never more than one walk from home.
  claim if @hawker is :fallen(from, ticks_left, _) { from < @beside.size and ticks_left <= 20 }

pub fn Game.new(take machine: Machine, take beside: List<List<Size>>) -> Game {
  require beside.size == machine.wires.size
  claim result.tick == 0 and result.machine == old machine and result.beside == old beside
  claim result.hawker
    == if result.machine.is_lit(0, 0) { Hawker.in_tube(0) } else { Hawker.fallen(0, 0, :timing) }

  lights = machine.lights(0)
  start = hawker.trudge(hawker.home_tube, 0, :timing, Flicker { before: lights, after: lights })
  Game { machine, beside, tick: 0, hawker: start }
}

// The bus's window is the last tube.
pub fn Game.is_delivered(self) -> Bool {
  // The roof won't do. He has to be in the tube on the sealed bay's second contact.
  claim result
    == (@hawker is :in_tube(tube) and @machine.wires[tube] == (@machine.cams.size - 1) * 2 + 1)

  @hawker is :in_tube(tube) and tube == @beside.size - 1
}

pub fn Game.lights(self) -> List<Bool> { @machine.lights(@tick) }

spec fn lit_up(before: Game, after: Game, tube: Int) -> Bool {
  not before.machine.is_lit(tube, before.tick) and after.machine.is_lit(tube, after.tick)
}

// He stays in a tube while it's lit. When it goes dark, he steps into the first beside it that has
// just lit up, and he falls only if there's none.
spec fn obeys_the_lights(before: Game, after: Game) -> Bool {
  :in_tube(tube) = before.hawker else return true
  if after.machine.is_lit(tube, after.tick) { return after.hawker == before.hawker }
  choices = before.beside[tube]
  match after.hawker {
    :in_tube(next) => choices.has(next)
      and lit_up(before, after, next)
      and every i in 0..choices.size {
        if lit_up(before, after, choices[i]) {
          any j in 0..=i { choices[j] == next }
        }
      }
    :fallen(from, ticks_left, cause) => from == tube
      and ticks_left == 20
      and cause == :timing
      and every other in choices { not lit_up(before, after, other) }
  }
}

// After a fall, each tick brings him a step nearer home. There he gets into the first tube as soon
// as it's lit, and into no other, so a fall is never a shortcut.
spec fn walks_home(before: Game, after: Game) -> Bool {
  :fallen(from, ticks_left, cause) = before.hawker else return true
  if ticks_left > 0 {
    return after.hawker is :fallen(same, left, why)
      and (same, left, why) == (from, ticks_left - 1, cause)
  }

  after.hawker
    == if after.machine.is_lit(0, after.tick) { Hawker.in_tube(0) } else { before.hawker }
}

// Turns the motor by one tick. It stops once he's at the window, which keeps the window lit.
pub fn Game.advance(edit self) {
  claim obeys_the_lights(old self, self)
  claim walks_home(old self, self)
  claim identical(@machine, old @machine) and identical(@beside, old @beside)
  claim if old @is_delivered() {
    identical(self, old self)
  } else {
    @tick == gears.tick_after(old @tick)
  }

  if @is_delivered() { return }
  tick = gears.tick_after(@tick)
  if @hawker is :in_tube(tube) {
    proof trips.goes_on(@machine, @beside, Spot { tube, tick: @tick })
  }

  proof trips.is_carried(@machine, @beside, Trip { start: tick, ticks: 0 })
  flicker = Flicker { before: @lights(), after: @machine.lights(tick) }
  @hawker = match @hawker {
    :in_tube(tube) => hawker.react(tube, @beside[tube], flicker)
    :fallen(from, ticks_left, cause) => hawker.trudge(from, ticks_left, cause, flicker)
  }

  @tick = tick
}

// Replaces the machine with a changed one, without stopping the motor.
pub fn Game.refit(edit self, take changed: Machine) {
  require changed.wires.size == @machine.wires.size

  // He stays exactly if the new machine could have carried him to where he is.
  claim if old @hawker is :in_tube(tube) {
    @hawker
      == if could_carry(@machine, @beside, Spot { tube, tick: @tick }) {
        Hawker.in_tube(tube)
      } else {
        Hawker.fallen(tube, 20, :change)
      }
  }

  // No hand can put him into a tube, and none can shake him out of the first while it's lit.
  claim if @hawker is :in_tube(_) { @hawker == old @hawker }
  claim if old @hawker == :in_tube(0) { (@hawker == :in_tube(0)) == @machine.is_lit(0, @tick) }
  claim if old @hawker is :fallen(_, _, _) { @hawker == old @hawker }
  claim @tick == old @tick and identical(@beside, old @beside)
  claim if old @is_delivered() { identical(self, old self) } else { @machine == old changed }

  if @is_delivered() { return }
  proof trips.is_carried(changed, @beside, Trip { start: @tick, ticks: 0 })
  if @hawker is :in_tube(tube)
      and not trips.spots(changed, @beside).has(Spot { tube, tick: @tick }) {
    @hawker = :fallen(tube, hawker.walk_ticks, :change)
  }

  @machine = changed
}

// A claim can't call a method that edits, so it uses this.
fn advanced(game: Game) -> Game {
  var next = copy game
  next.advance()
  next
}

// The game after it has been left alone for this many ticks.
pub spec fn later(game: Game, ticks: Int) -> Game {
  claim identical(result.machine, game.machine) and identical(result.beside, game.beside)

  if ticks <= 0 { game } else { advanced(later(game, ticks - 1)) }
}

// He hasn't fallen in this many ticks, and a delivery hasn't stopped the motor early.
spec fn rides_for(game: Game, ticks: Int) -> Bool {
  (every i in 0..=ticks { later(game, i).hawker is :in_tube(_) })
    and every i in 0..ticks { not later(game, i).is_delivered() }
}

// The trips by which a change is judged are just what the game does when it's left alone.
pub proof fn trips_are_real(game: Game, trip: Trip) {
  require game.hawker == :in_tube(0) and game.tick == trip.start and trip.ticks >= 0
  decreases trip.ticks

  spec now = later(game, trip.ticks)
  spec reached = trips.spot_after(game.machine, game.beside, trip.start, trip.ticks)
  claim (reached is not none) == rides_for(game, trip.ticks)
  claim if reached is some(spot) { now.hawker == :in_tube(spot.tube) and now.tick == spot.tick }

  if trip.ticks > 0 { trips_are_real(game, Trip { ..trip, ticks: trip.ticks - 1 }) }
}

// The same street and machine, with him put in the first tube.
fn started_at(game: Game, tick: Tick) -> Game? {
  claim never panics

  if not game.machine.lights(tick)[0] { return none }
  proof trips.is_carried(game.machine, game.beside, Trip { start: tick, ticks: 0 })
  Game { ..game, tick, hawker: :in_tube(0) }
}

// However a street was won, its machine can take him from the stall to the window by itself.
pub proof fn only_a_working_machine_wins(won: Game) {
  require won.is_delivered()
  claim any trip: Trip { delivers_unaided(won, trip) }

  spec window = Spot { tube: won.beside.size - 1, tick: won.tick }
  prove every trip: Trip {
    if trips.spot_after(won.machine, won.beside, trip.start, trip.ticks) == window {
      delivers_unaided(won, Trip { ..trip, ticks: max(trip.ticks, 0) })
    }
  } by {
    if started_at(won, trip.start) is some(game) {
      trips_are_real(game, Trip { ..trip, ticks: max(trip.ticks, 0) })
    }
  }
}

spec fn delivers_unaided(won: Game, trip: Trip) -> Bool {
  game = started_at(won, trip.start) else return false
  rides_for(game, trip.ticks) and later(game, trip.ticks).is_delivered()
}

// A fallen hawker starts again within one walk and one cycle, if the first tube ever lights.
pub proof fn gets_home_and_starts_again(game: Game, lit_at: Tick) {
  require game.hawker is :fallen(_, _, _)
    and game.machine.is_relay_closed(game.machine.wires[0], lit_at)
  claim any ticks in 1..=20 + gears.cycle { later(game, ticks).hawker == :in_tube(0) }

  keeps_walking(game, lit_at, 20 + gears.cycle)
}

// How many more ticks he'll spend on the pavement, if the first tube is lit only at `lit_at`.
spec fn longest_wait(game: Game, lit_at: Tick) -> Int {
  :fallen(_, ticks_left, _) = game.hawker else return 0
  ticks_left + 1 + (lit_at - game.tick - ticks_left - 1).floor_mod(gears.cycle)
}

// Until he starts again, every tick takes one off that wait.
proof fn keeps_walking(game: Game, lit_at: Tick, ticks: Size) {
  require game.hawker is :fallen(_, _, _)
    and game.machine.is_relay_closed(game.machine.wires[0], lit_at)

  spec now = later(game, ticks)
  claim (any earlier in 1..=ticks { later(game, earlier).hawker == :in_tube(0) })
    or (now.hawker is :fallen(_, _, _)
      and identical(now.machine, game.machine)
      and longest_wait(now, lit_at) == longest_wait(game, lit_at) - ticks)

  if ticks > 0 { keeps_walking(game, lit_at, ticks - 1) }
}
