// The game that's being played, and the motor that drives it.
import extra/undo
import ./progress
import ./rules/forecast
import ./rules/game { Game }
import ./rules/machine { Change, Machine }
import ./rules/signs { neighbors, route }
import ./rules/streets

pub table Speed | label: Str | ticks_per_second: F64 {
  slow          | "Slow"     | 2.5
  usual         | "Usual"    | 7.0
  fast          | "Fast"     | 16.0
}

pub var street_number: streets.Number = progress.next_street
pub var game = streets.all[@street_number].start()
var history = undo.History<Machine>.new()

// The machines of the streets that were left half mended, by their numbers.
var unfinished = Map<Int, Machine>()

// The game as it was at the last change, or the start of this cycle. Forecasts are made from here,
// so they needn't be made again at every tick.
pub var checkpoint = @game

pub var is_running = true
pub var speed = Speed.usual

// How far the motor has turned toward its next tick, from 0 up to 1.
var part_tick = 0.0

// The knife switch feeds every tube that doesn't flash, such as the shops' names.
pub var is_switch_closed = true

pub live street = streets.all[@street_number]
pub live signs = @street.signs()
pub live lights = @game.lights()

pub live contacts =
  List.filled_by(@lights.size, contact => @game.machine.is_closed(contact, @game.tick))

pub live outlook = forecast.outlook(@checkpoint, route(@signs))
pub live can_undo = @history.can_undo() and not @game.is_delivered()
pub live motor_position = F64(@game.tick) + @part_tick

pub fn open_street(number: streets.Number) {
  if not @game.is_delivered() { @unfinished[@street_number] = @game.machine }
  @street_number = number
  @game = Game(@unfinished.swap_remove(number) else @street.machine(), neighbors(@signs))
  @checkpoint = @game
  @history.clear()
  @part_tick = 0.0
  @is_running = true
}

pub fn tinker(change: Change) { rebuild(@game.machine.after([change])) }

pub fn put_everything_back() { rebuild(@street.machine()) }

fn rebuild(take changed: Machine) {
  if changed == @game.machine or @game.is_delivered() { return }
  @history.record(@game.machine)
  refit(changed)
}

pub fn take_back() {
  var earlier = copy @game.machine
  if @history.undo(edit earlier) { refit(earlier) }
}

fn refit(take changed: Machine) {
  @game.refit(changed)
  @checkpoint = @game
}

pub fn start_or_stop() { @is_running = not @is_running }

pub fn set_speed(chosen: Speed) { @speed = chosen }

// Stops the motor, and turns it on by one tick.
pub fn crank() {
  if @game.is_delivered() { return }
  @is_running = false
  advance()

  // In the middle of a tick, no follower is on the very edge of a lobe.
  @part_tick = 0.5
}

fn advance() {
  @game.advance()
  if @game.tick == 0 { @checkpoint = @game }
  if @game.is_delivered() { progress.record_delivery(@street_number) }
}

pub fn throw_switch() { @is_switch_closed = not @is_switch_closed }

task run_motor {
  run while @is_running and not @game.is_delivered()

  var last_frame = await Window.next_frame()
  loop {
    now = await Window.next_frame()

    // A hidden tab gets no frames, so a long gap counts as a short one.
    @part_tick += min(now - last_frame, 250.0) / 1000.0 * @speed.ticks_per_second
    last_frame = now
    while @part_tick >= 1.0 {
      @part_tick -= 1.0
      advance()
    }
  }
}
