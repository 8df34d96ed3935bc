// The game that's being played, and the motor that drives it.
import json { Json }
import storage
import ./progress
import ./rules/forecast
import ./rules/game { Game }
import ./rules/logbook { Entry }
import ./rules/machine { Change, Machine }
import ./rules/signs { neighbors, route }
import ./rules/streets
import ./rules/timeline { Timeline }

pub table Speed | label: Str | ticks_per_second: F64 {
  slow          | "Slow"     | 2.5
  usual         | "Usual"    | 7.0
  fast          | "Fast"     | 16.0
}

pub var street_number: streets.Number = progress.next_street
pub live street = streets.all[@street_number]
pub live signs = @street.signs()

// This changes whenever a street is opened, even if it's the same one.
pub var visit = 0

// The logbooks of the unfinished streets. Every tab writes in the same ones.
data Logbooks { by_street: Map<Int, List<Entry>> = Map() }
Logbooks is Json

live logbooks = storage.slot("logbooks", Logbooks {}, on.outside_change: follow_logbook())
live entries: List<Entry> = @logbooks.value.by_street.get(@street_number) else []
live logged_machine = logbook.replay(@street.machine(), @entries)

var played = Timeline(Game(@logged_machine, neighbors(@signs)))
pub live game = @played.game
pub live checkpoint = @played.checkpoint

pub var is_running = true
pub var speed = Speed.usual

// How far the motor has turned toward its next tick, from 0 up to 1.
var part_tick = 0.0

// In the middle of a tick, no follower is on the very edge of a lobe.
const mid_tick = 0.5

// The knife switch feeds every tube that doesn't flash, such as the shops' names.
pub var is_switch_closed = true

pub live lights = @game.lights()

pub live cam_contacts =
  List.filled_by(@lights.size, contact => @game.machine.is_cam_closed(contact, @game.tick))

pub live relay_contacts =
  List.filled_by(@lights.size, contact => @game.machine.is_relay_closed(contact, @game.tick))

pub live outlook = forecast.outlook(@checkpoint, route(@signs))
pub live can_undo = not @entries.is_empty() and not @game.is_delivered()
pub live can_crank_back = @played.can_turn_back()
pub live motor_position = F64(@game.tick) + @part_tick

pub fn open_street(number: streets.Number) {
  // It can't lose a change, or the record of a delivery.
  claim never uses Storage.set

  @street_number = number
  @visit += 1
  @played = Timeline(Game(@logged_machine, neighbors(@signs)))
  @part_tick = 0.0
  @is_running = true
}

pub fn tinker(change: Change) {
  if @game.machine.after([change]) != @game.machine { write(:changed(change)) }
}

pub fn put_everything_back() {
  if @street.machine() != @game.machine { write(:put_everything_back) }
}

fn write(entry: Entry) {
  if @game.is_delivered() { return }
  number = @street_number
  @logbooks.change(it => it.by_street.get_or_insert(number, []).push(entry))
  follow_logbook()
}

pub fn take_back() {
  if not @can_undo { return }
  number = @street_number
  _ = @logbooks.change(it => it.by_street.get_or_insert(number, []).pop())
  follow_logbook()
}

fn follow_logbook() { @played.refit(@logged_machine) }

pub fn start_or_stop() { @is_running = not @is_running }

pub fn set_speed(chosen: Speed) { @speed = chosen }

// Stops the motor, and turns it on by one tick.
pub fn crank() {
  if @game.is_delivered() { return }
  @is_running = false

  // Cranking back has to leave every gear just as it stands now, wherever the motor stopped.
  advance(@part_tick)
  @part_tick = mid_tick
}

// Stops the motor, and turns it back by one tick.
pub fn crank_back() {
  if not @can_crank_back { return }
  @is_running = false
  @part_tick = @played.turn_back()
}

// Cranking back will bring the motor to `back_to`, which is a part of the tick that's ending.
fn advance(back_to: F64) {
  @played.advance(back_to)
  if @game.is_delivered() { finish_street(@street_number) }
}

// The next visit will find the street broken again.
fn finish_street(number: streets.Number) {
  progress.record_delivery(number)
  _ = @logbooks.change(it => it.by_street.swap_remove(number))
}

pub fn throw_switch() { @is_switch_closed = not @is_switch_closed }

task run_motor {
  run while @is_running and not @game.is_delivered()

  var last_frame = await Window.next_frame()
  loop {
    now = await Window.next_frame()

    // A hidden tab gets no frames, so a long gap counts as a short one.
    @part_tick += min(now - last_frame, 250.0) / 1000.0 * @speed.ticks_per_second
    last_frame = now
    while @part_tick >= 1.0 {
      @part_tick -= 1.0

      // What's left of `part_tick` belongs to the next tick. The motor ran right through this one,
      // so there's no stop to go back to, and cranking back goes to its middle.
      advance(mid_tick)
    }
  }
}
