// The game that's being played, and the motor that drives it.
import ./rules/machine { Change }
import ./rules/streets

const ticks_per_second = 7.0

pub var street_number: streets.Number = 0
pub var game = streets.all[0].start()

// How far the motor has turned toward its next tick, from 0 up to 1.
var part_tick = 0.0

// The knife switch feeds every tube that doesn't flash, such as the shops' names.
pub var is_switch_closed = true

pub live street = streets.all[@street_number]
pub live signs = @street.signs()
pub live lights = @game.lights()

pub live contacts =
  List.filled_by(@lights.size, contact => @game.machine.is_closed(contact, @game.tick))

pub live motor_position = F64(@game.tick) + @part_tick

pub fn tinker(change: Change) { @game.refit(@game.machine.after([change])) }

pub fn throw_switch() { @is_switch_closed = not @is_switch_closed }

task run_motor {
  run while not @game.is_delivered()

  var last_frame = await Window.next_frame()
  loop {
    now = await Window.next_frame()

    // A hidden tab gets no frames, so a long gap counts as a short one.
    @part_tick += min(now - last_frame, 250.0) / 1000.0 * ticks_per_second
    last_frame = now
    while @part_tick >= 1.0 {
      @part_tick -= 1.0
      @game.advance()
    }
  }
}
