import ./cams
import ./machine { Change }
import ./meddling { meddle }
import ./relays { Relay }
import ./signs
import ./streets

fn outlook_after(number: Int, changes: [Change]) -> Outlook {
  street = streets.all[number]
  var played = street.start()
  played.refit(played.machine.after(changes))
  outlook(played, signs.route(street.signs()))
}

test "each of Lantern Row's faults is found in turn" {
  expect outlook_after(0, []) == :stuck(2, 3, :early(3))
  expect outlook_after(0, [:file(1, 6)]) == :stuck(3, 4, :next_always_lit)
  expect outlook_after(0, [:file(1, 6), :swap_gears(2, 6)]) == :stuck(5, 6, :early(3))
}

test "a solution is forecast to deliver" {
  number = each(0..streets.count)
  expect outlook_after(number, streets.all[number].solution) == :delivery
}

test "filing the front of a run of lobes makes its tube late" {
  expect outlook_after(0, [:file(1, 4)]) == :stuck(1, 2, :late(3))
}

test "he never starts if the stall's cam is filed smooth" {
  expect outlook_after(0, [:file(0, 0), :file(0, 1), :file(0, 4), :file(0, 5)]) == :never_starts
}

test "a stopped cam holds on to him, or never offers him a tube" {
  expect outlook_after(0, [:swap_gears(0, 2)]) == :stuck(0, 1, :never_let_go)
  expect outlook_after(0, [:file(1, 6), :file(2, 0)]) == :stuck(3, 4, :next_never_lit)
}

test "an arrow lures him from a tube that lights on time" {
  // The arrow and the bus both light as he finishes his second stride.
  rims = ["##..##..", "....#...", "....##.."].map(rim => cams.cut(rim))
  row: List<signs.Sign> = [:stall, :arrow, :bus]
  clockwork = Machine(List.filled(3, some(gears.Gear.medium)), rims, List.filled(6, Relay.plain))
  played = Game(clockwork, signs.neighbors(row))
  expect outlook(played, signs.route(row)) == :stuck(1, 4, :lured_away)
}

test "on Dawdle Street, a slow relay gets him past the arrow" {
  repairs = streets.all[6].solution
  expect outlook_after(6, repairs[..3]) == :stuck(5, 8, :lured_away)
  expect repairs[3] is :swap_relays(6, _) and outlook_after(6, repairs[..4]) is :stuck(8, 9, _)
}

expect lag(94, 1) == 3 and lag(1, 94) == -3

test "a delivery is forecast just when one is coming" (
  number: streets.Number,
  steps: List<(u8, u8, u8)>,
) {
  street = streets.all[number]
  var played = street.start()
  played.refit(street.mended_machine())
  for (kind, a, b) in steps {
    played.refit(played.machine.after([meddle(played.machine, kind, a, b)]))
  }

  foretold = outlook(played, signs.route(street.signs()))
  for _ in 0..10 * cycle { played.advance() }
  expect played.is_delivered() == (foretold == :delivery)
}
