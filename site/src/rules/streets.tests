import ./meddling { meddle }

fn is_delivered_within(take played: Game, ticks: Int) -> Bool {
  for _ in 0..ticks { played.advance() }
  played.is_delivered()
}

test "no street solves itself" {
  expect not is_delivered_within(all[each(0..count)].start(), 1000)
}

test "every step of a solution is needed" {
  street = all[each(0..count)]
  for skipped in 0..street.solution.size {
    var changes = copy street.solution
    _ = changes.remove(skipped)
    var played = street.start()
    played.refit(street.machine().after(changes))
    expect not is_delivered_within(played, 500)
  }
}

test "the last two solutions use every kind of change, and move both new relays into sockets" {
  street = all[each(6, 7)]
  var clockwork = street.machine(), used = Set<Text>()
  for change in street.solution {
    clockwork.apply(change)
    used.add(match change {
      :swap_gears(_, _) => "gear"
      :file(_, _) => "file"
      :swap_wires(_, _) => "wire"
      :swap_relays(socket, _) => clockwork.relays[socket].name
    })
  }

  expect ["gear", "file", "wire", "contrary", "slow"].filter(it => not used.has(it)) == []
}

test "a mended street delivers him, wherever meddling left him" (
  number: Number,
  steps: List<(u8, u8, u8, u8)>,
) {
  street = all[number]
  var played = street.start()
  for (kind, a, b, ticks) in steps {
    played.refit(played.machine.after([meddle(played.machine, kind, a, b)]))
    for _ in 0..ticks % 32 { played.advance() }
  }

  played.refit(street.mended_machine())
  expect is_delivered_within(played, 3 * gears.cycle)
}
