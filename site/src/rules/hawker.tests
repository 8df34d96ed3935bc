fn flicker(before: Str, after: Str) -> Flicker {
  Flicker { before: before.bytes.map(c => c == '#'), after: after.bytes.map(c => c == '#') }
}

test "he steps into a tube that lights just as his own goes dark" {
  expect react(0, [1], flicker("#..", ".#.")) == :in_tube(1)
}

test "he stays for as long as his own tube is lit" {
  expect react(0, [1], flicker("#..", "##.")) == :in_tube(0)
}

test "he falls if the next tube is early, late or out of reach" {
  expect react(0, [1], flicker("##.", ".#.")) == :fallen(0, 20, :timing)
  expect react(0, [1], flicker("#..", "...")) == :fallen(0, 20, :timing)
  expect react(0, [1], flicker("#..", "..#")) == :fallen(0, 20, :timing)
}

test "when two tubes light together, he takes one of them" {
  expect react(1, [2, 0], flicker(".#.", "#.#")) == :in_tube(2)
}

test "he finishes his walk, and then waits for his own tube" {
  expect trudge(2, 1, :change, flicker("...", "#..")) == :fallen(2, 0, :change)
  expect trudge(2, 0, :change, flicker("...", ".##")) == :fallen(2, 0, :change)
  expect trudge(2, 0, :change, flicker("...", "#..")) == :in_tube(0)
}
