import ./samples { grid_of, load_of, out_flags }

// Twin lines, written in opposite directions, lead from junction 0 to 1, and a spur goes on to 2.
fn examine_outage(lines: [Int], load: Load) -> Finding {
  sample = grid_of(3, [(0, 1, 7, 100), (1, 0, 7, 100), (1, 2, 3, 100)])
  examine(sample, load, out_flags(sample, lines))
}

test "a line may be at its limit but not over it, in either direction" {
  expect examine_outage([each(0, 1)], load_of([100, -100, 0])) == :safe

  load = load_of([100.001, -100.001, 0])
  expect examine_outage([], load) == :safe
  expect examine_outage([1], load) == :overloads([Overload { line: 0, watts: 100_001_000 }])
  expect examine_outage([0], load) == :overloads([Overload { line: 1, watts: -100_001_000 }])
}

test "a junction may be cut off only if it has neither demand nor generation" {
  expect examine_outage([2], load_of([50, -50, 0])) == :safe
  expect examine_outage([0, 1, 2], load_of([0, 0, 0])) == :safe
  expect examine_outage([2], load_of([50.001, -50, -0.001])) == :cuts_off([2])
  expect examine_outage([2], load_of([40, -50, 10])) == :cuts_off([2])
  expect examine_outage([0, 1], load_of([60, -50, -10])) == :cuts_off([1, 2])
}

test "a junction that supplies itself still mustn't be cut off" {
  load = Load { demand: [0, 50, 5], generation: [50, 0, 5] }
  expect examine_outage([2], load) == :cuts_off([2])
}
