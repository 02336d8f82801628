import random
import ./grid { Thousandths }
import ./model { Model, Wire, up_to }
import ./safety { Overload }
import ./samples { calendar_of, grid_of, load_of, out_flags, watching_all }

fn study_of(sample: Grid, surpluses: [Thousandths], booked: [Int], percent: Percent) -> List<Trip> {
  watching_all(sample, percent).study(sample, load_of(surpluses), out_flags(sample, booked))
}

test "a line may be at its emergency limit, which is rounded down, but not over it" {
  twins = grid_of(2, [(0, 1, 1, 100), (1, 0, 1, 30.004)])
  expect study_of(twins, [36.004, -36.004], [], 120).map(trip => trip.verdict) == [:ok, :ok]
  expect study_of(twins, [36.005, -36.005], [], 120).map(trip => trip.finding)
    == [:overloads([Overload { line: 1, watts: -36_005_000 }]), :safe]

  // Each of two lines would carry 36.0045 MW, which is under 120 percent before it's rounded.
  triplets = grid_of(2, List.filled(3, (0, 1, 1, 30.004)))
  expect study_of(triplets, [72.009, -72.009], [], 120).all(trip => trip.verdict is :overload)
}

test "only watched lines that are in service trip, but any line can be overloaded" {
  sample = grid_of(2, [(0, 1, 1, 100), (0, 1, 1, 100), (0, 1, 1, 100), (0, 1, 1, 40)])
  (security, load) = (Security { watched_lines: [0, 1, 2] }, load_of([90, -90]))
  expect security.first_failure(sample, load, out_flags(sample, [])) is none
  expect security.first_failure(sample, load, out_flags(sample, [0])) == Trip {
    line: 1,
    verdict: :overload,
    finding: :overloads([Overload { line: 3, watts: 45_000_000 }]),
  }
}

// Three lines lead from junction 0 to 1, and a spur goes on to 2.
fn with_spur() -> Grid {
  grid_of(3, List.filled(3, (0, 1, 1, 100)) + [(1, 2, 1, 100)])
}

test "a trip that disconnects someone fails only if that takes two or more jobs" {
  expect study_of(with_spur(), [20, -10, -10], [], 100).map(trip => trip.verdict)
    == [:ok, :ok, :ok, :at_risk]
  expect study_of(with_spur(), [20, -10, -10], [0, 1], 100) == [
    Trip { line: 2, verdict: :disconnection, finding: :cuts_off([1, 2]) },
    Trip { line: 3, verdict: :at_risk, finding: :cuts_off([2]) },
  ]
}

test "a trip that cuts off an idle junction disconnects nobody" {
  expect study_of(with_spur(), [300, -300, 0], [], 100)[3].verdict == :ok
  expect study_of(with_spur(), [301, -301, 0], [], 100)[3].verdict == :overload

  // Nor does a job on its spur excuse another line's trip.
  expect study_of(with_spur(), [10, -10, 0], [0, 1, 3], 100)[0].verdict == :disconnection
}

test "a trip is at risk even if it disconnects more with all of the jobs than with any one" {
  // Line 0 and a job on line 1 cut off junction 1. It takes both of the others to cut off 2 as
  // well.
  ring = grid_of(3, [(0, 1, 1, 100), (1, 2, 1, 100), (0, 2, 1, 100), (0, 2, 1, 100)])
  expect study_of(ring, [20, -10, -10], [2, 3], 100)[0].verdict == :disconnection
  expect study_of(ring, [20, -10, -10], [1, 2, 3], 100)
    == [Trip { line: 0, verdict: :at_risk, finding: :cuts_off([1, 2]) }]
}

test "if one job already disconnects someone, every trip is at risk" {
  expect study_of(with_spur(), [20, -10, -10], [3], 100)
    == [0, 1, 2].map(line => Trip { line, verdict: :at_risk, finding: :cuts_off([2]) })
}

test "on larger grids, the same trips are at risk as in the model" (seed: u64) {
  var rng = random.new(seed)
  size = 2 + rng.below(9)
  wires = List.filled_by(size - 1 + rng.below(size + 2), i => {
    from = if i + 1 < size { i + 1 } else { 1 + rng.below(size - 1) }
    Wire { from, to: rng.below(from), reactance: 1, limit: 100 }
  })

  var surpluses = List.filled_by(size, _ => -rng.below(2))
  surpluses[0] -= surpluses.sum()
  booked = up_to(wires.size).filter(_ => rng.below(4) == 0)

  expected = Model { junction_count: size, lines: wires }
  sample = calendar_of(expected).grid
  for trip in study_of(sample, surpluses.map(it => Thousandths(it)), booked, 100) {
    is_at_risk = expected.disconnects(surpluses, [trip.line])
      or booked.any(one => expected.disconnects(surpluses, [trip.line, one]))
    expect (trip.verdict is :at_risk) == is_at_risk
  }
}
