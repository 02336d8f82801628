import ./samples { grid_of, out_flags }

test "a ring parts only when two of its lines are out" {
  ring = grid_of(4, [(0, 1, 1, 1), (2, 3, 1, 1), (1, 2, 1, 1), (3, 0, 1, 1)])
  expect Set.of(ring.islands(out_flags(ring, [each(0..4)]))).size == 1

  islands = ring.islands(out_flags(ring, [2, 3]))
  expect islands[0] == islands[1] and islands[1] != islands[2] and islands[2] == islands[3]
}
