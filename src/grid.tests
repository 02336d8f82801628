import ./samples { grid_of, without }

test "a ring parts only when two of its lines are out" {
  ring = grid_of(4, [(0, 1, 1, 1), (2, 3, 1, 1), (1, 2, 1, 1), (3, 0, 1, 1)])
  expect Set.of(ring.islands(without(ring, [each(0..4)]))).size == 1

  islands = ring.islands(without(ring, [2, 3]))
  expect islands[0] == islands[1] and islands[1] != islands[2] and islands[2] == islands[3]
}
