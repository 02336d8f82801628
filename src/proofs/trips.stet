// Lemmas for the claims about trips.
part of trips

proof fn pairs_are_no_worse(grid: Grid, load: Load, tripped: [Bool], line: Int) {
  require tripped.size == grid.lines.size, tripped.get(line) == true
  claim if safety.connects_everyone(grid, load, tripped) { not has_pair(grid, load, tripped, line) }
}

proof fn last_pair_disconnects(grid: Grid, load: Load, tripped: [Bool], line: Int, last: Int) {
  require tripped.size == grid.lines.size, tripped.get(line) == true
  require every i in 0..tripped.size { not tripped[i] or i == line or i == last }
  require not safety.connects_everyone(grid, load, tripped)
  claim has_pair(grid, load, tripped, line)
}
