// Lemmas for the claims about trips.
part of trips

proof fn returns_keep_connections(grid: Grid, more: [Bool], fewer: [Bool]) {
  require more.size == fewer.size, every i in 0..fewer.size { more[i] or not fewer[i] }
  claim every a: Int {
    every b: Int {
      if grid.connects(more, a, b) { grid.connects(fewer, a, b) }
    }
  }
}

proof fn pairs_are_no_worse(grid: Grid, load: Load, tripped: [Bool], line: Int) {
  require tripped.size == grid.lines.size, tripped.get(line) == true
  claim if safety.connects_everyone(grid, load, tripped) { not has_pair(grid, load, tripped, line) }

  prove every other in 0..tripped.size {
    if tripped[other] and safety.connects_everyone(grid, load, tripped) {
      not pair_disconnects(grid, load, line, other)
    }
  } by {
    returns_keep_connections(grid, tripped, just(grid, line, other))
  }
}

proof fn last_pair_disconnects(grid: Grid, load: Load, tripped: [Bool], line: Int, last: Int) {
  require tripped.size == grid.lines.size, tripped.get(line) == true
  require every i in 0..tripped.size { not tripped[i] or i == line or i == last }
  require not safety.connects_everyone(grid, load, tripped)
  claim has_pair(grid, load, tripped, line)

  other = if tripped.get(last) == true { last } else { line }
  prove tripped == just(grid, line, other)
  prove pair_disconnects(grid, load, line, other)
}
