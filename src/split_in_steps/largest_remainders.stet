// Rounds amounts to whole steps that have a given total, by the method of largest remainders.
import big { Integer }
import ./step_count { StepCount }

// Returns those of the pieces that have to go to the step on their other side to reach the total.
// Those that are nearest to it go first. If only some of several equals have to, they're spread
// evenly through the list, starting with the first. Returns none if that can't reach the total.
internal fn largest_remainders(counts: [StepCount], pieces: [Int], total: Integer) -> List<Int>? {
  var shortfall = total
  for piece in pieces { shortfall = shortfall.sub(counts[piece].nearest) }
  if shortfall.is_zero() { return [] }

  var movable = pieces.filter(piece => counts[piece].side() == shortfall.sign())
  needed = try shortfall.abs().to_int()
  if needed > movable.size { return none }

  // The first sort is only for speed, and leaves the exact one almost nothing to do.
  movable.sort_by(piece => -counts[piece].rough_distance())
  movable.sort_with((a, b) => counts[a].is_further_than(counts[b]))
  last = counts[movable[needed - 1]]
  nearer = movable[..movable.partition_point(piece => counts[piece].is_further_than(last))]
  equals =
    movable[nearer.size..movable.partition_point(piece => not last.is_further_than(counts[piece]))]
  nearer + spread_over(equals, needed - nearer.size)
}

fn spread_over(pieces: [Int], count: Size) -> List<Int> {
  List.filled_by(count, n => pieces[n * pieces.size / count])
}
