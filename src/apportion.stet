// Rounds amounts to whole numbers that have a given total, by the method of largest remainders.
import big { Integer }
import ./amount { Amount }

// Returns each amount's nearest whole number, except that just enough of them go to the one on
// their other side to reach the total. Those that are nearest to it go first, and among equals the
// earliest. Returns none if that can't reach the total.
internal fn apportioned(amounts: [Amount], total: Integer) -> List<Integer>? {
  var counts = amounts.map(amount => amount.rounded(:half_even)), shortfall = total
  for count in counts { shortfall = shortfall.sub(count) }
  if shortfall.is_zero() { return counts }

  direction = shortfall.sign()
  remainders =
    List.filled_by(amounts.size, at => amounts[at].minus(Amount.from_integer(counts[at])))
  zero = Amount(0)
  var movable = List.filled_by(amounts.size, at => Int(at))
  movable.retain(at => remainders[at].compare(zero) == direction)
  movable.sort_with((a, b) => remainders[a].compare(remainders[b]) == direction)

  needed = try shortfall.abs().to_int()
  if needed > movable.size { return none }
  for at in movable[..needed] { counts[at] = counts[at].add_int(direction) }
  counts
}
