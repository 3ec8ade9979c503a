type Sixths = Int where -15 <= it <= 15
type Total = Int where -8 <= it <= 8

fn shared_out(sixths: [Int], total: Int) -> List<Int>? {
  counts = try apportioned(sixths.map(n => Amount(n).scaled(1, 6)), Integer.from_int(total))
  counts.map(count => count.to_int() else panic("it's small"))
}

expect shared_out([], 0) == []
expect shared_out([9, 15], 4) == [2, 2]
expect shared_out([1, 2, 2, 1], 1) == [0, 1, 0, 0]
expect shared_out([-1, -2, -2, -1], -1) == [0, -1, 0, 0]
expect shared_out([5, 4, 4, 5], 3) == [1, 0, 1, 1]

// A whole number is never moved, and no other is moved past the next.
expect shared_out([6, 3], 3) is none

fn distance(sixths: [Int], counts: [Int]) -> Int {
  List.filled_by(sixths.size, at => (sixths[at] - 6 * counts[at]).abs()).sum()
}

test "no other way to reach the total is nearer" (drawn: [Sixths; 5], total: Total) {
  sixths = drawn.map(n => Int(n))
  var ways: List<List<Int>> = [[]]
  for n in sixths {
    ways = ways.flat_map(way => [way + [n.floor_div(6)], way + [n.ceil_div(6)]].list())
  }

  ways.retain(way => way.sum() == total)
  counts = shared_out(sixths, total) else {
    expect ways.is_empty()
    return
  }

  expect ways.has(counts) and ways.all(way => distance(sixths, counts) <= distance(sixths, way))
  expect shared_out(sixths.map(n => -n), -total) == counts.map(count => -count)
}
