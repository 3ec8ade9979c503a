import /src/amount { Amount }
import /src/helpers { exactly }

type Sixths = Int where -15 <= it <= 15
type Total = Int where -8 <= it <= 8

fn to_total(exact: [Amount], total: Int) -> List<Int>? {
  amounts = exact.map(amount => StepCount(amount, Amount(1)))
  pieces = List.filled_by(amounts.size, at => Int(at))
  moved = try largest_remainders(amounts, pieces, Integer.from_int(total))
  pieces.map(piece => {
    nearest = amounts[piece].nearest.to_int() else panic("it's small")
    if moved.has(piece) { nearest + amounts[piece].side() } else { nearest }
  })
}

fn shared_out(sixths: [Int], total: Int) -> List<Int>? {
  to_total(sixths.map(n => Amount(n).scaled(1, 6)), total)
}

expect shared_out([], 0) == []
expect shared_out([9, 15], 4) == [2, 2]
expect shared_out([1, 2, 2, 1], 1) == [0, 1, 0, 0]
expect shared_out([-1, -2, -2, -1], -1) == [0, -1, 0, 0]
expect shared_out([5, 4, 4, 5], 3) == [1, 0, 1, 1]

// A whole number is never moved, and no other is moved past the next.
expect shared_out([6, 3], 3) is none

// A float can't tell these two apart.
expect to_total([exactly("0.3"), exactly("0.3000000000000000000001")], 1) == [0, 1]

fn distance(sixths: [Int], counts: [Int]) -> Int {
  List.filled_by(sixths.size, at => (sixths[at] - 6 * counts[at]).abs()).sum()
}

test "no other way to reach the total is nearer" (drawn: [Sixths; 5], total: Total) {
  sixths = drawn.map(n => Int(n))
  var ways: List<List<Int>> = [[]]
  for n in sixths {
    ways = ways.flat_map(way => [way + [n.floor_div(6)], way + [n.ceil_div(6)]].list())
  }

  ways.retain(way => way.sum() == total)
  counts = shared_out(sixths, total) else {
    expect ways.is_empty()
    return
  }

  expect ways.has(counts) and ways.all(way => distance(sixths, counts) <= distance(sixths, way))
  expect shared_out(sixths.map(n => -n), -total) == counts.map(count => -count)
}

type Twelfths = Int where 0 <= it <= 2

test "those that go, of equal pieces among others, are evenly spread" (
  drawn: [Twelfths; 12],
  total: Total,
) {
  counts = to_total(drawn.map(n => Amount(n).scaled(1, 12)), total.abs()) else return
  for size in 1..=2 {
    equals = List.filled_by(drawn.size, at => Int(at)).filter(at => drawn[at] == size)
    gone = equals.filter(at => counts[at] == 1)
    expect gone == List.filled_by(gone.size, n => equals[n * equals.size / gone.size])
  }
}
