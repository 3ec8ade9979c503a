import /src/helpers { days, flow_of }

// Rounds the pieces of a total that builds up evenly over some days.
fn counts_of(total: Int, length: Int, bounds: [(Int, Int)], step: Int = 1) -> List<Int> {
  flow = flow_of(total, 0, length, "a")
  spans = bounds.map(((start, end)) => days(start, end))
  flow.split_in_steps(spans, Amount(step))
    .map(piece => "{piece.amount()}".to_int() else panic("it's a whole number"))
}

test "which of several equal pieces moves goes by their times, and not by the order of the spans" {
  expect counts_of(100, 3, [(0, 1), (1, 2), (2, 3)]) == [34, 33, 33]
  expect counts_of(100, 3, [(2, 3), (0, 1), (1, 2)]) == [33, 34, 33]
}

test "a total, a repeated span and a span in no chain change nothing" {
  expect counts_of(100, 6, [(0, 6), (0, 2), (2, 4), (4, 6), (0, 2), (1, 3)])
    == [100, 34, 33, 33, 34, 33]
}

test "longer spans are rounded first, and their parts add up to them" {
  expect counts_of(2, 4, [(0, 1), (1, 2), (2, 3), (3, 4), (0, 2), (2, 4)]) == [1, 0, 1, 0, 1, 1]
}

test "spans that cross still add up both ways" {
  bounds = [(0, 2), (2, 4), (4, 6), (6, 8), (0, 1), (1, 4)]
  sign = each(1, -1)
  expect counts_of(2 * sign, 8, bounds) == [1, 0, 1, 0, 0, 1].map(count => count * sign)
  expect counts_of(2 * sign, 8, bounds.list() + [(1, 5), (5, 8)])
    == [1, 0, 1, 0, 0, 1, 1, 1].map(count => count * sign)
}

// For a total of 4, rounding the longer of these first would leave 2 for the 1 from day 5 to day 7.
const tangled = [(0, 6), (6, 7), (7, 8), (0, 5), (5, 8), (5, 7)]

test "so do spans that leave one another no answer" {
  sign = each(1, -1)
  expect counts_of(4 * sign, 8, tangled) == [3, 0, 1, 2, 2, 1].map(count => count * sign)
}

test "they add up to the whole at its nearest step, on whichever side that is" {
  (total, sign) = (each(39, 41), each(1, -1))
  counts = counts_of(total * sign, 8, tangled, step: 10)
  for way in [[0, 1, 2].list(), [3, 4].list(), [3, 5, 2].list()] {
    expect way.sum(piece => counts[piece]) == 40 * sign
  }
}
