import /src/flow { Flow }
import /src/helpers { People, days, flow_of }

fn linked(flow: Flow<People>, bounds: [(Int, Int)]) -> List<Int> {
  find_chains(bounds.map(((start, end)) => days(start, end)), flow.figures).map(link => link.piece)
}

fn six_days() -> Flow<People> { flow_of(1, 0, 6, "a") }

expect linked(six_days(), [(4, 6), (0, 1), (1, 4)]) == [1, 2, 0]
expect linked(six_days(), [(0, 3), (3, 6), (0, 6), (0, 3)]) == [2, 0, 3, 1]

test "spans that leave out part of the flow make no chain" {
  bounds = each([(0, 2), (2, 4)], [(2, 4), (4, 6)], [(0, 2), (3, 6)], [(0, 4), (3, 6)])
  expect linked(six_days(), bounds).is_empty()
}

test "a span that leads nowhere, or follows nothing, is in no chain" {
  expect linked(six_days(), [(0, 3), (0, 2), (1, 3), (3, 6)]) == [0, 3]
}

test "a chain may skip gaps and zeros, or overlap in them" {
  patchy = flow_of(1, 1, 3, "a").plus(flow_of(1, 5, 7, "a")).during(days(0, 9))
  flow = each(patchy, patchy.with_zeros_for(["a"]))
  expect linked(flow, [(1, 3), (5, 7)]) == [0, 1]
  expect linked(flow, [(0, 4), (4, 5), (5, 8), (8, 9)]) == [0, 2]
  expect linked(flow, [(3, 7), (1, 5)]) == [1, 0]
}

expect linked(flow_of(0, 0, 6, "a"), [(0, 6)]).is_empty()
