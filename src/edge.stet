// The moments at which prices start and stop. A running total over them gives the price at any
// time.
import ./amount { Amount }
import ./figure { Figure }
import ./fraction { Fraction, added, is_worth, opposite, whole_number }
import ./price { count_at, estimates_at, total_at }

// It says what's added there to the total, to the count of prices and to the count of estimates.
internal data Edge { at: Moment, amount: Amount, prices: Int, estimates: Int }

fn Edge.start_of(price: Figure) -> Edge {
  estimates = if price.basis == :estimated { 1 } else { 0 }
  Edge { at: price.span.start, amount: price.amount, prices: 1, estimates }
}

fn Edge.end_of(price: Figure) -> Edge {
  estimates = if price.basis == :estimated { -1 } else { 0 }
  Edge { at: price.span.end, amount: price.amount.negated(), prices: -1, estimates }
}

internal fn edges_in_order(prices: [Figure]) -> List<Edge> {
  claim are_edges_in_order(result)
  claim every moment: Moment { agree_at(result, prices, moment) }
  claim every price in prices {
    any edge in result { edge.at == price.span.end }
  }

  var edges = List<Edge>()
  for at, price in prices {
    invariant every moment: Moment { agree_at(edges, prices[..at], moment) }
    invariant every done in prices[..at] {
      any edge in edges { edge.at == done.span.end }
    }

    spec before = edges
    edges.push(Edge.start_of(price))
    edges.push(Edge.end_of(price))
    prove every moment: Moment { agree_at(edges, prices[..at + 1], moment) } by {
      a_price_is_two_edges(before, prices[..at], price, moment)
    }
  }

  spec unsorted = edges
  edges.sort_by_int(edge => edge.at.micros())
  prove every moment: Moment { agree_at(edges, prices, moment) } by {
    order_is_ignored(edges, unsorted, moment)
  }

  edges
}

internal spec fn are_edges_in_order(edges: [Edge]) -> Bool {
  every later in 0..edges.size {
    every earlier in 0..later { edges[earlier].at <= edges[later].at }
  }
}

internal spec data Running { total: Fraction, prices: Int, estimates: Int }

// What the edges add up to, leaving out those that are after a moment.
internal spec fn running_at(edges: [Edge], moment: Moment) -> Running {
  claim result.total.bottom > 0

  last = edges.last() else return Running { total: whole_number(0), prices: 0, estimates: 0 }
  running_at(edges[..edges.size - 1], moment).with_edge(last, moment)
}

spec fn Running.with_edge(self, edge: Edge, moment: Moment) -> Running {
  if moment < edge.at { return self }
  Running {
    total: added(@total, edge.amount.value()),
    prices: @prices + edge.prices,
    estimates: @estimates + edge.estimates,
  }
}

internal spec fn agree_at(edges: [Edge], prices: [Figure], moment: Moment) -> Bool {
  running = running_at(edges, moment)
  is_worth(total_at(prices, moment), running.total)
    and running.prices == count_at(prices, moment)
    and running.estimates == estimates_at(prices, moment)
}

proof fn a_price_is_two_edges(edges: [Edge], prices: [Figure], price: Figure, moment: Moment) {
  require agree_at(edges, prices, moment)

  spec start = Edge.start_of(price)
  spec end = Edge.end_of(price)
  claim agree_at(edges + [start] + [end], prices + [price], moment)

  prove running_at(edges + [start], moment) == running_at(edges, moment).with_edge(start, moment)
  prove running_at(edges + [start] + [end], moment)
    == running_at(edges + [start], moment).with_edge(end, moment)
  adding_and_taking_back(
    total_at(prices, moment),
    running_at(edges, moment).total,
    price.amount.value(),
  )
}

proof fn adding_and_taking_back(a: Fraction, same: Fraction, more: Fraction) {
  require is_worth(a, same) and more.bottom > 0
  claim is_worth(added(a, more), added(same, more))
  claim is_worth(a, added(added(same, more), opposite(more)))
}

proof fn order_is_ignored(a: [Edge], b: [Edge], moment: Moment) {
  require is_permutation(a, b)
  claim running_at(a, moment) == running_at(b, moment)

  permutation_size(a, b)
  if a.last() is some(last) and b.find(last) is some(at) {
    order_is_ignored(a[..a.size - 1], b.without(at), moment)
    any_edge_may_come_last(b, at, moment)
  }
}

proof fn any_edge_may_come_last(edges: [Edge], at: Int, moment: Moment) {
  require 0 <= at < edges.size
  claim running_at(edges, moment)
    == running_at(edges.without(at), moment).with_edge(edges[at], moment)

  spec earlier = edges[..edges.size - 1]
  if at < earlier.size {
    any_edge_may_come_last(earlier, at, moment)
    prove edges.without(at) == earlier.without(at) + [edges[earlier.size]]
    edges_commute(running_at(earlier.without(at), moment), edges[at], edges[earlier.size], moment)
  } else {
    prove edges.without(at) == earlier
  }
}

proof fn edges_commute(running: Running, a: Edge, b: Edge, moment: Moment) {
  claim running.with_edge(a, moment).with_edge(b, moment)
    == running.with_edge(b, moment).with_edge(a, moment)
}

// What all of the edges add up to.
internal spec fn running_total(edges: [Edge]) -> Running {
  claim result.total.bottom > 0

  last = edges.last() else return Running { total: whole_number(0), prices: 0, estimates: 0 }
  running_total(edges[..edges.size - 1]).with_edge(last, last.at)
}

internal proof fn later_edges_are_left_out(edges: [Edge], count: Int, moment: Moment) {
  require 0 <= count <= edges.size
  require every at, edge in edges { (edge.at <= moment) == (at < count) }
  claim running_at(edges, moment) == running_total(edges[..count])

  if edges.size > 0 {
    later_edges_are_left_out(edges[..edges.size - 1], min(count, edges.size - 1), moment)
  }
}
