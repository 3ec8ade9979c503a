// The moments at which prices start and stop. A running total over them gives the price at any
// time.
import ./amount { Amount, exact_sum, sums_ignore_order }
import ./figure { Figure }
import ./fraction { Fraction, added, is_worth, opposite, whole_number }
import ./price { count_at, estimates_at, total_at }

// It says what's added there to the total, to the count of prices and to the count of estimates.
internal data Edge { at: Moment, amount: Amount, prices: Int, estimates: Int }

fn Edge.start_of(price: Figure) -> Edge {
  estimates = if price.basis == :estimated { 1 } else { 0 }
  Edge { at: price.span.start, amount: price.amount, prices: 1, estimates }
}

fn Edge.end_of(price: Figure) -> Edge {
  estimates = if price.basis == :estimated { -1 } else { 0 }
  Edge { at: price.span.end, amount: price.amount.negated(), prices: -1, estimates }
}

internal fn edges_in_order(prices: [Figure]) -> List<Edge> {
  claim are_edges_in_order(result)
  claim every moment: Moment { agree_at(result, prices, moment) }
  claim every price in prices {
    any edge in result { edge.at == price.span.end }
  }

  var edges = List<Edge>()
  for at, price in prices {
    invariant every moment: Moment { agree_at(edges, prices[..at], moment) }

    spec before = edges
    edges.push(Edge.start_of(price))
    edges.push(Edge.end_of(price))
    prove every moment: Moment { agree_at(edges, prices[..at + 1], moment) } by {
      a_price_is_two_edges(before, prices[..at], price, moment)
    }
  }

  spec unsorted = edges
  edges.sort_by_int(edge => edge.at.micros())
  prove every moment: Moment { agree_at(edges, prices, moment) } by {
    order_is_ignored(edges, unsorted, moment)
  }

  edges
}

internal spec fn are_edges_in_order(edges: [Edge]) -> Bool {
  every later in 0..edges.size {
    every earlier in 0..later { edges[earlier].at <= edges[later].at }
  }
}

internal spec data Running { total: Fraction, prices: Int, estimates: Int }

internal spec fn running_total(edges: [Edge]) -> Running {
  Running {
    total: exact_sum(edges.map(edge => edge.amount)),
    prices: edges.sum(edge => edge.prices),
    estimates: edges.sum(edge => edge.estimates),
  }
}

spec fn edges_until(edges: [Edge], moment: Moment) -> [Edge] {
  edges.filter(edge => edge.at <= moment)
}

internal spec fn running_at(edges: [Edge], moment: Moment) -> Running {
  running_total(edges_until(edges, moment))
}

internal spec fn Running.with_edge(self, edge: Edge) -> Running {
  Running {
    total: added(@total, edge.amount.value()),
    prices: @prices + edge.prices,
    estimates: @estimates + edge.estimates,
  }
}

internal spec fn agree_at(edges: [Edge], prices: [Figure], moment: Moment) -> Bool {
  running = running_at(edges, moment)
  is_worth(total_at(prices, moment), running.total)
    and running.prices == count_at(prices, moment)
    and running.estimates == estimates_at(prices, moment)
}

proof fn a_price_is_two_edges(edges: [Edge], prices: [Figure], price: Figure, moment: Moment) {
  require agree_at(edges, prices, moment)

  spec start = Edge.start_of(price)
  spec end = Edge.end_of(price)
  claim agree_at(edges + [start] + [end], prices + [price], moment)

  one_more_edge(edges, start, moment)
  one_more_edge(edges + [start], end, moment)
  adding_and_taking_back(
    total_at(prices, moment),
    running_at(edges, moment).total,
    price.amount.value(),
  )
}

proof fn adding_and_taking_back(a: Fraction, same: Fraction, more: Fraction) {
  require is_worth(a, same) and more.bottom > 0
  claim is_worth(added(a, more), added(same, more))
  claim is_worth(a, added(added(same, more), opposite(more)))
}

proof fn order_is_ignored(a: [Edge], b: [Edge], moment: Moment) {
  require is_permutation(a, b)
  claim running_at(a, moment) == running_at(b, moment)

  sums_ignore_order(
    edges_until(a, moment).map(edge => edge.amount),
    edges_until(b, moment).map(edge => edge.amount),
  )
}

proof fn one_more_edge(edges: [Edge], edge: Edge, moment: Moment) {
  spec before = running_at(edges, moment)
  claim running_at(edges + [edge], moment)
    == if edge.at <= moment { before.with_edge(edge) } else { before }

  totals_grow(edges_until(edges, moment), edge)
}

internal proof fn totals_grow(edges: [Edge], last: Edge) {
  claim running_total(edges + [last]) == running_total(edges).with_edge(last)

  prove (edges + [last]).map(edge => edge.amount) == edges.map(edge => edge.amount) + [last.amount]
}

internal proof fn later_edges_are_left_out(edges: [Edge], count: Int, moment: Moment) {
  require 0 <= count <= edges.size
  require every at, edge in edges { (edge.at <= moment) == (at < count) }
  claim edges_until(edges, moment) == edges[..count]

  if edges.size > 0 {
    later_edges_are_left_out(edges[..edges.size - 1], min(count, edges.size - 1), moment)
  }
}
