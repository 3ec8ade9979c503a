// Rounds the pieces of a flow so that each chain of them still adds up to the whole.
import big { Integer }
import ./amount { Amount }
import ./apportion { apportioned }
import ./link { Link }

// The rounded total from the flow's start up to each moment at which it's been settled.
type Totals = Map<Moment, Integer>

// Returns a whole number for each amount, which is the nearest unless a chain needs the other. The
// exact amounts of each chain have to add up to `whole`, and there has to be a chain.
internal fn rounded_together(amounts: [Amount], links: [Link], whole: Integer) -> List<Integer> {
  (start, end) = (links[0].span.start, links[links.size - 1].span.end)
  ends = Totals.of_pairs([(start, Integer.from_int(0)), (end, whole)])
  rounded_between(amounts, links, ends)
    else rounded_between(amounts, links, running_totals(amounts, links))
    else panic("rounding the running totals one way moves no piece by a whole number")
}

// Apportions each run of links between two settled moments, which settles the moments inside it.
// Longer spans go first. Returns none if spans cross so that one run leaves another no answer.
fn rounded_between(amounts: [Amount], links: [Link], take totals: Totals) -> List<Integer>? {
  var counts = amounts.map(amount => amount.rounded(:half_even))
  var is_done = List.filled(amounts.size, false)
  for first in links {
    if is_done[first.piece] { continue }
    run = run_from(first, links, totals)
    var total = totals[first.span.start]
    due = totals[run[run.size - 1].span.end].sub(total)
    shares = try apportioned(run.map(link => amounts[link.piece]), due)
    for at, link in run {
      total = total.add(shares[at])
      totals[link.span.end] = total
      counts[link.piece] = shares[at]
      is_done[link.piece] = true
    }
  }

  counts
}

// Follows the longest link from each moment, until it comes to one that's settled.
fn run_from(first: Link, links: [Link], totals: Totals) -> List<Link> {
  var run: List<Link> = [first], reached = first.span.end
  while not totals.has(reached) {
    next = links[links.partition_point(link => link.span.start < reached)]
    run.push(next)
    reached = next.span.end
  }

  run
}

// This suits any spans, but takes more pieces from their nearest number. Which way it rounds goes
// by a sign, so that a negated flow gets the same pieces negated.
fn running_totals(amounts: [Amount], links: [Link]) -> Totals {
  var exact = Map.of_pairs([(links[0].span.start, Amount(0))])
  for link in links {
    exact[link.span.end] = exact[link.span.start].plus(amounts[link.piece])
  }

  rises = exact.values().first_where(total => not total.is_zero())?.is_positive() == true
  Totals.of_pairs(
    exact.map((at, total) => (at, total.rounded(if rises { :floor } else { :ceiling })))
  )
}
