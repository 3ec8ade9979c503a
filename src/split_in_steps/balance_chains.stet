// Rounds the pieces of a flow so that each chain of them still adds up to the whole, at its
// nearest step.
import big { Integer }
import ../amount { Amount }
import ./find_chains { Link }
import ./largest_remainders { largest_remainders }
import ./step_count { StepCount }

// The number of steps from the flow's start up to each moment at which that's been settled.
type Totals = Map<Moment, Integer>

// Says for each piece whether a chain needs it at the step on its other side, and not its nearest.
// There has to be a chain, and the exact amounts of each have to add up to `whole`.
pub fn balance_chains(counts: [StepCount], links: [Link], whole: StepCount) -> List<Bool> {
  (start, end) = (links[0].span.start, links[links.size - 1].span.end)
  ends = Totals.of_pairs([(start, Integer.from_int(0)), (end, whole.nearest)])
  settle_legs(counts, links, ends)
    else settle_legs(counts, links, running_totals(counts, links, whole))
    else panic("rounding the running totals one way moves no piece by a whole step")
}

// A leg is the links from one settled moment to another. This shares out each leg's steps, which
// settles the moments inside it, and says which pieces moved. Longer spans go first. Returns none
// if spans cross so that one leg leaves another no answer.
fn settle_legs(counts: [StepCount], links: [Link], take totals: Totals) -> List<Bool>? {
  var is_moved = List.filled(counts.size, false), is_done = List.filled(counts.size, false)
  for first in links {
    if is_done[first.piece] { continue }
    leg = leg_from(first, links, totals)
    var total = totals[first.span.start]
    due = totals[leg[leg.size - 1].span.end].sub(total)
    moved = try largest_remainders(counts, leg.map(link => link.piece), due)
    for piece in moved { is_moved[piece] = true }
    if leg.size == links.size { break }  // No other leg needs its totals.

    for link in leg {
      count = counts[link.piece]
      total = total.add(count.nearest).add_int(if is_moved[link.piece] { count.side() } else { 0 })
      totals[link.span.end] = total
      is_done[link.piece] = true
    }
  }

  is_moved
}

// Follows the longest link from each moment, until it comes to one that's settled.
fn leg_from(first: Link, links: [Link], totals: Totals) -> List<Link> {
  var leg: List<Link> = [first], reached = first.span.end
  while not totals.has(reached) {
    next = links[links.partition_point(link => link.span.start < reached)]
    leg.push(next)
    reached = next.span.end
  }

  leg
}

// This suits any spans, but takes more pieces from their nearest step. It rounds the way that takes
// the whole to its own. If both do, it goes by a sign, so that a negated flow gets the same pieces
// negated.
fn running_totals(counts: [StepCount], links: [Link], whole: StepCount) -> Totals {
  var exact = Map.of_pairs([(links[0].span.start, Amount(0))])
  for link in links {
    exact[link.span.end] = exact[link.span.start].plus(counts[link.piece].exact())
  }

  rises = exact.values().first_where(total => not total.is_zero())?.is_positive() == true
  rounds_down = if whole.side() == 0 { rises } else { whole.side() > 0 }
  rounding = if rounds_down { Round.floor } else { :ceiling }
  Totals.of_pairs(exact.map((at, total) => (at, total.rounded_units(0, rounding))))
}
