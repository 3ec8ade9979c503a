// Rounds the pieces of a flow so that each chain of them still adds up to the whole, at its
// nearest step.
import big { Integer }
import /src/amount { Amount }
import ./largest_remainders { pieces_to_move }
import ./find_chains { Link }
import ./step_count { Steps }

// The number of steps from the flow's start up to each moment at which that's been settled.
type Totals = Map<Moment, Integer>

// Says for each piece whether a chain needs it at the step on its other side, and not its nearest.
// There has to be a chain, and the exact amounts of each have to add up to `whole`.
pub fn moves_for(amounts: [Steps], links: [Link], whole: Steps) -> List<Bool> {
  (start, end) = (links[0].span.start, links[links.size - 1].span.end)
  ends = Totals.of_pairs([(start, Integer.from_int(0)), (end, whole.nearest)])
  moves_between(amounts, links, ends)
    else moves_between(amounts, links, running_totals(amounts, links, whole))
    else panic("rounding the running totals one way moves no piece by a whole step")
}

// Apportions each run of links between two settled moments, which settles the moments inside it.
// Longer spans go first. Returns none if spans cross so that one run leaves another no answer.
fn moves_between(amounts: [Steps], links: [Link], take totals: Totals) -> List<Bool>? {
  var is_moved = List.filled(amounts.size, false), is_done = List.filled(amounts.size, false)
  for first in links {
    if is_done[first.piece] { continue }
    run = run_from(first, links, totals)
    var total = totals[first.span.start]
    due = totals[run[run.size - 1].span.end].sub(total)
    moved = try pieces_to_move(amounts, run.map(link => link.piece), due)
    for piece in moved { is_moved[piece] = true }
    if run.size == links.size { break }  // No other run needs its totals.

    for link in run {
      steps = amounts[link.piece]
      total = total.add(steps.nearest).add_int(if is_moved[link.piece] { steps.side() } else { 0 })
      totals[link.span.end] = total
      is_done[link.piece] = true
    }
  }

  is_moved
}

// Follows the longest link from each moment, until it comes to one that's settled.
fn run_from(first: Link, links: [Link], totals: Totals) -> List<Link> {
  var run: List<Link> = [first], reached = first.span.end
  while not totals.has(reached) {
    next = links[links.partition_point(link => link.span.start < reached)]
    run.push(next)
    reached = next.span.end
  }

  run
}

// This suits any spans, but takes more pieces from their nearest step. It rounds the way that takes
// the whole to its own. If both do, it goes by a sign, so that a negated flow gets the same pieces
// negated.
fn running_totals(amounts: [Steps], links: [Link], whole: Steps) -> Totals {
  var exact = Map.of_pairs([(links[0].span.start, Amount(0))])
  for link in links {
    exact[link.span.end] = exact[link.span.start].plus(amounts[link.piece].exact())
  }

  rises = exact.values().first_where(total => not total.is_zero())?.is_positive() == true
  rounds_down = if whole.side() == 0 { rises } else { whole.side() > 0 }
  rounding = if rounds_down { Round.floor } else { :ceiling }
  Totals.of_pairs(exact.map((at, total) => (at, total.rounded_units(0, rounding))))
}
