// Finds what's counted twice by figures that reach outside their own spans.
//
// Shares may cancel, as when one change ends at a level that was carried forward and the next
// starts from it. But `during` can take any run of consecutive figures out of a flow, so each run
// has to be checked, and not just the total.
import ./figure { Figure }
import ./refusal { Refusal }
import ./shares { Shares }
import ./span { Span }

// The figures have to be in time order.
internal fn refuse_excess_in_runs(figures: [Figure]) fails Refusal {
  var by_source = Map<Text, Runs>()
  for figure in figures {
    for source in figure.sources {
      runs = (by_source.get(source) else Runs.nothing()).extended(figure.shares_of(source))
      if runs.excess() is some(span) { fail :counted_twice(source, span) }
      by_source[source] = runs
    }
  }
}

// The most of a source that's added, and the most that's subtracted, by any run that ends at the
// latest figure. This is Kadane's algorithm, for every moment at once.
data Runs { most_added: Shares, most_subtracted: Shares }

fn Runs.nothing() -> Runs {
  Runs { most_added: Shares.nothing(), most_subtracted: Shares.nothing() }
}

fn Runs.extended(self, shares: Shares) -> Runs {
  Runs {
    most_added: @most_added.plus_or_zero(shares),
    most_subtracted: @most_subtracted.plus_or_zero(shares.negated()),
  }
}

fn Runs.excess(self) -> Span? { @most_added.excess() else @most_subtracted.excess() }
