// Finds what's counted twice by figures that reach outside their own spans.
//
// Shares may cancel, as when one change ends at a level that was carried forward and the next
// starts from it. But `during` can take any run of consecutive figures out of a flow, so each run
// has to be checked, and not just the total.
import ./figure {
  Figure, counts_nothing_twice, is_in_time_order, ordinary_figures_hold_what_they_count, share_in,
}
import ./fraction {
  Fraction, added, adding_keeps_order, is_at_most, is_within_one, is_worth, opposite,
}
import ./holding { Holding, Spot }
import ./refusal { Refusal }
import ./shares { is_sum_or_zero }

internal fn refuse_held_twice(figures: [Figure]) fails Refusal {
  proved require is_in_time_order(figures) and counts_nothing_twice(figures)
  claim if succeeds {
    every source: Text, spot: Spot { is_within_one(share_in(figures, source, spot)) }
  }

  claim succeeds or figures.any(figure => figure.reaches_outside())

  if figures.any(figure => figure.reaches_outside()) { return refuse_excess_in_runs(figures) }
  prove every source: Text, spot: Spot { is_within_one(share_in(figures, source, spot)) } by {
    ordinary_figures_hold_what_they_count(figures, source, spot)
  }
}

fn refuse_excess_in_runs(figures: [Figure]) fails Refusal {
  claim if succeeds {
    every end in 0..=figures.size { ends_no_excess(figures[..end]) }
  }

  var peaks = PeaksBySource()
  for at, figure in figures {
    // No run that ends here goes beyond the peaks, and no peak goes beyond 1.
    invariant every source: Text {
      peaks_of(peaks, source).are_bounds_for(figures[..at], source)
        and peaks_of(peaks, source).are_within_one()
    }

    spec before = peaks
    extend_runs(edit peaks, figure)
    prove every source: Text {
      peaks_of(peaks, source).are_bounds_for(figures[..at + 1], source)
    } by {
      bounds_carry_on(peaks_of(before, source), peaks_of(peaks, source), figures[..at + 1], source)
    }

    proof bounds_rule_out_excess(peaks, figures[..at + 1])
  }
}

// Whether each run that ends at the last figure holds nothing twice.
spec fn ends_no_excess(figures: [Figure]) -> Bool {
  every start in 0..=figures.size {
    every source: Text, spot: Spot { is_within_one(share_in(figures[start..], source, spot)) }
  }
}

// The most of a source that's added, and the most that's subtracted, by any run that ends at the
// latest figure. This is Kadane's algorithm, for every moment at once.
type Peaks { most_added: Holding = Holding.nothing(), most_subtracted: Holding = Holding.nothing() }
  claim every spot: Spot {
    @most_added.at(spot).top >= 0 and @most_subtracted.at(spot).top >= 0
  }

type PeaksBySource = Map<Text, Peaks>

fn peaks_of(peaks: PeaksBySource, source: Text) -> Peaks { peaks.get(source) else Peaks {} }

fn extend_runs(edit peaks: PeaksBySource, figure: Figure) fails Refusal {
  claim if succeeds {
    every source: Text {
      peaks_of(peaks, source).follow(peaks_of(old peaks, source), figure, source)
    }
  }

  for at, name in figure.sources {
    invariant every source: Text {
      if figure.sources[..at].has(source) {
        peaks_of(peaks, source).follow(peaks_of(old peaks, source), figure, source)
      } else {
        peaks.get(source) == (old peaks).get(source)
      }
    }

    peaks[name] = peaks_of(peaks, name).extended(figure, name)
  }
}

fn Peaks.extended(self, figure: Figure, source: Text) -> Peaks fails Refusal {
  proved require figure.sources.has(source)
  claim if succeeds { result.follow(self, figure, source) }

  holding = figure.holding_of(source)
  opposites = holding.negated()
  most_added = @most_added.plus_or_zero(holding)
  most_subtracted = @most_subtracted.plus_or_zero(opposites)
  if (most_added.excess() else most_subtracted.excess()) is some(span) {
    fail :counted_twice(source, span)
  }

  prove every spot: Spot {
    is_at_most(added(@most_added.at(spot), figure.share(source, spot)), most_added.at(spot))
      and is_at_most(
        added(@most_subtracted.at(spot), opposite(figure.share(source, spot))),
        most_subtracted.at(spot),
      )
  } by {
    // The same argument holds in each direction.
    peak_covers_sum(
      @most_added.at(spot),
      figure.share(source, spot),
      holding.at(spot),
      most_added.at(spot),
    )
    peak_covers_sum(
      @most_subtracted.at(spot),
      opposite(figure.share(source, spot)),
      opposites.at(spot),
      most_subtracted.at(spot),
    )
  }

  Peaks { most_added, most_subtracted }
}

// Whether these peaks have room for the earlier ones plus a figure, and have gained no excess.
spec fn Peaks.follow(self, before: Peaks, figure: Figure, source: Text) -> Bool {
  (@are_within_one() or not before.are_within_one()) and every spot: Spot {
    is_at_most(added(before.most_added.at(spot), figure.share(source, spot)), @most_added.at(spot))
      and is_at_most(
        added(before.most_subtracted.at(spot), opposite(figure.share(source, spot))),
        @most_subtracted.at(spot),
      )
  }
}

spec fn Peaks.are_within_one(self) -> Bool {
  every spot: Spot {
    is_within_one(@most_added.at(spot)) and is_within_one(@most_subtracted.at(spot))
  }
}

spec fn Peaks.are_bounds_for(self, figures: [Figure], source: Text) -> Bool {
  every start in 0..=figures.size {
    every spot: Spot { @bound(share_in(figures[start..], source, spot), spot) }
  }
}

spec fn Peaks.bound(self, share: Fraction, spot: Spot) -> Bool {
  is_at_most(share, @most_added.at(spot)) and is_at_most(opposite(share), @most_subtracted.at(spot))
}

proof fn peak_covers_sum(before: Fraction, share: Fraction, same: Fraction, after: Fraction) {
  require before.bottom > 0
    and after.bottom > 0
    and is_worth(share, same)
    and is_sum_or_zero(before, same, after)
  claim is_at_most(added(before, share), after)

  prove is_at_most(added(same, before), after)
}

proof fn bounds_carry_on(before: Peaks, after: Peaks, figures: [Figure], source: Text) {
  require figures.last() is some(last) and after.follow(before, last, source)
  require before.are_bounds_for(figures[..figures.size - 1], source)
  claim after.are_bounds_for(figures, source)

  prove every start in 0..figures.size {
    every spot: Spot { after.bound(share_in(figures[start..], source, spot), spot) }
  } by {
    spec run = share_in(figures[..figures.size - 1][start..], source, spot)
    spec share = figures[figures.size - 1].share(source, spot)
    adding_keeps_order(run, before.most_added.at(spot), share, after.most_added.at(spot))
    adding_keeps_order(
      opposite(run),
      before.most_subtracted.at(spot),
      opposite(share),
      after.most_subtracted.at(spot),
    )
  }
}

proof fn bounds_rule_out_excess(peaks: PeaksBySource, figures: [Figure]) {
  require every source: Text {
    peaks_of(peaks, source).are_bounds_for(figures, source)
      and peaks_of(peaks, source).are_within_one()
  }

  claim ends_no_excess(figures)
}
