// Carrying a level forward by the flow that follows it.
part of level

// The closing level that a net flow leads to. It's refused unless the flow starts at this level's
// moment, has every awaited source and no gaps, and counts nothing that this level already holds.
pub fn Level.after(self, flow: Flow<Unit>) -> Level<Unit> fails Refusal {
  spec has_every_figure = flow.is_complete() and every name in @awaited { flow.sources.has(name) }
  claim succeeds == (flow.span.start == @at and has_every_figure and @can_take(flow))
  claim if succeeds { have_same_names(result.awaited, @awaited + flow.sources) }

  // No awaited source's missing figure is taken for a zero.
  claim if succeeds { flow.has_figures_for(@awaited) }
  claim if succeeds {
    every source: Text, spot: Spot {
      is_worth(@share_after(flow, source, spot), result.share(source, spot))
    }
  }

  claim if succeeds { result.at == flow.span.end and result.stocks == @stocks }
  claim if succeeds { have_same_names(result.sources, @sources + flow.sources) }
  claim if succeeds { add_up_to(@amount(), flow.known_amount(), result.amount()) }
  claim if succeeds {
    result.is_estimated() == (@is_estimated() or flow.is_estimated())
  }

  if flow.span.start != @at { fail :different_moments(@at, flow.span.start) }
  awaiting = flow.awaiting(@awaited)
  quantity = @quantity.plus(awaiting.amount())
  sources = distinct_sources(@sources + flow.sources)
  tally = @tally_after(flow)
  prove every source: Text, spot: Spot {
    flow.sources.has(source) or flow.share(source, spot).top == 0
  }

  Level {
    at: flow.span.end,
    sources,
    stocks: @stocks,
    awaited: awaiting.sources,
    quantity,
    is_estimate: @is_estimate or flow.is_estimated(),
    carried: tally_to_keep(tally, sources, @stocks, flow.span.end),
  }
}

// The same level, but no longer awaiting these sources, as when an office has closed. It still
// holds their figures, and awaits one again if that carries it again.
pub fn Level.with_ended(self, sources: [Str]) -> Level<Unit> {
  claim every name: Text {
    result.awaited.has(name) == (@awaited.has(name) and not sources.has(name))
  }

  claim identical(result, Level { ..self, awaited: result.awaited })

  ended = Set.of(sources)
  Level { ..self, awaited: @awaited.filter(name => not ended.has(name)) }
}

// What this level plus a flow is made of. It's refused if that counts anything twice.
fn Level.tally_after(self, flow: Flow<Unit>) -> Tally fails Refusal {
  claim succeeds == @can_take(flow)
  claim if succeeds { result.holds_nothing_twice() }
  claim if succeeds {
    every source: Text, spot: Spot {
      is_worth(@share_after(flow, source, spot), result.share(source, spot))
    }
  }

  tally = flow.added_to(@tally())

  tally.refuse_excess()
  tally
}

// Makes the check for a double count that `after` does, for a flow that may have gaps.
internal fn Level.refuse_flow_already_held(self, flow: Flow<Unit>) fails Refusal {
  proved require flow.span.start == @at
  claim succeeds == @can_take(flow)
  claim if @holds_only_its_past() and not flow.has_level_changes() { succeeds }

  proof the_past_and_the_future_are_apart(self, flow)

  // A reading holds only the time before it, so an ordinary flow that follows it can't overlap it.
  if not @is_reading() or flow.reaches_outside() { _ = @tally_after(flow) }
}

internal spec fn Level.share_after(self, flow: Flow<Unit>, source: Text, spot: Spot) -> Fraction {
  added(@share(source, spot), flow.share(source, spot))
}

internal spec fn Level.can_take(self, flow: Flow<Unit>) -> Bool {
  every source: Text, spot: Spot { is_within_one(@share_after(flow, source, spot)) }
}

internal spec fn Level.holds_only_its_past(self) -> Bool {
  every source: Text, spot: Spot { spot.moment < @at or @share(source, spot).top == 0 }
}

proof fn the_past_and_the_future_are_apart<Unit>(level: Level<Unit>, flow: Flow<Unit>) {
  require flow.span.start == level.at
  claim if level.holds_only_its_past() and not flow.reaches_outside() { level.can_take(flow) }

  if level.holds_only_its_past() and not flow.reaches_outside() {
    prove every source: Text, spot: Spot {
      is_within_one(level.share_after(flow, source, spot))
    } by {
      ordinary_figures_hold_what_they_count(flow.figures, source, spot)
    }
  }
}
