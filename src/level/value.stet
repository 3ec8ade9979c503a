// Pricing a level, and what price changes alone gained or lost.
part of level

// The same level in the tariff's unit, at the price that held just before its moment, or the first
// price if that's the tariff's first moment. It's refused if any of the tariff's sources lacks it.
// Every revaluation until then is part of its amount, so it can't be added to one.
pub fn Level.priced<Unit, Money>(self, tariff: Tariff<Money, Unit>) -> Level<Money> fails Refusal {
  spec moment = tariff.moment_for_level(@at)
  claim succeeds == tariff.has_price_at(moment)
  claim if succeeds { result.is_value_of(self, tariff) }

  claim if succeeds {
    result.is_estimated() == (@is_estimated() or tariff.is_estimated_at(moment))
  }

  claim if succeeds {
    result.at == @at
      and result.sources == @sources
      and result.stocks == @stocks
      and result.awaited == @awaited
  }

  // However it was carried, it holds what any revaluation until then does, and all else stays.
  claim if succeeds {
    every source: Text, spot: Spot {
      if @stocks.has(source) {
        is_revalued(@share(source, spot), result.share(source, spot), spot, @at)
      } else {
        result.share(source, spot) == @share(source, spot)
      }
    }
  }

  stretch = tariff.stretch_for_level(@at)
  quantity = @quantity.times(stretch.price)
  proof equals_multiply_alike(
    @quantity.value(),
    @quantity.value(),
    tariff.total_at(moment),
    stretch.price.value(),
    quantity.value(),
  )
  Level {
    at: @at,
    sources: @sources,
    stocks: @stocks,
    awaited: @awaited,
    quantity,
    is_estimate: @is_estimate or stretch.is_estimated,
    carried: if @carried is some(tally) {
      tally_to_keep(tally.with_readings(@stocks, @at), @sources, @stocks, @at)
    } else {
      none
    },
  }
}

// Whether its amount is the other level's, at the price for that level's moment.
spec fn Level.is_value_of<Unit, Per>(self, level: Level<Per>, tariff: Tariff<Unit, Per>) -> Bool {
  price = tariff.total_at(tariff.moment_for_level(level.at))
  is_worth(multiplied(level.quantity.value(), price), @quantity.value())
}

// What price changes alone gained or lost while a flow carried this level: the priced closing
// level, less this one priced, less the priced flow. Like the change between two readings, it's one
// figure from the level's stocks. It's refused whenever carrying or pricing those is.
pub fn Level.revaluation<Unit, Money>(
  self,
  flow: Flow<Unit>,
  tariff: Tariff<Money, Unit>,
) -> Flow<Money> fails Refusal {
  spec can_carry = flow.span.start == @at
    and flow.is_complete()
    and (every name in @awaited { flow.sources.has(name) })
    and @can_take(flow)
  claim succeeds
    == (can_carry
      and tariff.has_price_at(tariff.moment_for_level(@at))
      and tariff.has_prices_for(flow.span))
  claim if succeeds {
    result.span == flow.span and result.sources == @stocks and result.is_complete()
  }

  claim if succeeds {
    result.figures is [figure]
      and figure.origin == :reported
      and not figure.is_negated
      and not result.has_steady_figures()
  }

  // The priced opening level, plus the priced flow, plus this, is the priced closing level.
  claim if succeeds {
    result.figures is [figure]
      and are_equal(
        added(
          @priced(tariff).amount().value(),
          added(flow.priced(tariff).known_amount().value(), figure.amount.value()),
        ),
        @after(flow).priced(tariff).amount().value(),
      )
  }

  claim if succeeds {
    result.is_estimated()
      == (@priced(tariff).is_estimated()
        or flow.priced(tariff).is_estimated()
        or @after(flow).priced(tariff).is_estimated())
  }

  spec first_price = tariff.total_at(tariff.moment_for_level(@at))
  claim if succeeds and tariff.stays_at(first_price, flow.span) {
    result.figures is [figure] and figure.amount.is_zero()
  }

  carried = @after(flow)
  proof equals_add_alike(
    amount_of(flow.figures),
    flow.known_amount().value(),
    @quantity.value(),
    carried.quantity.value(),
  )
  opening = @priced(tariff)
  moved = flow.priced(tariff)
  closing = carried.priced(tariff)
  is_estimate = opening.is_estimate or moved.is_estimated() or closing.is_estimate
  amount = opening.unexplained_by(moved, closing)
  proof a_flat_price_closes_the_books(self, flow, carried, tariff, opening, moved, closing)
  Flow.of_figure(Figure {
    amount,
    span: flow.span,
    sources: @stocks,
    basis: if is_estimate { :estimated } else { :total },
    origin: :reported,
  })
}

// The closing level, less this one, less the flow.
fn Level.unexplained_by(self, flow: Flow<Unit>, closing: Level<Unit>) -> Amount {
  claim are_equal(
    added(@amount().value(), added(flow.known_amount().value(), result.value())),
    closing.amount().value(),
  )
  claim if @leads_to(flow, closing) { result.is_zero() }

  change = closing.quantity.minus(@quantity)
  moved = flow.known_amount()
  rest = change.minus(moved)
  proof a_sum_may_replace_its_parts(
    @quantity.value(),
    moved.value(),
    rest.value(),
    change.value(),
    closing.quantity.value(),
  )
  prove if @leads_to(flow, closing) { rest.value().top == 0 } by {
    equals_add_alike(
      moved.value(),
      amount_of(flow.figures),
      @quantity.value(),
      closing.quantity.value(),
    )
    only_zero_adds_nothing(@quantity.value(), moved.value(), rest.value(), closing.quantity.value())
  }

  rest
}

// Whether its amount plus the flow's is exactly the closing level's.
spec fn Level.leads_to(self, flow: Flow<Unit>, closing: Level<Unit>) -> Bool {
  opaque

  is_worth(added(@quantity.value(), amount_of(flow.figures)), closing.quantity.value())
}

proof fn a_flat_price_closes_the_books<Unit, Money>(
  level: Level<Unit>,
  flow: Flow<Unit>,
  carried: Level<Unit>,
  tariff: Tariff<Money, Unit>,
  opening: Level<Money>,
  moved: Flow<Money>,
  closing: Level<Money>,
) {
  require tariff.has_prices_for(flow.span)
    and carried.at == flow.span.end
    and level.leads_to(flow, carried)
  require opening.is_value_of(level, tariff) and closing.is_value_of(carried, tariff)
  require tariff.keeps_flat_totals(moved.figures, flow.figures)

  spec price = tariff.total_at(tariff.moment_for_level(level.at))
  claim if tariff.stays_at(price, flow.span) { opening.leads_to(moved, closing) }

  if tariff.stays_at(price, flow.span) {
    spec held = added(level.quantity.value(), amount_of(flow.figures))
    spec booked = added(opening.quantity.value(), amount_of(moved.figures))
    spec last_price = tariff.total_at(tariff.moment_for_level(carried.at))
    a_span_closes_at_its_own_price(tariff, flow.span)
    products_add_up(
      level.quantity.value(),
      amount_of(flow.figures),
      price,
      opening.quantity.value(),
      amount_of(moved.figures),
    )
    equals_multiply_alike(
      held,
      carried.quantity.value(),
      price,
      last_price,
      closing.quantity.value(),
    )
    worth_is_transitive(booked, multiplied(held, price), closing.quantity.value())
  }
}
