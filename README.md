# stockflow

A Stet package for quantities that are tied to a moment or a stretch of time. Twelve months of hires can be added, and twelve monthly headcounts can't. Each value knows its time, its sources and whether it's an estimate, and the arithmetic is exact.

| Kind | It is | Such as | Across sources | Across time |
|-|-|-|-|-|
| `Level` | measured at a moment | a headcount, a balance | summed | compared, or averaged as an estimate |
| `Flow` | accumulated over a span | hires, sales | summed | summed |
| `Rate` | an amount per time, during a span | liters an hour | summed | averaged, weighted by time |

## Getting started
Add this folder to your project with `stet add DIR local/stockflow`.

```stet
import local/stockflow { Amount, Flow, Level, Rate, Reconciliation, Span }

data People {}  // A unit is any type of yours. Values in different units don't mix.

fn main() {
  april = Span.month(2026, 4)
  hires = Flow<People>(Amount(6), april, "hires")
  departures = Flow<People>(Amount(2), april, "departures")
  opening = Level<People>(Amount(100), april.start, "staff")
  closing = Level<People>(Amount(103), april.end, "staff")

  Console.print("{Reconciliation.of(opening, [hires, departures.negated()], closing)}")
  Console.print("{Rate.from_flow(hires)}")
  _ = hires.plus(hires) catch refusal { Console.print("{refusal}") }
}
```
```text
2026-04-01..2026-05-01: expected 104, found 103, -1 unexplained
0.2 a day during 2026-04-01..2026-05-01 from hires (estimated)
"hires" would be counted twice for 2026-04-01..2026-05-01
```

demo/main.stet is a longer program, which `stet build demo/main.stet -o tmp/demo` builds.

- **A source names one stream of figures,** such as "Berlin hires", and has at most one figure for any time, so don't mix a figure with its revision, or with a copy of the other sign. Add up a day's transactions before you record the day. Names are compared exactly, and the package can't know that "Germany hires" includes "Berlin hires".
- **A level remembers the flows that carried it.** If you carry January's headcount to March, the change from February's reading to that level has January's hires in it, and can't be added to them.
- **No piece can be in a total twice, however it was made.** Two levels that were each carried by January's piece of a change can't be added, and nor can they if their pieces overlap. The pieces still carry one level in turn, and cancel with their negations.
- **A level awaits every source of the flows that carried it,** and a reading awaits none. If Paris carried it through January, `after` refuses a February without Paris, and a reconciliation has a gap for it. Add a figure for Paris, even a zero, or say that it has closed, with `level.with_ended(["Paris"])`.
- **A source that first appears in a later flow is taken to be new,** since the level can't know otherwise. If Paris first reports in February, nobody misses its January. To have that noticed, sum your flows first: each piece of `Flow.sum(flows).split(months)` knows of every source.
- **A change between levels is a figure for all of their sources,** so a level that it carries awaits them all, even its own stock. It's only as complete as its closing level: if that was carried from a new reading without Paris, the change still counts as Paris's figure.
- **The two ends of a transfer can be added.** Carry one account by a flow and the other by that flow `negated()`, and it cancels in their total. The total awaits all that its levels do, except a source that two of them shared and of which it holds nothing.
- **A span includes its start and not its end,** so a month's closing level is at `month.end`. Make one with `Span.day`, `days`, `month` or `year`, which are in UTC, or from any two moments with `Span.between`.
- **An `Amount` is an exact fraction.** Make one with `Amount(12)`, `Amount.read("12.50")` or `Amount.from_decimal(price)`. It's only rounded when you ask, by `to_fixed`, `to_decimal`, `to_float` or a flow's `split_in_steps`. It's a bare number, with no time, source or mark, so take it out last.

## Whole people and whole cents
`split` gives exact pieces, such as 155/9 of a person. `split_in_steps` gives each a whole number of steps, such as 1, 0.01 or 12.

```stet
import local/stockflow { Amount, Flow, Span }

data People {}

fn main() {
  months = [1, 2, 3].map(month => Span.month(2026, month))
  plan = Flow<People>(Amount(50), months[0].extended_to(months[2]), "hires")

  for piece in plan.split_in_steps(months, Amount(1)) { Console.print("{piece}") }
  Console.print("{plan.split_in_steps(months, Amount(12)).map(piece => piece.known_amount())}")
}
```
```text
17 during 2026-01-01..2026-02-01 from hires (estimated)
16 during 2026-02-01..2026-03-01 from hires (estimated)
17 during 2026-03-01..2026-04-01 from hires (estimated)
[24, 12, 12]
```

- **Each piece's total goes to its nearest step,** and a tie to the even one. A piece that moved is an estimate, and any other is just what `split` gives.
- **Pieces that make up the whole flow add up to its total at the nearest step,** with a tie to the even one. So a bill of 247.078 goes into cents that come to 247.08. Where the nearest steps wouldn't, the pieces that are nearest to their other step take that one, so 100 in three equal spans is 34, 33 and 33. If only some of several equal pieces have to, they're spread evenly through time, so 4 in ten days is 1, 0, 1, 0, 0, 1, 0, 1, 0 and 0. Spans may overlap, and then each way of making up the whole adds up, such as a year's quarters and its months.
- **Spans that leave out some of the flow are each rounded alone,** and so are those of separate calls. To have February's weeks add up to February, split `flow.during(february)`. Leaving out one span can lose or invent a lot: 5 hires for the year give 0 for each month from January to November, and 7 give 1 for each.
- **Where spans overlap, the longest from each moment is rounded first.** So if a flow starts in the last days of a month, its weeks are rounded before its months, which may then miss their nearest steps. To put the months first, split by them, and then split each month's piece.
- **A piece is an ordinary flow,** which holds what the exact piece does. If you price or divide it, what rounding added is spread evenly over its span, which can make a part negative. It's like a revision of the exact piece, so don't carry one level by each and then combine them.

It takes about 0.4 s for 200,000 pieces, which is three to six times as long as `split`. It also has to total the flow and each piece, which takes seconds if many figures were cut at odd times: 3.5 s for the months of 100,000 meters, and 11 s for the days, weeks and months together of a ten-year hourly bill that's timed in microseconds.

## Prices
A `Price` is so much of one unit for each of another. Prices combine into a `Tariff`, which turns a flow, a rate or a level into an ordinary one in the new unit.

```stet
import local/stockflow { Amount, Flow, Level, Price, Reconciliation, Span, Tariff }

data Euros {}
data KWh {}
data Liters {}

fn cents(count: Int) -> Amount { Amount(count).scaled(1, 100) }

fn main() {
  (january, february) = (Span.month(2026, 1), Span.month(2026, 2))
  both = january.extended_to(february)

  // A bill. If the meter is only read once, its use has to be divided between the two prices.
  power = Tariff.of([
    Price<Euros, KWh>(cents(20), january, "energy"),
    Price<Euros, KWh>(cents(26), february, "energy"),
    Price<Euros, KWh>(cents(10), both, "network"),
  ])

  used = Flow<KWh>(Amount(310), january, "meter").plus(Flow(Amount(280), february, "meter"))
  Console.print("{used.priced(power)}")
  Console.print("{Flow<KWh>(Amount(590), both, "meter").priced(power)}")

  // A revaluation. The 100 liters that were in the tank gain a euro each.
  oil = Tariff.of([
    Price<Euros, Liters>(Amount(2), january, "oil"),
    Price<Euros, Liters>(Amount(3), february, "oil"),
  ])

  opening = Level<Liters>(Amount(100), february.start, "tank")
  closing = Level<Liters>(Amount(120), february.end, "tank")
  deliveries = Flow<Liters>(Amount(20), february, "deliveries")
  gain = opening.revaluation(deliveries, oil)
  changes = [deliveries.priced(oil), gain]
  Console.print("{gain}")
  Console.print("{Reconciliation.of(opening.priced(oil), changes, closing.priced(oil))}")
}
```
```text
193.8 during 2026-01-01..2026-03-01 from meter
193.8 during 2026-01-01..2026-03-01 from meter (estimated)
100 during 2026-02-01..2026-03-01 from tank
2026-02-01..2026-03-01: expected 360, found 360, balanced
```

- **A priced value keeps its time and sources,** and its gaps, stocks, awaited sources and the flows that it holds. The tariff's sources aren't added, so one tariff can price many meters.
- **Each part of a flow or rate gets the price of its own time,** and later pieces keep it. A figure in which the total price changes is divided at an even pace, which makes an estimate unless its pace is known. An equal price that follows is no change. Estimates stay estimates, and an estimated price makes one of just its own time.
- **A level takes the price that held just before its moment,** so January closes and February opens at one value. At the tariff's first moment it takes the first price.
- **A revaluation is one figure of unknown pace, from the level's stocks.** So it can't be added to the change between the priced levels, which already has it, or to any other flow from those stocks for that time. That includes a second revaluation, so a stock that's priced in euros and then in dollars can't be reconciled by the two gains.
- **A level that you price has every revaluation until then in it,** whether it was read or carried. So it can't be added to a level that one of those has carried.
- **Pricing makes a part for each figure and price.** A yearly figure for each of 1,000 meters, at 8,760 hourly prices, takes seconds and over 2 GB.
- **There are no tiers, and no first-in-first-out costs.** A price depends only on time, and all of a level is valued at one price, whatever was paid for it.
- **One figure at two prices is like a figure and its revision.** The two can't be added, but they're taken to be the same where they meet by way of levels, and their difference can then be counted twice unnoticed. So keep to one tariff for a source, and carry a priced level by its revaluation as well as by the priced flow.

## Calls
Every value has `sources`, `is_estimated()`, and either `at` or `span`. A call that's refused fails with a `Refusal`, which says why.

| Call | What it gives | It's refused for |
|-|-|-|
| `Flow(amount, span, source)` | A flow | |
| `Flow.sum(flows)`, `plus`, `minus` | Their total | a source and time counted twice |
| `flow.amount()` | Its amount | gaps |
| `flow.gaps()`, `has_gaps()`, `known_amount()` | Which sources are missing and when, and the total of the rest | |
| `flow.with_zeros_for(sources)` | The flow, given that nothing flowed in those sources' gaps | |
| `flow.during(span)`, `split(spans)` | The flow in other spans. Cutting a figure makes an estimate, and uncovered time is a gap | |
| `flow.split_in_steps(spans, step)` | The pieces of `split`, each in whole steps | a step that isn't positive, or pieces with gaps |
| `flow.negated()`, `rate.negated()` | An inflow as an outflow | |
| `Level(amount, moment, source)` | A level | |
| `Level.sum(levels)`, `plus` | Their total | different moments, a shared stock, or a source and time that the total would hold twice |
| `level.after(flow)` | The closing level | a flow that starts at another moment, has gaps, lacks an awaited source, or counts what the level already holds |
| `level.awaited` | The sources that its next flow has to have, sorted | |
| `level.with_ended(sources)` | The same level, no longer awaiting those, until one carries it again | |
| `opening.change_to(closing)` | The net flow between them | different stocks, the wrong order, or a flow that one level added and the other subtracted |
| `AverageLevel.of(levels)` | Their average over time | different stocks, the wrong order, or fewer than two |
| `Rate(amount, per, span, source)` | A steady rate, any part of which is exact | |
| `Rate.from_flow(flow)` | Its rate at an even pace | gaps |
| `rate.to_flow()`, `rate.per(1h)` | What builds up in the whole span, or in a length of time | |
| `Rate.sum(rates)`, `plus` | Their total | different spans, or a shared source |
| `Rate.average(rates)` | Their average over time | different sources, overlaps or gaps |
| `rate.during(span)` | The rate in part of its span | time outside its span |
| `level.compare(other)`, `rate.compare(other)` | -1, 0 or 1 | |
| `Price(amount, span, source)` | A price, which may be zero or negative | |
| `Tariff.of(prices)`, `tariff.plus(price)` | A tariff, in which different sources add up | a source and time counted twice |
| `tariff.gaps()`, `has_gaps()` | Which sources lack a price, and when | |
| `flow.priced(tariff)`, `rate.priced(tariff)` | The same in the tariff's unit | a source that lacks a price at any time in the span, as `:gaps` |
| `level.priced(tariff)` | The same in the tariff's unit | a source with no price for its moment, as `:no_price_at` |
| `opening.revaluation(flow, tariff)` | What price changes alone gained or lost | whatever carrying the level, or pricing it or the flow, is refused for |
| `Reconciliation.of(opening, flows, closing)` | Whether the flows explain the change | the wrong order, or a flow counted twice, among the flows or with the opening level |
| `Reconciliation.of_each(levels, flows)` | The same, from each level to the next | those, or fewer than two levels |

To record a guess of your own, pass `is_estimated: true` to `Flow`, `Level`, `Rate` or `Price`. A sum only knows of the time from its first figure to its last, so use `total.during(year)` to learn that December is missing. A piece of a total may be added to another figure for the rest of its time, as an estimate, which can come to more than the total.

A reconciliation's `verdict()` is `:balanced`, `:unexplained(difference)`, or `:unconfirmed` if the amounts agree but there are estimates, gaps or levels of different stocks. Its `is_estimated()`, `flow.gaps()` and `unmatched_stocks()` say which. Those can be the cause of an `:unexplained` difference too. Give it only the flows for its own time: one from another time adds nothing, but its sources show as gaps, even if they've ended. With no flows, its `flow` has no sources and so no gaps. That passes for an exact zero at any time, even as a rate outside its span, so don't use it as a figure.

A level's history grows each time that a source which carries it stops or starts, as at a gap that `with_zeros_for` filled. A change takes time and memory in proportion to the history that its levels don't share, and each piece of it takes as much time again to add, whether you or a change of price divided it. That's seconds for a few thousand pieces over as many stops and starts. Adding levels that share such a source goes through its history too. Recording the zeros as ordinary flows avoids it.

Exact amounts can get long. A bill for ten years of hours that are timed in microseconds has 440,000 digits above the line, and takes 1.5 s each time that it's totalled. A balance that's carried by exact daily interest takes 10 s for ten years and minutes for thirty, so round each day's interest.

## What's proved
- **Opening plus flow.** `after` gives exactly the opening level plus the flow, and `change_to` exactly the difference of its levels.
- **Reconciliations.** One from `of` or `of_each` compares the levels that it was given with just the part of the flows that's between them. That part has the right mark, and just the flows' sources and those that the opening level awaits. A difference is reported, exactly, just when the opening level plus that part's known amount isn't the closing level. The verdict is never "balanced" with a gap, an estimate or levels of different stocks.
- **Nothing is counted twice.** No flow has two figures for the same source and time. No level, sum of flows or reconciliation's expected level holds more than the whole of a source's figure for any time, even by way of a level. That's so whether a piece of a change is counted as a share of the whole change or as all of it for its own time, and no such value holds idle time twice either (see NOTES.md). `after`, `with_ended`, `change_to`, `negated` and sums pass on exactly what their values hold, less what cancels. That doesn't rule out every double count: see the limits below. That a flow still holds nothing twice once it's been divided, rounded, priced, filled with zeros or made into a rate is only tested.
- **Refusals.** `after`, `change_to`, `Level.sum`, `AverageLevel.of` and `Rate.from_flow` are refused just for the reasons in the table above, or for having no values. So are a sum of flows and a reconciliation, unless they involve a change to or from a level that was carried forward. For those, and for a rate's other calls, it's only tested that nothing is refused needlessly. Rates with different spans are never added.
- **Sources.** A sum of flows has exactly their figures and sources, from the first start to the last end. `Level.sum` and `after` give exactly the right sources and stocks, each listed once, and `change_to` and `AverageLevel.of` exactly their levels' sources.
- **Estimates.** `during` and `split` give an estimate just when they cut a figure whose pace isn't known, or keep one that was already estimated. The pace is never taken as known for a figure from `Flow` or `change_to`, even once it's been negated or made into a rate. Sums, `negated`, `after`, `change_to`, and a rate's `from_flow`, `to_flow`, `during` and `average` all keep the mark.
- **Gaps.** A flow's gaps are exactly the times in its span for which one of its sources has no figure, where a change between levels is a figure for all of their sources. `amount`, `after` and `Rate.from_flow` refuse a flow that has any, and no rate has one. `with_zeros_for` adds only zeros, and closes all of the given sources' gaps and no others.
- **Awaited sources.** `after` only succeeds, and a reconciliation is only balanced, if its flow has a figure for each awaited source at every moment. A reading awaits nothing, and `after` adds just its flow's sources. `with_ended` drops just those that it's given, and changes nothing else. A total awaits just what its levels do, less any source that two of them shared and of which it holds nothing. The list is always sorted. Which gaps a refusal lists is only tested.
- **Tariffs.** A tariff has exactly the prices that it was given and their sources, from the first start to the last end, and its gaps are exactly the times there for which a source has no price. It's refused just when there are no prices, or two for one source and time.
- **Pricing.** A flow, a rate or a level is refused just when a source lacks a price that it needs, so a missing price is never taken for zero. A priced flow or rate keeps its span, sources and gaps. Each part of it is the original's amount for that time, at an even pace, times the exact sum of the prices then. A part is an estimate just when its figure or one of those prices was, or it was cut from a figure of unknown pace. A priced level is exactly its amount times the sum of the prices that it takes, and is an estimate just when it or one of them is. It holds the whole of its stocks until its moment, which a revaluation for any earlier time would take beyond the whole, and keeps all else.
- **Revaluation.** The priced opening level, plus the priced flow, plus the revaluation, is exactly the amount of the priced closing level. The revaluation is zero if the opening level's price holds throughout, and is an estimate just when one of those three is. It's one figure of unknown pace from the level's stocks, and is refused just when carrying or pricing is.
- **Steps.** Each piece from `split_in_steps` is a whole number of steps, and less than one step from the amount of `split`'s piece. If that piece was in whole steps, it's that very piece. Otherwise it has that piece's amounts plus what rounding added, and is an estimate. The split is refused just when the step isn't positive or a piece has gaps. Which of its two steps a piece gets is only tested, and so is that the pieces add up.
- **Amounts.** Adding, subtracting, scaling and comparing amounts is exact. `during` and `split` give exactly each figure's part at an even pace, and nothing else.

These proofs share three limits:
- **Two figures for one source and time are taken to be the same.** If a figure meets its revision, or a copy that's rounded, of the other sign or at another price, by way of levels, something can be counted twice unnoticed. A revaluation and its stock's own change are two such figures.
- **It's only tested that every piece with an amount holds something in full,** which is what stops it from being in a total twice. That includes finding the idle time, where a change or rounding has spread an amount over zeros from `with_zeros_for`. Idle time goes by a source's name and sign, so two different amounts that are spread over the same zeros may be refused as one.
- **What rounding added has no source, so the rules on double counting only see the figures beside it.** It's only tested that it's neither lost nor repeated when a rounded piece is divided, priced or reconciled.

## What's only tested
- That the pieces of a flow add up to the whole, and that `during` and `split` give equal values. They're compared with a day-by-day model, in tests/model.tests.
- That the pieces of a split in steps add up to the whole at its nearest step in each way that they make it up, and that they miss their own nearest steps only for that, and evenly among equals, in tests/step_rules.tests. Chains of calls test what's later made from a rounded piece.
- That no flow can be added to itself or to a part of it by way of levels, however it was cut, rounded, priced or made into a change, and that its pieces still add up, in tests/pieces_once.tests. tests/revaluing_once.tests adds priced levels to their gains, and to the flows that carried them.
- That flows give the same amount whether they're priced before or after adding or dividing them, and which gaps or sources a refusal to price names, in tests/price_rules.tests. That an equal price which follows divides no figure is only tested too.
- The amounts of rates and averages, the shorthands `plus` and `minus`, and the cases above. tests/chains.tests draws chains of calls through flows, levels, rates, tariffs and reconciliations, and compares each answer, and whether it's refused, with a plain version. It also checks that no chain makes one hire into more, if nothing in it is priced or rounded and each figure is for one day.
- Comparing levels and rates, the reason that a refusal gives, calendar spans, reading, rounding and printing, and that `==` compares amounts by value.
- That the compiler rejects a mix of kinds or units, in test/misuse.sh.
- Size: test/large.stet sums and reconciles 219,000 flows, carries a level through 87,600 hours, and adds 87,600 levels whose transfers cancel. test/split.stet splits 200,000 figures by spans in several orders, and in steps by nested and crossing spans. test/prices.stet prices 87,600 hours by hourly prices, at once and hour by hour, and values and revalues a level at each. test/totals.sh totals such a bill timed in microseconds, 100,000 meters that were read at odd times, and unlike fractions in each call that adds many.

## What's checked at run time
That a fraction's common divisor leaves no remainder, and that a figure names no source twice, is checked on every call. The proofs cover calls that return, and don't rule out a panic. It's a panic to give a rate a `per` or `Amount.scaled` a `whole` that isn't positive, to ask for a month or a year that doesn't exist, or to write a `Span { start, end }` that doesn't run forward.
