# stockflow

This is a Stet package for quantities that are tied to a moment or a stretch of time. Twelve months of hires can be added, and twelve monthly headcounts can't. Each value knows its time, its sources and whether it's an estimate. So the package can refuse to count a figure twice, say which figures are missing, and check whether a month's flows explain its change. The arithmetic is exact.

| Kind | It is | Such as | Across sources | Across time |
|-|-|-|-|-|
| `Level` | measured at a moment | a headcount, a balance | summed | compared, or averaged as an estimate |
| `Flow` | accumulated over a span | hires, sales | summed | summed |
| `Rate` | an amount per time, during a span | liters an hour | summed | averaged, weighted by time |

## Carrying a level and checking it
The main job is to carry a level forward by its flows, and to check the result against a new reading. Add this folder to your project with `stet add DIR local/stockflow`, and run this program.

```stet
import local/stockflow { Amount, Flow, Level, Reconciliation, Span }

data People {}  // A unit is any type of yours. Values in different units don't mix.

fn main() {
  april = Span.month(2026, 4)
  opening = Level<People>(Amount(100), april.start, "staff")
  hires = Flow<People>(Amount(6), april, "hires")
  departures = Flow<People>(Amount(2), april, "departures")

  // Carry the level through April.
  net = hires.minus(departures)
  closing = opening.after(net)
  Console.print("{closing}")

  // A count at the end of April finds one person fewer.
  counted = Level<People>(Amount(103), april.end, "staff")
  Console.print("{Reconciliation.of(opening, [net], counted)}")

  // A figure can't be counted twice, and a missing one isn't taken for zero.
  _ = net.plus(hires) catch refusal { Console.print("{refusal}") }
  may_hires = Flow<People>(Amount(3), Span.month(2026, 5), "hires")
  _ = closing.after(may_hires) catch refusal { Console.print("{refusal}") }
}
```
```text
104 at 2026-05-01 from departures, hires, staff
2026-04-01..2026-05-01: expected 104, found 103, -1 unexplained
"hires" would be counted twice for 2026-04-01..2026-05-01
figures are missing: "departures for 2026-05-01..2026-06-01"
```

demo/main.stet is a longer program, which `stet build demo/main.stet -o tmp/demo` builds.

- **A source names one stream of figures,** so hires and departures are two sources. It has at most one figure for any time, so add up a day's transactions before you record the day, and don't mix a figure with its revision. The sources that a level measures, such as "staff", are its *stocks*.
- **A span includes its start and not its end,** so a month's closing level is at `month.end`. Make one with `Span.day`, `days`, `month` or `year`, which are in UTC, or from any two moments with `Span.between`.
- **An `Amount` is an exact fraction.** Make one with `Amount(12)`, `Amount.read("12.50")` or `Amount.from_decimal(price)`. It's only rounded when you ask, by `to_fixed`, `to_decimal`, `to_float` or `split_in_steps`. It's a bare number, which doesn't know its time, its sources or whether it's an estimate, so take it out last.
- **A level awaits every source that has carried it,** and a reading awaits none. That's why May is refused above. Give a figure for the source, even a zero, or say that it has closed, with `level.with_ended(["departures"])`.
- **A level remembers the flows that carried it,** so two levels that the same hires carried can't be added. The two ends of a transfer can: carry one account by a flow and the other by that flow `negated()`, and it cancels in their total.
- **A reconciliation gives a `verdict()`.** It's `:balanced`, `:unexplained(difference)`, or `:unconfirmed` if the amounts agree but there are estimates, gaps or levels of different stocks. Its `is_estimated()`, `flow.gaps()` and `unmatched_stocks()` say which, and can account for a difference too.

## Dividing a flow
`during` and `split` divide a figure by assuming an even pace, so their pieces are estimates, even once they're put back together. Those pieces are exact fractions, such as 155/9 of a person. `split_in_steps` gives each a whole number of steps, such as 1, 0.01 or 12.

```stet
import local/stockflow { Amount, Flow, Span }

data People {}

fn main() {
  months = [1, 2, 3].map(month => Span.month(2026, month))
  plan = Flow<People>(Amount(50), months[0].extended_to(months[2]), "hires")

  for piece in plan.split_in_steps(months, Amount(1)) { Console.print("{piece}") }
  Console.print("{plan.split_in_steps(months, Amount(12)).map(piece => piece.known_amount())}")
}
```
```text
17 during 2026-01-01..2026-02-01 from hires (estimated)
16 during 2026-02-01..2026-03-01 from hires (estimated)
17 during 2026-03-01..2026-04-01 from hires (estimated)
[24, 12, 12]
```

Each piece goes to its nearest step, and a tie to the even one. A piece that moved is an estimate. Pieces that make up the whole flow always add up to its total at the nearest step, so a bill of 247.078 goes into cents that come to 247.08. If the nearest steps wouldn't add up, the pieces that are nearest to their other step take that one, so 100 in three equal spans is 34, 33 and 33. If only some of several equal pieces have to, they're spread evenly through time. Spans may overlap, and then each way of making up the whole adds up, such as a year's quarters and its months.

Spans that cover only part of a flow are each rounded alone, and so are those of separate calls. To have February's weeks add up to February, split `flow.during(february)`.

## Prices
A `Price` is so much of one unit for each of another. Prices combine into a `Tariff`, which turns a flow, a rate or a level into an ordinary one in the new unit.

```stet
import local/stockflow { Amount, Flow, Level, Price, Reconciliation, Span, Tariff }

data Euros {}
data KWh {}
data Liters {}

fn cents(count: Int) -> Amount { Amount(count).scaled(1, 100) }

fn main() {
  (january, february) = (Span.month(2026, 1), Span.month(2026, 2))
  both = january.extended_to(february)

  // A bill. If the meter is only read once, its use has to be divided between the two prices.
  power = Tariff.of([
    Price<Euros, KWh>(cents(20), january, "energy"),
    Price<Euros, KWh>(cents(26), february, "energy"),
    Price<Euros, KWh>(cents(10), both, "network"),
  ])

  used = Flow<KWh>(Amount(310), january, "meter").plus(Flow(Amount(280), february, "meter"))
  Console.print("{used.priced(power)}")
  Console.print("{Flow<KWh>(Amount(590), both, "meter").priced(power)}")

  // A revaluation. The 100 liters that were in the tank gain a euro each.
  oil = Tariff.of([
    Price<Euros, Liters>(Amount(2), january, "oil"),
    Price<Euros, Liters>(Amount(3), february, "oil"),
  ])

  opening = Level<Liters>(Amount(100), february.start, "tank")
  closing = Level<Liters>(Amount(120), february.end, "tank")
  deliveries = Flow<Liters>(Amount(20), february, "deliveries")
  gain = opening.revaluation(deliveries, oil)
  changes = [deliveries.priced(oil), gain]
  Console.print("{gain}")
  Console.print("{Reconciliation.of(opening.priced(oil), changes, closing.priced(oil))}")
}
```
```text
193.8 during 2026-01-01..2026-03-01 from meter
193.8 during 2026-01-01..2026-03-01 from meter (estimated)
100 during 2026-02-01..2026-03-01 from tank
2026-02-01..2026-03-01: expected 360, found 360, balanced
```

- **A priced value keeps its time, sources and gaps,** and still remembers the flows that are in it. The tariff's sources aren't added, so one tariff can price many meters.
- **Each part of a flow or rate gets the price of its own time,** and later pieces keep it. If the total price changes inside a figure whose pace isn't known, the result is an estimate. An estimated price makes an estimate of just its own time.
- **A level takes the price that held just before its moment,** so January closes and February opens at one value. At the tariff's first moment it takes the first price.
- **A revaluation is what price changes alone gained or lost.** Carry a priced level by its revaluation as well as by the priced flow.

## Calls
Every value has `sources`, `is_estimated()`, and either `at` or `span`. To record a guess of your own, pass `is_estimated: true` to `Flow`, `Level`, `Rate` or `Price`. A call that's refused fails with a `Refusal`, which says why. Any sum, average or tariff of no values is refused.

| Call | What it gives | It's refused for |
|-|-|-|
| `Flow(amount, span, source)` | A flow | |
| `Flow.sum(flows)`, `plus`, `minus` | Their total | a source and time counted twice |
| `flow.amount()` | Its amount | gaps |
| `flow.gaps()`, `has_gaps()`, `known_amount()` | Which sources are missing and when, and the total of the rest | |
| `flow.with_zeros_for(sources)` | The flow, given that nothing flowed in those sources' gaps | |
| `flow.during(span)`, `split(spans)` | The flow in other spans. Cutting a figure makes an estimate, and uncovered time is a gap | |
| `flow.split_in_steps(spans, step)` | The pieces of `split`, each in whole steps | a step that isn't positive, or pieces with gaps |
| `flow.negated()`, `rate.negated()` | An inflow as an outflow | |
| `Level(amount, moment, source)` | A level | |
| `Level.sum(levels)`, `plus` | Their total | different moments, a shared stock, or a figure that would be in the total twice |
| `level.after(flow)` | The closing level | a flow that starts at another moment, has gaps, lacks an awaited source, or has a figure that's already in the level |
| `level.awaited` | The sources that its next flow has to have, sorted | |
| `level.with_ended(sources)` | The same level, no longer awaiting those, until one carries it again | |
| `opening.change_to(closing)` | The net flow between them | different stocks, the wrong order, or a flow that one level added and the other subtracted |
| `AverageLevel.of(levels)` | Their average over time | different stocks, the wrong order, or fewer than two |
| `Rate(amount, per, span, source)` | A steady rate, any part of which is exact | |
| `Rate.from_flow(flow)` | Its rate at an even pace | gaps |
| `rate.to_flow()`, `rate.per(1h)` | What builds up in the whole span, or in a length of time | |
| `Rate.sum(rates)`, `plus` | Their total | different spans, or a shared source |
| `Rate.average(rates)` | Their average over time | different sources, overlaps or gaps |
| `rate.during(span)` | The rate in part of its span | time outside its span |
| `level.compare(other)`, `rate.compare(other)` | -1, 0 or 1 | |
| `Price(amount, span, source)` | A price, which may be zero or negative | |
| `Tariff.of(prices)`, `tariff.plus(price)` | A tariff, in which different sources add up | a source and time counted twice |
| `tariff.gaps()`, `has_gaps()` | Which sources lack a price, and when | |
| `flow.priced(tariff)`, `rate.priced(tariff)` | The same in the tariff's unit | a source that lacks a price at any time in the span, as `:gaps` |
| `level.priced(tariff)` | The same in the tariff's unit | a source with no price for its moment, as `:no_price_at` |
| `opening.revaluation(flow, tariff)` | What price changes alone gained or lost | whatever carrying the level, or pricing it or the flow, is refused for |
| `Reconciliation.of(opening, flows, closing)` | Whether the flows explain the change | the wrong order, or a flow counted twice, among the flows or with the opening level |
| `Reconciliation.of_each(levels, flows)` | The same, from each level to the next | those, or fewer than two levels |

## What's proved
The compiler proves these for every call that returns.

- **An opening level plus a flow is exactly the closing level,** and `change_to` gives exactly the difference of its levels.
- **A reconciliation reports a difference, exactly, just when there is one.** It compares its levels with just the part of the flows that's between them. That part is an estimate just when it should be, and has just the flows' sources and those that the opening level awaits. The verdict is never "balanced" with a gap, an estimate or levels of different stocks.
- **Nothing is counted twice.** No flow has two figures for one source and time. Each value also keeps a record of whose figures are in it, and for which times, even if they came by way of a level or a piece of a change. No level, sum of flows or reconciliation's expected level has anything in its record more than once. Carrying, `with_ended`, `change_to`, `negated` and sums pass the record on exactly, less what cancels. Two figures for one source and time look the same in that record, which is one of the limits below.
- **A flow's gaps are exactly the times in its span for which one of its sources has no figure,** where a change between levels is a figure for all of their sources. `amount`, `after` and `Rate.from_flow` refuse a flow that has any, and no rate has one. `with_zeros_for` adds only zeros, and closes just the given sources' gaps.
- **An awaited source can't drop out.** `after` only succeeds, and a reconciliation is only balanced, if the flow has a figure for each at every moment. `after` adds just its flow's sources to the sorted list, and `with_ended` drops just those that it's given. A total awaits what its levels do, except a source that two of them share and that nets to nothing in its record.
- **An estimate stays marked.** `during` and `split` give one just when they cut a figure whose pace isn't known, or keep one that was already estimated. The pace is never taken as known for a figure from `Flow` or `change_to`, even once it's been negated or made into a rate. Sums, `negated`, `after`, `change_to`, and a rate's `from_flow`, `to_flow`, `during` and `average` all keep the mark.
- **No source is lost or made up** by a sum of flows or levels, `after`, `change_to`, `AverageLevel.of` or a tariff. A level has just the right stocks, and lists each source and stock once. A sum of flows or a tariff has exactly the figures or prices that it was given, from the first start to the last end.
- **Nothing is refused needlessly** by `after`, `change_to`, `Level.sum`, `AverageLevel.of`, `Rate.from_flow`, `split_in_steps`, tariffs, pricing or revaluation. They're refused just for the reasons above. So are a sum of flows and a reconciliation, unless they involve a change to or from a level that was carried. Rates with different spans are never added.
- **A missing price is never taken for zero,** and a tariff's gaps are exactly the times in its span for which a source has no price. A priced flow or rate keeps its span, sources and gaps. Each part of it is the original's amount for that time, at an even pace, times the sum of the prices then. It's an estimate just when its figure or a price was, or it was cut from a figure of unknown pace.
- **A priced level is exactly its amount times the sum of its prices,** and is an estimate just when it or one of them is. Its record has all of its stocks' earlier change, where any revaluation would be, and all else about it stays.
- **A revaluation closes the books.** The priced opening level, plus the priced flow, plus the revaluation, is exactly the priced closing level. It's zero if the opening price holds throughout, and is an estimate just when one of those three is. It's one figure of unknown pace from the level's stocks.
- **Each piece of a split in steps is a whole number of steps,** and less than one step from `split`'s piece. If that was in whole steps, it's that very piece. Otherwise it's an estimate, with that piece's amounts plus what rounding added, and every figure that was in that piece's record is still there.
- **Amounts are exact** when they're added, subtracted, scaled or compared. `during` and `split` give exactly each figure's part at an even pace, and nothing else.

That a fraction's common divisor leaves no remainder, and that a figure names no source twice, is checked on every call. The proofs don't rule out a panic.

## What's only tested
- It's only tested that the pieces of a flow add up to the whole, and that `during` and `split` agree. For a split in steps, it's only tested which of its two steps each piece gets, and that the pieces add up.
- It's only tested that every piece with an amount is in the record in full, which is what stops it from being in a total twice. That includes an amount that a change or rounding has spread over zeros from `with_zeros_for`. So is that a flow still has nothing twice once it's been divided, rounded, priced, filled with zeros or made into a rate.
- What rounding added has no source, so it isn't in the record. It's only tested that it's neither lost nor repeated when a rounded piece is divided, priced or reconciled.
- It's only tested that pricing gives one amount before or after adding or dividing, and that an equal price which follows divides no figure.
- It's only tested that the other calls refuse nothing needlessly, and which reason, gaps or sources a refusal gives.
- The amounts of rates and averages, `plus` and `minus`, comparing levels and rates, calendar spans, `==`, and reading, rounding and printing amounts are only tested too.

The tests include drawn chains of calls, whose every answer is compared with a plain version's. The scripts in test/ add the package to a separate project and run this page's examples there, unchanged. A release there mustn't have to prove the package's claims again. Other scripts check that the compiler rejects a mix of kinds or units, and try inputs of around 100,000 to 200,000 figures.

## Limits
Most programs never meet these. NOTES.md has the finer rules.

### Double counts that go unnoticed
- Names are compared exactly, so the package can't know that "Germany hires" includes "Berlin hires".
- Two figures for one source and time are taken to be the same. They can't be added, but where they meet by way of levels, something can be counted twice unnoticed. That goes for a figure and its revision, a copy of the other sign, an exact piece and its rounded self, one figure at two prices, and a revaluation and its stock's own change. So keep to one tariff for a source, and don't carry one level by each version and then combine them.
- A piece of a total may be added to another figure for the rest of its time, as an estimate. If all of a quarter's 30 hires were in March, its first two months plus March's own figure are about 50.

### Sums that are refused
- A change between levels has any earlier flows that only one of them has. If you carry January's headcount to March, the change from February's reading to that level can't be added to January's hires.
- Two levels that were carried by overlapping pieces of one change can't be added. The pieces still carry one level in turn, and cancel with their negations.
- Two different amounts that are spread over the same zeros from `with_zeros_for`, under one source's name and sign, may be refused as one.
- A revaluation can't be added to any other flow from its stocks for that time, such as the change between the priced levels. That includes a second revaluation, so a stock that's priced in euros and then in dollars can't be reconciled by the two gains.
- A level that you price has every revaluation until then in it, whether it was read or carried. So it can't be added to a level that one of those has carried.

### Missing figures
- A sum only knows of the time from its first figure to its last, so use `total.during(year)` to learn that December is missing.
- A source that first appears in a later flow is taken to be new. If Paris first reports in February, nobody misses its January. To have that noticed, sum your flows first, since each piece of `Flow.sum(flows).split(months)` knows of every source.
- A change between levels is a figure for all of their sources, so a level that it carries awaits them all, even its own stock. If its closing level was carried from a new reading without Paris, the change still counts as Paris's figure.
- Give a reconciliation only the flows for its own time. One from another time adds nothing, but its sources show as gaps, even if they've ended.
- With no flows and nothing awaited, a reconciliation's `flow` has no sources and so no gaps. That passes for an exact zero at any time, even as a rate outside its span, so don't use it as a figure.

### Rounding and prices
- Leaving one span out of a split in steps can lose or invent a lot. Five hires for the year give 0 for each month from January to November, and seven give 1 for each.
- Where spans overlap, the longest from each moment is rounded first. So if a flow starts in the last days of a month, its weeks are rounded before its months, which may then miss their nearest steps. To put the months first, split by them, and then split each month's piece.
- If you price or divide a rounded piece, what rounding added is spread evenly over its span, which can make a part negative.
- There are no tiers, and no first-in-first-out costs. A price depends only on time, and all of a level is valued at one price, whatever was paid for it.

### Time and memory
- A split in steps takes about 0.4 s for 200,000 pieces, which is three to six times as long as `split`. It takes longer if many figures were cut at odd times: 3.5 s for the months of 100,000 meters, and 11 s for the days, weeks and months together of a ten-year hourly bill that's timed in microseconds.
- Exact amounts can get long. That bill has 440,000 digits above the line, and takes 1.5 s each time that it's totalled. A balance that's carried by exact daily interest takes 10 s for ten years and minutes for thirty, so round each day's interest.
- Pricing makes a part for each figure and price. A yearly figure for each of 1,000 meters, at 8,760 hourly prices, takes seconds and over 2 GB.
- A level's history grows each time that a source which carries it stops or starts, as at a gap that `with_zeros_for` filled. A change takes time and memory in proportion to the history that its levels don't share, and each piece of it takes as much time again to add, whether you or a change of price divided it. That's seconds for a few thousand pieces over as many stops and starts. Adding levels that share such a source goes through its history too. Recording the zeros as ordinary flows avoids it.

### Panics
It's a panic to give a rate a `per` or `Amount.scaled` a `whole` that isn't positive, to ask for a month or a year that doesn't exist, or to write a `Span { start, end }` that doesn't run forward.
