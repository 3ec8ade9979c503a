# stockflow

A Stet package for quantities that are tied to a moment or a stretch of time. Twelve months of hires can be added, and twelve monthly headcounts can't. Each value knows its time, its sources and whether it's an estimate, and the arithmetic is exact.

| Kind | It is | Such as | Across sources | Across time |
|-|-|-|-|-|
| `Level` | measured at a moment | a headcount, a balance | summed | compared, or averaged as an estimate |
| `Flow` | accumulated over a span | hires, sales | summed | summed |
| `Rate` | an amount per time, during a span | liters an hour | summed | averaged, weighted by time |

## Getting started
Add this folder to your project with `stet add DIR local/stockflow`.

```stet
import local/stockflow { Amount, Flow, Level, Rate, Reconciliation, Span }

data People {}  // A unit is any type of yours. Values in different units don't mix.

fn main() {
  april = Span.month(2026, 4)
  hires = Flow<People>(Amount(6), april, "hires")
  departures = Flow<People>(Amount(2), april, "departures")
  opening = Level<People>(Amount(100), april.start, "staff")
  closing = Level<People>(Amount(103), april.end, "staff")

  Console.print("{Reconciliation.of(opening, [hires, departures.negated()], closing)}")
  Console.print("{Rate.from_flow(hires)}")
  _ = hires.plus(hires) catch refusal { Console.print("{refusal}") }
}
```
```text
2026-04-01..2026-05-01: expected 104, found 103, -1 unexplained
0.2 a day during 2026-04-01..2026-05-01 from hires (estimated)
"hires" would be counted twice for 2026-04-01..2026-05-01
```

demo/main.stet is a longer program, which `stet build demo/main.stet -o tmp/demo` builds.

- **A source names one stream of figures,** such as "Berlin hires", and has at most one figure for any time. Add up a day's transactions before you record the day. Names are compared exactly, and the package can't know that "Germany hires" includes "Berlin hires".
- **A span includes its start and not its end,** so a month's closing level is at `month.end`. Make one with `Span.day`, `days`, `month` or `year`, which are in UTC, or from any two moments with `Span.between`.
- **An `Amount` is an exact fraction.** Make one with `Amount(12)`, `Amount.read("12.50")` or `Amount.from_decimal(price)`. It's only rounded when you ask, by `to_fixed`, `to_decimal` or `to_float`. It's a bare number, with no time, source or mark, so take it out last.

## Calls
Every value has `sources`, `is_estimated()`, and either `at` or `span`. A call that's refused fails with a `Refusal`, which says why.

| Call | What it gives | It's refused for |
|-|-|-|
| `Flow(amount, span, source)` | A flow | |
| `Flow.sum(flows)`, `plus`, `minus` | Their total | a source and time counted twice |
| `flow.amount()` | Its amount | gaps |
| `flow.gaps()`, `has_gaps()`, `known_amount()` | Which sources are missing and when, and the total of the rest | |
| `flow.with_zeros_for(sources)` | The flow, given that nothing flowed in those sources' gaps | |
| `flow.during(span)`, `split(spans)` | The flow in other spans. Cutting a figure makes an estimate, and uncovered time is a gap | |
| `flow.negated()`, `rate.negated()` | An inflow as an outflow | |
| `Level(amount, moment, source)` | A level | |
| `Level.sum(levels)`, `plus` | Their total | different moments, or a shared source |
| `level.after(flow)` | The closing level | a flow that starts at another moment, or has gaps |
| `opening.change_to(closing)` | The net flow between them | different stocks, or the wrong order |
| `AverageLevel.of(levels)` | Their average over time | different stocks, the wrong order, or fewer than two |
| `Rate(amount, per, span, source)` | A steady rate, any part of which is exact | |
| `Rate.from_flow(flow)` | Its rate at an even pace | gaps |
| `rate.to_flow()`, `rate.per(1h)` | What builds up in the whole span, or in a length of time | |
| `Rate.sum(rates)`, `plus` | Their total | different spans, or a shared source |
| `Rate.average(rates)` | Their average over time | different sources, overlaps or gaps |
| `rate.during(span)` | The rate in part of its span | time outside its span |
| `level.compare(other)`, `rate.compare(other)` | -1, 0 or 1 | |
| `Reconciliation.of(opening, flows, closing)` | Whether the flows explain the change | the wrong order, or a flow counted twice |
| `Reconciliation.of_each(levels, flows)` | The same, from each level to the next | those, or fewer than two levels |

To record a guess of your own, pass `is_estimated: true` to `Flow`, `Level` or `Rate`. A sum only knows of the time from its first figure to its last, so use `total.during(year)` to learn that December is missing.

A reconciliation's `verdict()` is `:balanced`, `:unexplained(difference)`, or `:unconfirmed` if the amounts agree but there are estimates, gaps or levels of different stocks. Its `is_estimated()`, `flow.gaps()` and `unmatched_stocks()` say which.

## What's proved
- `after` gives exactly the opening level plus the flow. A reconciliation reports a difference just when its opening level plus its flow isn't its closing level, and that difference is exact. It never says "balanced" with a gap or an estimate. Picking out the flow between the two levels is only tested.
- No flow has two figures for the same source and time. A sum of one or more flows is refused just when it would, and otherwise keeps every figure. A sum of one or more levels is refused just when their moments differ or a source repeats. Rates with different spans are never added.
- `during` and `split` give an estimate just when they cut a figure whose pace isn't known, or keep one that was already estimated. Sums, `negated`, `after`, `change_to`, and a rate's `from_flow`, `to_flow`, `during` and `average` all keep the mark.
- A flow's gaps are exactly the times in its span for which one of its sources has no figure. `amount`, `after` and `Rate.from_flow` refuse a flow that has any.
- Adding, subtracting and scaling amounts is exact. That a fraction's common divisor leaves no remainder is checked on every call.

## What's only tested
- The amounts and figures that `during`, `split`, `negated` and `with_zeros_for` give, which are compared with a day-by-day model.
- The amounts of rates, averages and `change_to`, and that `change_to` passes on its sources.
- Calendar spans, reading, rounding and printing, and that `==` compares amounts by value.
- Size: test/large.stet sums and reconciles 219,000 flows.

The compiler rejects a mix of kinds or units. At run time, it's a panic to give a rate a `per` that isn't positive, to ask for a month or a year that doesn't exist, or to write a `Span { start, end }` that doesn't run forward.
