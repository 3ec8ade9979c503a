# Notes

## Rules that must always hold
1. An opening level plus the flows of the following span equals the closing level exactly, or I'm told the difference.
2. No sum of flows or total of levels counts the same source and time twice, even by way of a value that was derived from it, and whatever has ended or cancelled. That covers a piece of a flow, however it was made. With one tariff, it also covers the revaluation in a level that's carried and then priced. A source has one figure for any time, so two are taken to be the same: a figure that's mixed with its revision, with a copy of the other sign, or with itself rounded or at another price, can be counted twice unnoticed.
3. A flow that was divided by assuming an even pace, or a piece that rounding moved, is marked as estimated, and so is all that's made from it.
4. A missing figure or price is never passed off as a zero. I'm told which source is missing, and when. That includes every source that has carried a level, unless I've said that it has ended. A change between levels is a figure for all of their sources, even one that was missing on the way to its closing level. The one exception is the flow of a reconciliation that has no sources, which passes for an exact zero at any time.
5. Nothing is lost to rounding or overflow, so the pieces of a flow add up to the whole. In a split in steps alone, they add up to the whole at its nearest step, with a tie to the even one, and that comes before each piece's own nearness. Every such piece is a whole number of steps, and is less than one step from its exact amount.
6. I can't add levels from different moments, rates from different spans, or values of different kinds.
7. The priced opening level, plus the priced flow, plus the revaluation, is exactly the priced closing level. If the opening level's price holds throughout, the revaluation is zero.
8. With one tariff, I get the same amount whether I price flows before or after adding or dividing them. A piece that I've had rounded is priced by its rounded amount.
9. I can add the package to a project of my own as README.md says, and import all that it offers. Each of README.md's examples, copied there unchanged, prints just what's shown.

## Other rules
These are the ones that neither SPEC.md nor README.md gives.

### What a value holds
- A level holds the flows that carried it, and a reading holds all of its stock's earlier change. A change holds whatever just one of its two levels does, even from outside its span. Nothing may be added more than once, or subtracted more than once.
- What one value adds and another subtracts cancels, so the changes along a series of levels add up, and different months of one source don't clash. For levels, only the whole total counts, so three may add up where two of them wouldn't. But a sum of flows is refused if any stretch of its time would count something twice, since `during` could take that stretch out.
- A change names every source of its levels, even one that has ended or cancelled, for all of the time that it covers. So it can't be added to one of their flows for that time, and a level that it carries awaits them again.
- A piece of a change holds a share of all that the change does, by its length. Counted separately, it also holds all that the change does for the piece's own time, and the first piece holds all that's from before the change. But the change between two readings is divided like any other figure, and each piece is an estimate for just its own time.
- Pricing a level makes it hold all of its stocks' earlier time, as a reading does, even if no price changed. But if the level had subtracted its stock's own change, that still can't be subtracted again.

### Zeros and idle time
- `with_zeros_for` only fills the gaps of sources that a flow already has. An awaited source that it lacks needs a flow of zero.
- Those zeros are facts and not estimates, so a sum of flows refuses a later figure for that source and time. They hold nothing, so they may fill a gap that a change reaches back into. If two levels share a source that only had such zeros, their total doesn't await it. They only clash in a total of levels once they're idle time.
- Idle time is time over which a change or rounding has spread an amount, and for which the value would otherwise hold nothing. It's held under one source's name and sign, and clashes only with idle time of the same name and sign.
  - For a piece of a change, that's the first source by name that the change does hold, with the sign of its latest figure.
  - For a rounded piece that has such a time, it's the piece's first source with a figure, with the sign of that source's first figure. That source's zeros in the piece all become idle time.

### Splits in steps
- Spans make up the whole flow if they follow one another from its start to its end. They may skip, or overlap in, time in which it has only gaps or zeros.
- As few pieces as possible miss their nearest step. If only k of n equally near pieces must, they're those at 0, n/k, 2n/k and so on, each rounded down, counting the n from 0 in time order.
- If spans cross so that rounding the longest first leaves no answer, the running totals are rounded instead, and more pieces may miss their nearest step.
- A split is refused first for its step, and then for the gaps of all of its pieces, in the order of their spans.
- What rounding added belongs to no source, and holds nothing. It makes an estimate of every part of its piece, even one that was a known zero.

### Prices
- A tariff's source is needed at all times, so a charge that starts late or ends early needs a price of zero for the rest.
- A flow needs a price even where it has a gap. So two flows may each be priced where their sum is refused, for the time between them.
- Only the total price counts as a change, so one charge may rise by as much as another falls without making an estimate.
- A zero is priced like any other amount, so it's an estimate at an estimated price, or if its pace is unknown and the price changes. An estimate at a price of zero is still one.
- A revaluation gives the first refusal that it meets: from carrying the level, and then from pricing the opening level and the flow.
- The change between two priced readings is the sum of the stock's own priced change and its revaluation, which can't be added as flows.
- A level that a revaluation has carried awaits its own stocks, so its next flow needs a revaluation too.

### The rest
- A level's stocks are the sources that were measured, without those of the flows that carried it forward.
- A rate is an amount per length of time, so prices and percentages aren't rates. One that's worked out from a flow's total is an estimate, since the total doesn't say that the pace was even.
- An average of levels can only be read, and goes into no other calculation.
- A reconciliation divides a flow that crosses either end, as an estimate. With no flows, all of the change is unexplained, and equal levels are balanced if the opening level awaits nothing.
- Amounts may be negative. Pieces that the caller rounds one by one may not add up.
- `Amount.read` takes a whole number, a decimal or a fraction such as 100/3, with no spaces, separators or exponent.
