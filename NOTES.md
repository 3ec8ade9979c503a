# Notes

## Open questions
1. Should spans that cover only part of a flow add up to that part? For now each goes to its nearest step, since rule 5 speaks of the whole. So 10 hires in February, in a flow for the year, give 2 for each of its four weeks. Splitting `flow.during(february)` gives 3, 2, 3 and 2.

## Rules that must always hold
1. An opening level plus the flows of the following span equals the closing level exactly, or I'm told the difference.
2. No sum counts the same source and time twice, even by way of a value that was derived from it. A source has one figure for any time, so two are taken to be the same: a figure that's mixed with its revision, with a copy of the other sign, or with itself rounded or at another price, can be counted twice unnoticed.
3. A flow that was divided by assuming an even pace is marked as estimated, and so is all that's made from it.
4. A missing figure is never passed off as a zero. I'm told which source is missing, and when. The one exception is the flow of a reconciliation that has no sources, which passes for an exact zero at any time.
5. Nothing is lost to rounding or overflow. The pieces of a flow add up to the whole. In a split in steps alone, they add up to the whole at its nearest step, with a tie to the even one, and that comes before each piece's own nearness.
6. I can't add levels from different moments, rates from different spans, or values of different kinds.
7. Once a source has carried a level, its missing figure is never taken for a zero, unless I've said that it has ended. A change between levels is a figure for all of their sources, even one that was missing on the way to its closing level.
8. No total of levels holds the same source and time twice, whatever has ended or cancelled.
9. The priced opening level, plus the priced flow, plus the revaluation, is exactly the priced closing level. If the opening level's price holds throughout, the revaluation is zero.
10. With one tariff, I get the same amount whether I price flows before or after adding or dividing them. A piece that I've had rounded is priced by its rounded amount.
11. A missing price is never taken for zero.
12. Every piece of a split in steps is a whole number of steps, and is less than one step from its exact amount.
13. A piece that rounding moved is never passed off as exact.
14. No total holds the same piece of a flow twice, however that piece was made. As in rule 2, two figures for one source and time are taken to be the same.
15. With one tariff, a level that's carried and then priced can't be added to anything that already holds its revaluation.

## Other rules
- A source is the name of one stream of figures, so an office's hires and its departures are two sources. "Germany" and "Berlin" are added like any other two.
- A rate is an amount per length of time, so prices and percentages aren't rates. One that's worked out from a flow's total is an estimate, since the total doesn't say that the pace was even.
- Levels may be averaged over time. The average is always an estimate, and can only be read.
- A sum, an average or a tariff of no values is refused, since it would have no time.
- A change that starts from a carried level counts all of that level's sources for all of the time that it covers, so it can't be added to one of their flows for the same time.
- Levels at one moment may be added unless they share a stock, or the total would hold some source and time more than once. What one added and another subtracted cancels, and different months of one source don't clash. Only the whole total counts, so three levels may add up where two of them wouldn't.
- A total of levels lists each of their sources once. It awaits all that they await, except a source that two of them list and of which it holds nothing, whether that cancelled or was only zeros from `with_zeros_for`.
- A level holds the flows that carried it, and a reading holds all of its stock's earlier change. A change holds whatever just one of its two levels does, even from outside its span. Nothing may be added more than once, or subtracted more than once.
- A piece of a change holds a share of all that the change does, by its length. Counted separately, it also holds all that the change does for the piece's own time, and the first piece holds all that's from before the change. But the change between two readings is divided like any other figure, and each piece is an estimate for just its own time.
- Where a change holds nothing, as in zeros from `with_zeros_for`, a piece of it holds that time as idle. That goes under the first source by name that the change does hold, with the sign of its latest figure, and clashes only with idle time of the same name and sign, even if that's another flow's.
- What one value adds and another subtracts cancels, so the changes along a series of levels add up. But a sum of flows is refused if any stretch of its time would count something twice, since `during` could take that stretch out.
- A level's stocks are the sources that were measured, without those of the flows that carried it forward.
- A change between levels names even a source that has ended or cancelled, so a level that it carries awaits that source again.
- `with_zeros_for` only fills the gaps of sources that a flow already has. An awaited source that it lacks needs a flow of zero.
- A reconciliation leaves out the amounts of flows from other times, though their sources still show as gaps, and divides one that crosses either end, as an estimate. With no flows, all of the change is unexplained, and equal levels are balanced if the opening level awaits nothing.
- A piece of a total may be added to another figure for the rest of its time, as an estimate. If all of a quarter's 30 hires were in March, its first two months plus March's own figure are 50.
- Pieces of a divided flow are still estimates after they've been put back together.
- Zeros from `with_zeros_for` are facts and not estimates, so a sum of flows refuses a later figure for that source and time. They hold nothing, so they may fill a gap that a change reaches back into, and never clash in a total of levels unless a change or rounding has spread an amount over them.
- Amounts may be negative, and a piece of a flow may be a fraction of a person or a cent. Pieces that the caller rounds one by one, or gets from separate splits in steps, may not add up.
- A split in steps gives each piece its nearest step, and a tie the even one. If pieces that make up the whole flow then wouldn't add up to it, as few as possible go to the step on their other side: those that are nearest to it. If only k of n equally near pieces must go, they're those at 0, n/k, 2n/k and so on, each rounded down, counting the n from 0 in time order.
- Spans make up the whole flow if they follow one another from its start to its end. They may skip, or overlap in, time in which it has only gaps or zeros.
- If overlapping spans make up the whole in several ways, each way adds up, and the longest span from each moment is rounded first. So quarters come before their months, but weeks come before months if the flow's first week outlasts its first month. If spans cross so that this leaves no answer, the running totals are rounded instead, and more pieces may miss their nearest step.
- A split in steps is refused first for its step, and then for the gaps of all of its pieces, in the order of their spans.
- What rounding added belongs to no source, and holds nothing. It makes an estimate of every part of its piece, even one that was a known zero. If the piece has a time with nothing but zeros from `with_zeros_for`, those of its first source with a figure then hold idle time, with the sign of that source's first figure.
- `Amount.read` takes a whole number, a decimal or a fraction such as 100/3, with no spaces, separators or exponent.
- A tariff's source is needed at all times, so a charge that starts late or ends early needs a price of zero for the rest.
- A flow needs a price for its whole span, even where it has a gap. So two flows may each be priced where their sum is refused, for the time between them.
- Only the total price counts as a change, so one charge may rise by as much as another falls without making an estimate.
- A zero is priced like any other amount, so it's an estimate at an estimated price, or if its pace is unknown and the price changes. An estimate at a price of zero is still one.
- A revaluation gives the first refusal that it meets: from carrying the level, and then from pricing the opening level and the flow.
- A revaluation can't be added to a flow from the level's own stock. The change between the priced readings gives their sum.
- Pricing a level makes it hold all of its stocks' earlier time, as a reading does, even if no price changed. A revaluation and the stock's own change are two figures for that time, so by way of levels they're taken to be the same. But if the level had subtracted that change, it still can't be subtracted again.
- A level that a revaluation has carried awaits its own stocks, so its next flow needs a revaluation too.
