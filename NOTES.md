# Notes

## Open questions about the spec
tests/open_questions.tests has an example of each of the first four.
- **May a figure be revised?** Here a source has one figure for any time, so two are taken to be the same, which is an exception to rule 2. If January's hires carried an opening level as 6, and a closing level as 7, the extra 1 is part of their change, and is counted twice if the 7 is added to that. So is an outflow that's recorded once as -2 and once as 2, negated. The alternative is for a level to keep its figures' amounts, and refuse a mismatch.
- **May a piece of a total be added to another figure for the rest of its time?** Here it may, as an estimate. If all of a quarter's 30 hires were in March, its first two months plus March's own figure are 50. The alternative is to refuse, as for a piece of a carried level's change.
- **May the two ends of a transfer be added?** Here two levels can't be added if one flow carried both, even out of one and into the other. The alternative is to let it cancel.
- **Do no flows mean that nothing flowed?** Here they do. A reconciliation of none has a flow of zero, with no source and so no gap, and equal levels are balanced. The alternative is to call that unconfirmed.
- **What is a source?** Here it's the name of one stream of figures, so an office's hires and its departures are two sources. The package can't know that "Germany" includes "Berlin", and will add them.
- **Is a rate that's worked out from a flow an estimate?** Here it is, since a rate holds throughout its span, and a flow's total doesn't say that its pace was even.
- **May levels be averaged, or only compared?** Here they may be averaged over time. The average is always an estimate, and can only be read.
- **Are prices and percentages rates?** Not here. A rate is an amount per length of time.

## Rules that must always hold
1. An opening level plus the flows of the following span equals the closing level exactly, or I'm told the difference.
2. No sum counts the same source and time twice, even by way of a value that was derived from it.
3. A flow that was divided by assuming an even pace is marked as estimated, and so is all that's made from it.
4. A missing figure is never passed off as a zero. I'm told which source is missing, and when.
5. Nothing is lost to rounding or overflow. The pieces of a flow add up to the whole.
6. I can't add levels from different moments, rates from different spans, or values of different kinds.
7. Once a source has carried a level, its missing figure is never taken for a zero, unless I've said that it has ended.

## Other rules
- A sum or an average of no values is refused, since it would have no time.
- A value that's derived through a level counts all of its sources for all of the time that it covers. So two levels that were carried forward by the same source can't be added, even if by different months of it, and a change that starts from such a level can't be added to that source's flow for the same time.
- A level holds the flows that carried it, and a reading holds all of its stock's earlier change. A change holds whatever just one of its two levels does, even from outside its span. Nothing may be added more than once, or subtracted more than once.
- A piece of a change holds a share of all that the change does, by its length. But the change between two readings is divided like any other figure, and each piece is an estimate for just its own time.
- What one value adds and another subtracts cancels, so the changes along a series of levels add up. But a sum of flows is refused if any stretch of its time would count something twice, since `during` could take that stretch out.
- A level's stocks are the sources that were measured, without those of the flows that carried it forward.
- A change between levels is a figure for all of their sources, including their stocks and any source that has ended. So it can stand for an awaited source, whatever its closing level was made from, and a level that it carries awaits them all.
- `with_zeros_for` only fills the gaps of sources that a flow already has. An awaited source that it lacks needs a flow of zero.
- A reconciliation leaves out flows from other times, and divides one that crosses either end, as an estimate. With no flows, all of the change is unexplained.
- Pieces of a divided flow are still estimates after they've been put back together.
- Zeros from `with_zeros_for` are facts and not estimates, so a later figure for that source and time is refused. They hold nothing, so they may fill a gap that a change reaches back into.
- Amounts may be negative, and a piece of a flow may be a fraction of a person or a cent. Pieces that the caller rounds one by one may not add up.
- `Amount.read` takes a whole number, a decimal or a fraction such as 100/3, with no spaces, separators or exponent.
