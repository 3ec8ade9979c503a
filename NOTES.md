# Notes

## Open questions about the spec
- **What is a source?** Here it's the name of one stream of figures, so an office's hires and its departures are two sources. The package can't know that "Germany" includes "Berlin", and will add them.
- **Is a rate that's worked out from a flow an estimate?** Here it is, since a rate holds throughout its span, and a flow's total doesn't say that its pace was even.
- **May levels be averaged, or only compared?** Here they may be averaged over time. The average is always an estimate, and can only be read.
- **Are prices and percentages rates?** Not here. A rate is an amount per length of time.

## Rules that must always hold
1. An opening level plus the flows of the following span equals the closing level exactly, or I'm told the difference.
2. No sum counts the same source and time twice, even by way of a value that was derived from it.
3. A flow that was divided by assuming an even pace is marked as estimated, and so is all that's made from it.
4. A missing figure is never passed off as a zero. I'm told which source is missing, and when.
5. Nothing is lost to rounding or overflow. The pieces of a flow add up to the whole.
6. I can't add levels from different moments, rates from different spans, or values of different kinds.
