// Levels, flows and rates: quantities that are tied to a moment or a stretch of time.
//
// A Level is measured at a moment, a Flow accumulates over a Span, and a Rate holds during one.
// Each knows its time, its sources and whether it's an estimate. A calculation that would count
// something twice, or read a gap as zero, fails with a Refusal. A Reconciliation says whether the
// flows between two levels explain the change. A Tariff of Prices turns one unit into another.

pub module

import ./src/amount
import ./src/average_level
import ./src/flow
import ./src/gap
import ./src/level
import ./src/price
import ./src/rate
import ./src/reconciliation
import ./src/refusal
import ./src/span
import ./src/tariff

pub type Amount = amount.Amount
pub type Span = span.Span
pub type Level<Unit> = level.Level<Unit>
pub type Flow<Unit> = flow.Flow<Unit>
pub type Rate<Unit> = rate.Rate<Unit>
pub type AverageLevel<Unit> = average_level.AverageLevel<Unit>
pub type Price<Unit, Per> = price.Price<Unit, Per>
pub type Tariff<Unit, Per> = tariff.Tariff<Unit, Per>
pub type Gap = gap.Gap
pub type Reconciliation<Unit> = reconciliation.Reconciliation<Unit>
pub type Verdict = reconciliation.Verdict
pub type Refusal = refusal.Refusal
