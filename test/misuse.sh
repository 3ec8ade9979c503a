#!/bin/sh
# Checks that mixing kinds or units, or changing what a value says about itself, doesn't compile.
set -eu
mkdir -p tmp
program=tmp/misuse.stet
trap 'rm -f "$program"' EXIT

check() {
  cat > "$program" <<END
import stockflow { Amount, AverageLevel, Flow, Level, Price, Rate, Span, Tariff }

data People {}
data Dollars {}

fn main() {
  april = Span.month(2026, 4)
  var flows: List<Flow<People>> = [Flow(Amount(6), april, "hires")]
  flows.reverse()
  sales = Flow<Dollars>(Amount(9), april, "sales")
  rate = Rate<People>(Amount(1), 24h, april, "transfers")
  level = Level<People>(Amount(100), april.start, "staff")
  average = AverageLevel.of([level, level.after(flows[0])])
  wage = Price<Dollars, People>(Amount(3), april, "wage")
  tariff = Tariff.of([wage])
  $1
  Console.print("{sales} {rate} {average} {tariff}")
}
END
  stet check "$program" 2>&1
}

# Takes the compiler's error code, and a line that should cause it.
refuse() {
  if report=$(check "$2") || ! echo "$report" | grep -q "misuse.stet:16:.* error: $1:"; then
    echo "This should have been refused as $1: $2"
    echo "$report"
    exit 1
  fi
}

check '_ = level.after(flows[0].plus(rate.to_flow()))'
refuse type-mismatch '_ = flows[0].plus(sales)'
refuse type-mismatch '_ = level.after(sales)'
refuse type-mismatch '_ = flows[0].plus(level)'
refuse type-mismatch '_ = flows[0].plus(rate)'
refuse type-mismatch '_ = level.plus(average)'
check '_ = level.priced(tariff).after(sales.plus(level.revaluation(flows[0], tariff)))'
check '_ = flows[0].priced(tariff).plus(rate.priced(tariff).to_flow())'
refuse type-mismatch '_ = sales.priced(tariff)'
refuse type-mismatch '_ = rate.priced(tariff).priced(tariff)'
refuse type-mismatch '_ = level.priced(tariff).priced(tariff)'
refuse type-mismatch '_ = level.revaluation(sales, tariff)'
refuse type-mismatch '_ = flows[0].priced(tariff).plus(flows[0])'
refuse type-mismatch '_ = sales.plus(wage)'
refuse type-mismatch '_ = rate.plus(wage)'
refuse type-mismatch '_ = level.plus(wage)'
refuse type-mismatch '_ = tariff.plus(Price<People, Dollars>(Amount(1), april, "fee"))'
refuse private-field 'flows[0].sources = []'
