#!/bin/sh
# Checks that mixing kinds or units, or changing what a value says about itself, doesn't compile.
set -eu
mkdir -p tmp
program=tmp/misuse.stet
trap 'rm -f "$program"' EXIT

check() {
  cat > "$program" <<END
import stockflow { Amount, AverageLevel, Flow, Level, Rate, Span }

data People {}
data Dollars {}

fn main() {
  april = Span.month(2026, 4)
  var flows: List<Flow<People>> = [Flow(Amount(6), april, "hires")]
  flows.reverse()
  sales = Flow<Dollars>(Amount(9), april, "sales")
  rate = Rate<People>(Amount(1), 24h, april, "transfers")
  level = Level<People>(Amount(100), april.start, "staff")
  average = AverageLevel.of([level, level.after(flows[0])])
  $1
  Console.print("{sales} {rate} {average}")
}
END
  stet check "$program" 2>&1
}

# Takes the compiler's error code, and a line that should cause it.
refuse() {
  if report=$(check "$2") || ! echo "$report" | grep -q "misuse.stet:14:.* error: $1:"; then
    echo "This should have been refused as $1: $2"
    echo "$report"
    exit 1
  fi
}

check '_ = level.after(flows[0].plus(rate.to_flow()))'
refuse type-mismatch '_ = flows[0].plus(sales)'
refuse type-mismatch '_ = level.after(sales)'
refuse type-mismatch '_ = flows[0].plus(level)'
refuse type-mismatch '_ = flows[0].plus(rate)'
refuse type-mismatch '_ = level.plus(average)'
refuse private-field 'flows[0].sources = []'
