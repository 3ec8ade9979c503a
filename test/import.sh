#!/bin/sh
# Checks that a separate project can add the package and use it.
set -eu
. test/support/project.sh

cat > src/main.stet <<'END'
import local/stockflow { Amount, Level, Span }

data People {}

fn main() { Console.print("{Level<People>(Amount(100), Span.month(2026, 4).start, "staff")}") }
END
expect_output <<'END'
100 at 2026-04-01 from staff
END

cat > src/main.stet <<'END'
import local/stockflow { Amount, Flow, Span }

data Euros {}

fn main() {
  months = [1, 2, 3].map(month => Span.month(2026, month))
  rent = Flow<Euros>(Amount(100), months[0].extended_to(months[2]), "rent")
  for piece in rent.split_in_steps(months, Amount(1).scaled(1, 100)) { Console.print("{piece}") }
}
END
expect_output <<'END'
34.45 during 2026-01-01..2026-02-01 from rent (estimated)
31.11 during 2026-02-01..2026-03-01 from rent (estimated)
34.44 during 2026-03-01..2026-04-01 from rent (estimated)
END

# This names every type that the package offers.
cat > src/main.stet <<'END'
import local/stockflow {
  Amount, AverageLevel, Flow, Gap, Level, Price, Rate, Reconciliation, Refusal, Span, Tariff,
  Verdict,
}

data Euros {}
data Liters {}

fn main() {
  april = Span.month(2026, 4)
  pumped: Flow<Liters> = Rate<Liters>(Amount(2), 24h, april, "pump").to_flow()
  opening = Level<Liters>(Amount(10), april.start, "tank")
  closing = opening.after(pumped)
  verdict: Verdict = Reconciliation.of(opening, [pumped], closing).verdict()
  gaps: List<Gap> = pumped.during(april.extended_to(Span.month(2026, 5))).gaps()

  Console.print("{AverageLevel.of([opening, closing])}")
  Console.print("{pumped.priced(Tariff.of([Price<Euros, Liters>(Amount(3), april, "water")]))}")
  Console.print("{verdict}")
  Console.print("{Refusal.gaps(gaps)}")
}
END
expect_output <<'END'
40 on average during 2026-04-01..2026-05-01 from pump, tank (estimated)
180 during 2026-04-01..2026-05-01 from pump
balanced
figures are missing: "pump for 2026-05-01..2026-06-01"
END
