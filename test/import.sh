#!/bin/sh
# Checks that a separate project can add the package and use it.
set -eu
. test/support/project.sh

cat > src/main.stet <<'END'
import local/stockflow { Amount, Level, Span }

data People {}

fn main() { Console.print("{Level<People>(Amount(100), Span.month(2026, 4).start, "staff")}") }
END
expect_output <<'END'
100 at 2026-04-01 from staff
END

cat > src/main.stet <<'END'
import local/stockflow { Amount, Flow, Span }

data Euros {}

fn main() {
  months = [1, 2, 3].map(month => Span.month(2026, month))
  rent = Flow<Euros>(Amount(100), months[0].extended_to(months[2]), "rent")
  for piece in rent.split_in_steps(months, Amount(1).scaled(1, 100)) { Console.print("{piece}") }
}
END
expect_output <<'END'
34.45 during 2026-01-01..2026-02-01 from rent (estimated)
31.11 during 2026-02-01..2026-03-01 from rent (estimated)
34.44 during 2026-03-01..2026-04-01 from rent (estimated)
END
