#!/bin/sh
# Checks that a user's release doesn't have to prove the package's claims again, which can take
# half a minute.
set -eu
. test/support/project.sh

cat > src/main.stet <<'END'
import local/stockflow { Amount, Flow, Level, Span }

data People {}

fn main() {
  april = Span.month(2026, 4)
  opening = Level<People>(Amount(100), april.start, "staff")
  Console.print("{opening.after(Flow(Amount(6), april, "hires"))}")
}
END
stet release

if ! grep -q "not proved here, because they all belong to packages" out/main.report; then
  echo "The release proved claims of the package's. Does a pub function have a proved require?"
  exit 1
fi
