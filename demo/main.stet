// A program that uses the package, on a quarter's staff figures and a water tank.
import stockflow { Amount, AverageLevel, Flow, Level, Rate, Reconciliation, Span }

data People {}
data Liters {}

// One flow for each month, starting in January.
fn monthly(source: Str, counts: [Int]) -> Flow<People> {
  Flow.sum(List.filled_by(counts.size, at => {
    Flow<People>(Amount(counts[at]), Span.month(2026, at + 1), source)
  }))
}

fn headcount(month: Int, count: Int) -> Level<People> {
  Level(Amount(count), Span.month(2026, month).start, "Berlin staff")
}

fn show_staff() {
  hires = monthly("Berlin hires", [5, 8, 3])
  departures = monthly("Berlin departures", [2, 1, 4])
  Console.print("Hires: {hires}")

  // Paris hasn't sent its figure for March.
  everywhere = hires.plus(monthly("Paris hires", [2, 2]))
  Console.print("Both offices: {everywhere}")
  for gap in everywhere.gaps() { Console.print("Missing: {gap}") }

  // Berlin is already in that total.
  _ = everywhere.plus(hires) catch refusal { Console.print("Refused: {refusal}") }

  headcounts = [headcount(1, 100), headcount(2, 103), headcount(3, 108), headcount(4, 107)]
  for month in Reconciliation.of_each(headcounts, [hires, departures.negated()]) {
    Console.print("{month}")
  }

  average = AverageLevel.of(headcounts)
  Console.print("Average headcount: about {average.amount().to_fixed(1)}")
}

fn show_tank() {
  june = Span.month(2026, 6)
  week = Span { start: june.start, end: june.start + 24h * 7 }
  opening = Level<Liters>(Amount(500), june.start, "tank")

  // The pump's rate is steady, so its week is exact. The garden's meter was only read once.
  pumped = Rate<Liters>(Amount(5), per: 1h, span: june, source: "pump").to_flow().during(week)
  used = Flow<Liters>(Amount(3000), june, "garden").during(week)
  Console.print("Pumped: {pumped}")
  Console.print("Used: {used}")
  Console.print("Left: {opening.after(pumped.minus(used))}")
}

fn main() {
  show_staff()
  show_tank()
}
