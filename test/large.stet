// Runs a year of hourly readings from many meters through each calculation. Any that took quadratic
// time would keep this from finishing.
import stockflow { Amount, AverageLevel, Flow, Level, Rate, Reconciliation, Span }
import ./support/jobs { confirm, hour }

const meters = 25
const hours = 365 * 24

data Liters {}

// Two meters take turns, so the level's history grows with every hour, and mustn't be copied.
fn carry_hour_by_hour() {
  count = 10 * hours
  var levels: List<Level<Liters>> = [Level(Amount(0), hour(0).start, "tank")]
  for n in 0..count {
    opening = levels[n].with_ended(["meter {(n + 1) % 2}"])
    levels.push(opening.after(Flow(Amount(2), hour(n), "meter {n % 2}")))
  }

  changes = List.filled_by(count, n => levels[n].change_to(levels[n + 1]))
  confirm("changes", Flow.sum(changes).known_amount() == Amount(2 * count))

  // Adding a level to another at each hour mustn't go through its history either.
  totals = levels.map(level => Level<Liters>(Amount(1), level.at, "barrel").plus(level))
  confirm("totals", totals[count].amount() == Amount(2 * count + 1))

  // The change to this reading reaches back over all of that history.
  last = levels[count].change_to(Level(Amount(7), hour(count).end, "tank"))
  confirm("reaching back", Flow.sum(changes + [last]).known_amount() == Amount(7))
}

// Each tank is piped into the next, in a ring, so every pipe cancels in their total.
fn add_up_transfers() {
  count = 10 * hours
  pipes = List.filled_by(count, n => Flow<Liters>(Amount(n), hour(0), "pipe {n}"))
  total = Level.sum(List.filled_by(count, n => {
    Level<Liters>(Amount(1), hour(0).start, "tank {n}")
      .after(pipes[n].minus(pipes[(n + 1) % count]))
  }))

  confirm("transfers", total.amount() == Amount(count) and total.awaited.is_empty())
}

fn main() {
  carry_hour_by_hour()
  add_up_transfers()

  flows = List.filled_by(
    meters * hours,
    n => Flow<Liters>(Amount(2), hour(n % hours), "meter {n / hours}"),
  )
  levels =
    List.filled_by(hours + 1, n => Level<Liters>(Amount(2 * meters * n), hour(n).start, "tank"))
  total = Flow.sum(flows)
  confirm("sum", total.amount() == Amount(2 * meters * hours))
  confirm("rate", Rate.from_flow(total).per(1h) == Amount(2 * meters))
  confirm("average level", AverageLevel.of(levels).amount() == Amount(meters * hours))
  checks = Reconciliation.of_each(levels, flows)
  confirm("reconciliation", checks.count(check => check.verdict() == :balanced) == hours)

  tanks = List.filled_by(meters * hours, n => Level<Liters>(Amount(1), Moment.epoch(), "tank {n}"))
  confirm("many sources", Level.sum(tanks).amount() == Amount(tanks.size))

  // Each of these has a different length, so the pieces have a thousand unlike denominators.
  uneven = Flow.sum(List.filled_by(1000, n => {
    Flow<Liters>(Amount(1), Span { start: hour(0).start - 1us * n, end: hour(23).end }, "meter {n}")
  }))

  pieces = uneven.split(List.filled_by(25, n => hour(n - 1)))
  confirm("uneven pieces", Amount.sum(pieces.map(piece => piece.known_amount())) == Amount(1000))
  confirm("rejoined pieces", Flow.sum(pieces).known_amount() == Amount(1000))
}
