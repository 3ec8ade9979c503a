// Checks that ten years of hours are priced in seconds, whether at once or hour by hour.
import stockflow { Amount, Flow, Level, Price, Rate, Reconciliation, Tariff }
import ./support/jobs { Failed, confirm, hour, hours_from, in_time }

const hours = 10 * 365 * 24

// Each job takes about a second. Going through the tariff for each hour would take minutes.
const limit = 15s

data Euros {}
data KWh {}

type Power = Tariff<Euros, KWh>

fn cents(count: Int) -> Amount { Amount(count).scaled(1, 100) }

fn spot_cents(number: Int) -> Int { number % 97 - 5 }

fn spot_price(number: Int) -> Price<Euros, KWh> {
  Price(cents(spot_cents(number)), hour(number), "spot")
}

// Each charge is a cent, covers all of the hours, and ends at a time of its own.
fn power(charges: Int) -> Power {
  fixed = List.filled_by(charges, n => {
    Price<Euros, KWh>(cents(1), hours_from(0, hours + n), "charge {n}")
  })

  Tariff.of(fixed + List.filled_by(hours, n => spot_price(hours - 1 - n)))
}

fn confirm_amount<E: Copy>(job: Str, expected: Amount, work: fn() -> Amount fails E)
    fails Failed | E {
  found = in_time(job, limit, () => work())
  confirm(job, found == expected, "it gave {found}, and not {expected}")
}

// Two meters take turns, so the level's history grows with every hour, and mustn't be copied.
fn hourly_levels(flows: [Flow<KWh>]) -> List<Level<KWh>> {
  var levels: List<Level<KWh>> = [Level(Amount(0), hour(0).start, "battery")]
  for n, flow in flows { levels.push(levels[n].after(flow).with_ended(flow.sources)) }
  levels
}

fn count_balanced_hours(flows: [Flow<KWh>], tariff: Power) -> Amount {
  levels = hourly_levels(flows)
  values = levels.map(level => level.priced(tariff))
  checks = List.filled_by(hours, n => {
    changes = [flows[n].priced(tariff), levels[n].revaluation(flows[n], tariff)]
    Reconciliation.of(values[n], changes, values[n + 1]).verdict()
  })

  Amount(checks.count(verdict => verdict == :balanced))
}

fn count_refusals(flows: [Flow<KWh>]) -> Amount {
  patchy = Tariff.of(List.filled_by(hours / 2, n => spot_price(2 * n)))
  var refusals = 0
  for flow in flows {
    _ = flow.priced(patchy) catch _ { refusals += 1 }
    _ = Level<KWh>(Amount(1), flow.span.end, "battery").priced(patchy) catch _ { refusals += 1 }
  }

  Amount(refusals)
}

fn main() {
  charges = 1000
  tariff = power(charges)
  flows = List.filled_by(hours, n => Flow<KWh>(Amount(2), hour(n), "meter {n % 2}"))
  bill = cents(List.filled_by(hours, n => 2 * (spot_cents(n) + charges)).sum())
  heater = Rate<KWh>(Amount(2), 1h, hours_from(0, hours), "heater")
  closing = cents(2 * hours * (spot_cents(hours - 1) + charges))

  confirm_amount("at once", bill, () => Flow.sum(flows).priced(tariff).known_amount())
  confirm_amount(
    "hour by hour",
    bill,
    () => Amount.sum(flows.map(flow => flow.priced(tariff).amount())),
  )
  confirm_amount("one figure", bill, () => heater.priced(tariff).to_flow().amount())
  confirm_amount("books", Amount(hours), () => count_balanced_hours(flows, tariff))
  confirm_amount("one revaluation", closing.minus(bill), () => {
    Level<KWh>(Amount(0), hour(0).start, "battery").revaluation(heater.to_flow(), tariff).amount()
  })

  confirm_amount("refusals", Amount(hours), () => count_refusals(flows))
}
