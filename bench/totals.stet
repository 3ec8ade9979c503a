// Checks that amounts with many unlike denominators are totalled in seconds, as they are when
// readings are timed by a clock.
import random
import stockflow { Amount, AverageLevel, Flow, Level, Price, Rate, Reconciliation, Span, Tariff }
import /test/support/jobs { Failed, confirm, hour, in_time }

const hours = 10 * 365 * 24
const meters = 100_000

// Each job takes a few seconds at most. Adding the amounts one by one took up to a minute.
const limit = 10s

data Euros {}
data KWh {}

// Adds neighbors until one amount is left, without `Amount.sum`.
fn in_pairs(take amounts: List<Amount>) -> Amount {
  while amounts.size > 1 {
    amounts = amounts.chunks(2).map(pair => pair[0].plus(pair.get(1) else Amount(0)))
  }

  amounts[0]
}

// One meter is read at a random microsecond in the minute after each hour.
fn total_a_bill(edit rng: random.Rng) {
  times = List.filled_by(hours + 1, n => Moment.epoch() + 1h * n + 1us * rng.below(60_000_000))
  flows = List.filled_by(hours, n => {
    Flow<KWh>(Amount(1 + rng.below(100)), Span { start: times[n], end: times[n + 1] }, "meter")
  })

  tariff = Tariff.of(List.filled_by(hours + 1, n => {
    Price<Euros, KWh>(Amount(rng.below(10_000)).scaled(1, 10_000), hour(n), "spot")
  }))

  bill = in_time("a bill", limit, () => Flow.sum(flows).priced(tariff).amount())
  confirm("a bill", bill == in_pairs(flows.map(flow => flow.priced(tariff).amount())))
}

// Each meter is read at a random second in the four weeks before a quarter, and in the four after.
fn total_many_meters(edit rng: random.Rng) {
  months = [1, 2, 3].map(month => Span.month(2026, month))
  flows = List.filled_by(meters, n => {
    start = months[0].start - 1s * (1 + rng.below(28 * 86_400))
    end = months[2].end + 1s * rng.below(28 * 86_400)
    Flow<KWh>(Amount(500 + rng.below(1000)), Span { start, end }, "meter {n}")
  })

  total = Flow.sum(flows)
  january = in_time("a month", limit, () => total.split(months)[0].amount())
  confirm("a month", january == in_pairs(flows.map(flow => flow.during(months[0]).amount())))

  pieces = in_time("months in steps", limit, () => total.split_in_steps(months, Amount(1)))
  rounded = in_time("a month in steps", limit, () => pieces[0].amount())
  confirm("a month in steps", "{rounded}" == january.to_fixed(0))
}

// Each call that adds up many amounts is given ones with random denominators.
fn total_in_every_way(edit rng: random.Rng) {
  amounts = List.filled_by(30_000, _ => Amount(1).scaled(1, 1 + rng.below(Int.max_value())))
  total = in_pairs(amounts)
  flows = List.filled_by(amounts.size, n => Flow<KWh>(amounts[n], hour(0), "meter {n}"))
  levels = List.filled_by(amounts.size, n => Level<KWh>(amounts[n], hour(0).start, "battery {n}"))
  (opening, closing) = (battery(Amount(0), 0), battery(total, 1))

  // It's empty at every other hour, so each amount counts for one hour of its average.
  series = List.filled_by(2 * amounts.size + 1, n => {
    battery(if n % 2 == 0 { Amount(0) } else { amounts[n / 2] }, n)
  })

  confirm_total("amounts", total, () => Amount.sum(amounts))
  confirm_total("levels", total, () => Level.sum(levels).amount())
  confirm_total("a carried level", total, () => opening.after(Flow.sum(flows)).amount())
  confirm_total(
    "a reconciliation",
    total,
    () => Reconciliation.of(opening, flows, closing).explained,
  )
  confirm_total("a rate", total, () => Rate.from_flow(Flow.sum(flows)).per(1h))
  confirm_total(
    "an average",
    total,
    () => AverageLevel.of(series).amount().scaled(series.size - 1, 1),
  )
}

fn battery(amount: Amount, at: Int) -> Level<KWh> { Level(amount, hour(at).start, "battery") }

fn confirm_total<E: Copy>(job: Str, total: Amount, work: fn() -> Amount fails E) fails Failed | E {
  confirm(job, in_time(job, limit, () => work()) == total)
}

fn main() {
  var rng = random.new(1)
  total_in_every_way(edit rng)
  total_a_bill(edit rng)
  total_many_meters(edit rng)
}
