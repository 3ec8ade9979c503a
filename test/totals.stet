// Checks that amounts with many unlike denominators are totalled in seconds, as they are when
// readings are timed by a clock.
import random
import stockflow { Amount, Flow, Price, Span, Tariff }
import tasks

const hours = 10 * 365 * 24
const meters = 100_000

// Each job takes a few seconds at most. Adding the amounts one by one took up to a minute.
const limits = tasks.Limits { cpu: :total(10s) }

data Euros {}
data KWh {}
data Failed { job: Text, reason: Text }

fn in_time<T: Owned + Copy, E: Copy>(job: Str, work: fn() -> T fails E) -> T fails Failed | E {
  tasks.isolated(limits: limits, () => work()) catch tasks.StopReport(_) {
    fail Failed { job, reason: "it took too long" }
  }
}

fn confirm(job: Str, holds: Bool) {
  if not holds { fail Failed { job, reason: "its answer is wrong" } }
}

// Adds neighbors until one amount is left, without `Amount.sum`.
fn in_pairs(take amounts: List<Amount>) -> Amount {
  while amounts.size > 1 {
    amounts = amounts.chunks(2).map(pair => pair[0].plus(pair.get(1) else Amount(0)))
  }

  amounts[0]
}

// One meter is read at a random microsecond in the minute after each hour.
fn total_a_bill(edit rng: random.Rng) {
  times = List.filled_by(hours + 1, n => Moment.epoch() + 1h * n + 1us * rng.below(60_000_000))
  flows = List.filled_by(hours, n => {
    Flow<KWh>(Amount(1 + rng.below(100)), Span { start: times[n], end: times[n + 1] }, "meter")
  })

  tariff = Tariff.of(List.filled_by(hours + 1, n => {
    hour = Span { start: Moment.epoch() + 1h * n, end: Moment.epoch() + 1h * (n + 1) }
    Price<Euros, KWh>(Amount(rng.below(10_000)).scaled(1, 10_000), hour, "spot")
  }))

  bill = in_time("a bill", () => Flow.sum(flows).priced(tariff).amount())
  confirm("a bill", bill == in_pairs(flows.map(flow => flow.priced(tariff).amount())))
}

// Each meter is read at a random second in the four weeks before a quarter, and in the four after.
fn total_many_meters(edit rng: random.Rng) {
  months = [1, 2, 3].map(month => Span.month(2026, month))
  flows = List.filled_by(meters, n => {
    start = months[0].start - 1s * (1 + rng.below(28 * 86_400))
    end = months[2].end + 1s * rng.below(28 * 86_400)
    Flow<KWh>(Amount(500 + rng.below(1000)), Span { start, end }, "meter {n}")
  })

  total = Flow.sum(flows)
  january = in_time("a month", () => total.split(months)[0].amount())
  confirm("a month", january == in_pairs(flows.map(flow => flow.during(months[0]).amount())))

  pieces = in_time("months in steps", () => total.split_in_steps(months, Amount(1)))
  rounded = in_time("a month in steps", () => pieces[0].amount())
  confirm("a month in steps", "{rounded}" == january.to_fixed(0))
}

fn main() {
  var rng = random.new(1)
  total_a_bill(edit rng)
  total_many_meters(edit rng)
}
