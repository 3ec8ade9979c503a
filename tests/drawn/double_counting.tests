// Nothing is in a total twice, however its levels and flows were made. These look only at amounts,
// sources and refusals, and not at what the package takes a value to hold.
import stockflow { Amount, Flow, Level, Price, Rate, Span, Tariff }
import /src/helpers {
  Euros, Liters, People, carried, change_by, day, days, flow_of, liters, month, monthly, months,
  oil, on, reading, tank, total_of_two,
}

// Totals of accounts that share sources.

// How one source's figure for one month carries an account. If it's absent, the source has ended.
type Posting = absent | added | subtracted
type AccountNumber = Int where 0 <= it < 8

data Account { number: AccountNumber, months: [[Posting; 2]; 2] }

// Each figure has a decimal place to itself, so an amount shows how often it holds each.
fn figure_for(source: Int, at: Int) -> Flow<People> {
  monthly(10.pow(2 * at + source), at + 1, "source {source}")
}

fn Account.level(self) -> Level<People> {
  var level = reading(0, 1, "account {@number}")
  for at, postings in @months {
    var flow = monthly(0, at + 1, "interest {@number}")
    for source, posting in postings {
      match posting {
        :absent => level = level.with_ended(["source {source}"])
        :added => flow = flow.plus(figure_for(source, at))
        :subtracted => flow = flow.minus(figure_for(source, at))
      }
    }

    level = level.after(flow)
  }

  level
}

fn times_held(accounts: [Account], source: Int, at: Int) -> Int {
  accounts.count(account => account.months[at][source] == :added)
    - accounts.count(account => account.months[at][source] == :subtracted)
}

fn can_be_added(accounts: [Account]) -> Bool {
  Set.of(accounts.map(account => account.number)).size == accounts.size and every source in 0..2 {
    every at in 0..2 { times_held(accounts, source, at).abs() <= 1 }
  }
}

test "accounts add up just when no figure is held twice" (drawn: [Account; 4]) {
  accounts = drawn[..each(2, 3, 4)]
  levels = accounts.map(account => account.level())
  if not can_be_added(accounts) {
    expect Level.sum(levels) fails :counted_twice_at(_, at) and at == month(3).start
    return
  }

  total = Level.sum(levels)
  expect Level.sum(levels.reversed()) == total
  var amount = 0
  for source in 0..2 {
    held = [times_held(accounts, source, 0), times_held(accounts, source, 1)]
    amount += (held[0] + 100 * held[1]) * 10.pow(source)
    users = accounts.count(account => account.months.any(postings => postings[source] != :absent))
    is_ongoing = accounts.any(account => account.months[1][source] != :absent)
    has_cancelled = users > 1 and held == [0, 0]
    expect total.awaited.has("source {source}") == (is_ongoing and not has_cancelled)
    expect total.sources.count(name => name == "source {source}") == min(users, 1)
  }

  expect total.amount() == Amount(amount)
}

test "a total remembers what it holds, whatever has ended or cancelled" (accounts: [Account; 4]) {
  var total = accounts[0].level()
  for next in 1..accounts.size {
    ended = total.with_ended(total.awaited)
    if not can_be_added(accounts[..next + 1]) {
      expect ended.plus(accounts[next].level()) fails :counted_twice_at(_, _)
      return
    }

    total = ended.plus(accounts[next].level())
  }
}

// Pieces of flows that are made in every way.

const day_count = 8

type Day = Int where 0 <= it < day_count
type Entry = zero_filled | added | subtracted
type Action = cut(Day, Day) | negate | round | price | as_rate | as_change | catch_up(Day)

// A second source is only there at times, so that some days have nothing but zeros.
data Recipe { entries: [Entry; day_count], fee_on: Day?, actions: [Action; 5] }

fn each_day(span: Span) -> List<Span> {
  List.filled_by(day_count, n => days(n, n + 1)).filter(one => span.contains(one))
}

fn part_of(flow: Flow<People>, a: Day, b: Day) -> Flow<People> {
  spans = each_day(flow.span)
  flow.during(spans[a % spans.size].extended_to(spans[b % spans.size]))
}

fn Action.apply(self, flow: Flow<People>, stock: Str) -> Flow<People> {
  match self {
    :cut(a, b) => part_of(flow, a, b)
    :negate => flow.negated()
    :round => flow.split_in_steps([part_of(flow, 0, 6).span], Amount(1))[0]
    :price => flow.priced(Tariff.of([
      Price<People, People>(Amount(2), days(0, 3), "fee"),
      Price<People, People>(Amount(3), days(3, day_count), "fee"),
    ]))
    :as_rate => Rate.from_flow(flow).to_flow()
    :as_change => change_by(flow, stock)
    :catch_up(n) => {
      Level<People>(Amount(0), part_of(flow, n, n).span.start, stock)
        .change_to(carried(stock, flow))
    }
  }
}

fn Recipe.flow(self) -> Flow<People> {
  var figures: List<Flow<People>> = [flow_of(0, -1, 0, "hires")]
  if @fee_on is some(n) { figures.push(flow_of(1, n, n + 1, "fees")) }
  for n, entry in @entries {
    figure = Flow<People>(Amount(n + 1).scaled(1, 11), days(n, n + 1), "hires")
    match entry {
      :zero_filled => {}
      :added => figures.push(figure)
      :subtracted => figures.push(figure.negated())
    }
  }

  var flow = Flow.sum(figures).during(days(0, day_count)).with_zeros_for(["fees", "hires"])
  for at, action in @actions { flow = action.apply(flow, "stock {at}") }
  flow
}

fn until_the_end(flow: Flow<People>) -> Flow<People> {
  flow.during(Span { start: flow.span.start, end: day(day_count) }).with_zeros_for(flow.sources)
}

test "no flow can be added to itself or a part of it, by way of levels" (recipe: Recipe, n: Day) {
  set_time_limit(120s)
  flow = recipe.flow()
  part = part_of(flow, n, n)
  for (a, b) in [(flow, flow), (flow, part), (part, part)] {
    if b.amount().is_zero() { continue }
    expect total_of_two(until_the_end(a), until_the_end(b)) fails :counted_twice_at(_, _)
  }
}

test "a flow's days add up to it, and cancel with its negation" (recipe: Recipe) {
  set_time_limit(120s)
  flow = recipe.flow()
  pieces = flow.split(each_day(flow.span))
  expect Flow.sum(pieces).amount() == flow.amount()

  var levels = List.filled_by(pieces.size, at => carried("{at}", until_the_end(pieces[at])))
  expect Level.sum(levels).amount() == flow.amount()
  levels.push(carried("opposite", until_the_end(flow.negated())))
  expect Level.sum(levels).amount().is_zero()
}

// Revaluations of levels that are carried in every way.

type Carrier = deliveries | own_change | piece_of_change | change_to_carried

data Leg { carrier: Carrier, is_negated: Bool }

fn Leg.flow(self, number: Int) -> Flow<Liters> {
  (start, end) = (month(number).start, month(number).end)
  opening = tank(7, start)
  delivered = liters(20, month(number), "deliveries")
  flow = match @carrier {
    :deliveries => delivered
    :own_change => opening.change_to(tank(9, end))
    :piece_of_change => { opening.change_to(tank(9, end + 24h)).during(month(number)) }
    :change_to_carried => opening.change_to(opening.after(delivered))
  }

  if @is_negated { flow.negated() } else { flow }
}

test "however a level was carried, its value can't be added to any of its gains" (legs: [Leg; 3]) {
  tariff = oil(march_price: "3")
  var level = tank(100, on(1, 1)), gains = List<Flow<Euros>>()
  for at, leg in legs {
    gains.push(level.revaluation(leg.flow(at + 1), tariff))
    level = level.after(leg.flow(at + 1))
    level = level.with_ended(level.awaited)
  }

  for gain in gains {
    reserve = carried("reserve", gain.during(months(1, 3)).with_zeros_for(["tank"]))
    expect level.priced(tariff).plus(reserve) fails :counted_twice_at("tank", _)
  }
}

test "a level's value can't be added to a priced flow that has carried it" (leg: Leg) {
  value = tank(100, on(1, 2)).after(leg.flow(2)).priced(oil())
  expect value.plus(carried("reserve", leg.flow(2).priced(oil()))) fails :counted_twice_at(_, _)
}
