// Levels that share a source may be added, so long as their total holds none of it twice.
import stockflow { Amount, Flow, Level }
import /src/helpers { People, month, monthly, reading }

fn transfer() -> Flow<People> { monthly(200, 1, "transfer") }

fn checking() -> Level<People> { reading(1000, 1, "checking") }

fn savings() -> Level<People> { reading(500, 1, "savings") }

test "the two ends of a transfer add up" {
  total = checking().after(transfer().negated()).plus(savings().after(transfer()))
  expect total.amount() == Amount(1500) and total.awaited.is_empty()
}

test "a transfer that has cancelled is listed once, and isn't awaited" {
  from = checking().after(monthly(300, 1, "salary").minus(transfer()))
  to = savings().after(transfer())
  total = from.plus(to)
  expect to.plus(from) == total
  expect total.amount() == Amount(1800) and not total.is_estimated()
  expect total.sources == ["checking", "salary", "savings", "transfer"]
  expect total.awaited == ["salary"]
  expect total.after(monthly(300, 2, "salary")).amount() == Amount(2100)
  expect checking().plus(savings()).change_to(total).amount() == Amount(300)
}

test "a transfer can't be added twice, or subtracted twice" {
  moved = each(transfer(), transfer().negated())
  expect checking().after(moved).plus(savings().after(moved)) fails :counted_twice_at(
    "transfer",
    at,
  ) and at == month(2).start
}

test "a transfer that has only partly cancelled is still awaited" {
  from = checking().after(transfer().negated()).after(monthly(50, 2, "transfer").negated())
  to = savings().after(transfer()).with_ended(["transfer"]).after(monthly(1, 2, "interest"))
  expect from.amount() == Amount(750) and to.amount() == Amount(701)

  total = from.plus(to)
  expect total.amount() == Amount(1451) and not total.is_estimated()
  expect total.awaited == ["interest", "transfer"]
}

test "a total awaits each level's sources, and ending one doesn't let it be counted twice" {
  (berlin_hires, paris_hires) = (monthly(3, 1, "Berlin"), monthly(4, 1, "Paris"))
  paris = reading(40, 1, "Paris staff").after(paris_hires)
  total = reading(60, 1, "Berlin staff").after(berlin_hires).plus(paris)
  expect total.amount() == Amount(107) and total.awaited == ["Berlin", "Paris"]

  staff = reading(100, 1, "staff").after(berlin_hires.plus(paris_hires))
  expect paris.plus(staff) fails :counted_twice_at("Paris", _)
  expect paris.with_ended(["Paris"]).plus(staff.with_ended(["Paris"])) fails :counted_twice_at(
    "Paris",
    _,
  )
}

test "different months of one source don't clash" {
  early = checking().after(transfer()).with_ended(["transfer"]).after(monthly(0, 2, "salary"))
  late = reading(500, 2, "savings").after(monthly(50, 2, "transfer"))
  total = early.plus(late)
  expect total.amount() == Amount(1750) and total.awaited == ["salary", "transfer"]
}

test "only the whole total has to hold nothing twice" {
  levels = [
    checking().after(transfer()),
    savings().after(transfer()),
    reading(0, 1, "loan").after(transfer().negated()),
  ]

  expect Level.sum(levels).amount() == Amount(1700) and Level.sum(levels).awaited == ["transfer"]
  expect Level.sum(levels[..2]) fails :counted_twice_at("transfer", _)
}

test "a refusal names a source that clashes, and not one that cancels" {
  both = transfer().plus(monthly(5, 1, "wages"))
  from = checking().after(monthly(5, 1, "wages").minus(transfer()))
  expect from.plus(savings().after(both)) fails :counted_twice_at("wages", _)
  expect savings()
    .after(monthly(1, 1, "fee"))
    .plus(savings().after(monthly(1, 1, "fee").negated())) fails :counted_twice_at("savings", _)
}

test "a source that's only had zeros filled in is awaited, unless two levels shared it" {
  zeros = monthly(1, 2, "fees").during(month(1)).with_zeros_for(["fees"])
  expect checking().after(zeros).plus(reading(500, 2, "savings")).awaited == ["fees"]
  expect checking().after(zeros).plus(savings().after(zeros)).awaited.is_empty()
}

test "a total that holds just what its stocks' readings would is the same as theirs" {
  (closing_a, closing_b) = (reading(1007, 2, "checking"), reading(502, 2, "savings"))
  total = checking()
    .after(savings().change_to(closing_b))
    .plus(savings().after(checking().change_to(closing_a)))
  expect total.with_ended(total.stocks) == closing_a.plus(closing_b)
}

// How one source's figure for one month carries an account. If it's absent, the source has ended.
type Posting = absent | added | subtracted
type AccountNumber = Int where 0 <= it < 8

data Account { number: AccountNumber, months: [[Posting; 2]; 2] }

// Each figure has a decimal place to itself, so an amount shows how often it holds each.
fn figure_for(source: Int, at: Int) -> Flow<People> {
  monthly(10.pow(2 * at + source), at + 1, "source {source}")
}

fn Account.level(self) -> Level<People> {
  var level = reading(0, 1, "account {@number}")
  for at, postings in @months {
    var flow = monthly(0, at + 1, "interest {@number}")
    for source, posting in postings {
      match posting {
        :absent => level = level.with_ended(["source {source}"])
        :added => flow = flow.plus(figure_for(source, at))
        :subtracted => flow = flow.minus(figure_for(source, at))
      }
    }

    level = level.after(flow)
  }

  level
}

fn times_held(accounts: [Account], source: Int, at: Int) -> Int {
  accounts.count(account => account.months[at][source] == :added)
    - accounts.count(account => account.months[at][source] == :subtracted)
}

fn can_be_added(accounts: [Account]) -> Bool {
  Set.of(accounts.map(account => account.number)).size == accounts.size and every source in 0..2 {
    every at in 0..2 { times_held(accounts, source, at).abs() <= 1 }
  }
}

test "accounts add up just when no figure is held twice" (drawn: [Account; 4]) {
  accounts = drawn[..each(2, 3, 4)]
  levels = accounts.map(account => account.level())
  if not can_be_added(accounts) {
    expect Level.sum(levels) fails :counted_twice_at(_, at) and at == month(3).start
    return
  }

  total = Level.sum(levels)
  expect Level.sum(levels.reversed()) == total
  var amount = 0
  for source in 0..2 {
    held = [times_held(accounts, source, 0), times_held(accounts, source, 1)]
    amount += (held[0] + 100 * held[1]) * 10.pow(source)
    users = accounts.count(account => account.months.any(postings => postings[source] != :absent))
    is_ongoing = accounts.any(account => account.months[1][source] != :absent)
    has_cancelled = users > 1 and held == [0, 0]
    expect total.awaited.has("source {source}") == (is_ongoing and not has_cancelled)
    expect total.sources.count(name => name == "source {source}") == min(users, 1)
  }

  expect total.amount() == Amount(amount)
}

test "a total remembers what it holds, whatever has ended or cancelled" (accounts: [Account; 4]) {
  var total = accounts[0].level()
  for next in 1..accounts.size {
    ended = total.with_ended(total.awaited)
    if not can_be_added(accounts[..next + 1]) {
      expect ended.plus(accounts[next].level()) fails :counted_twice_at(_, _)
      return
    }

    total = ended.plus(accounts[next].level())
  }
}
