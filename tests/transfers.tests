// Levels that share a source may be added, so long as their total holds none of it twice.
import stockflow { Amount, Flow, Level }
import /src/helpers { People, month, monthly, reading }

fn transfer() -> Flow<People> { monthly(200, 1, "transfer") }

fn checking() -> Level<People> { reading(1000, 1, "checking") }

fn savings() -> Level<People> { reading(500, 1, "savings") }

test "the two ends of a transfer add up" {
  total = checking().after(transfer().negated()).plus(savings().after(transfer()))
  expect total.amount() == Amount(1500) and total.awaited.is_empty()
}

test "a transfer that has cancelled is listed once, and isn't awaited" {
  from = checking().after(monthly(300, 1, "salary").minus(transfer()))
  to = savings().after(transfer())
  total = from.plus(to)
  expect to.plus(from) == total
  expect total.amount() == Amount(1800) and not total.is_estimated()
  expect total.sources == ["checking", "salary", "savings", "transfer"]
  expect total.awaited == ["salary"]
  expect total.after(monthly(300, 2, "salary")).amount() == Amount(2100)
  expect checking().plus(savings()).change_to(total).amount() == Amount(300)
}

test "a transfer can't be added twice, or subtracted twice" {
  moved = each(transfer(), transfer().negated())
  expect checking().after(moved).plus(savings().after(moved)) fails :counted_twice_at(
    "transfer",
    at,
  ) and at == month(2).start
}

test "a transfer that has only partly cancelled is still awaited" {
  from = checking().after(transfer().negated()).after(monthly(50, 2, "transfer").negated())
  to = savings().after(transfer()).with_ended(["transfer"]).after(monthly(1, 2, "interest"))
  expect from.amount() == Amount(750) and to.amount() == Amount(701)

  total = from.plus(to)
  expect total.amount() == Amount(1451) and not total.is_estimated()
  expect total.awaited == ["interest", "transfer"]
}

test "a total awaits each level's sources, and ending one doesn't let it be counted twice" {
  (berlin_hires, paris_hires) = (monthly(3, 1, "Berlin"), monthly(4, 1, "Paris"))
  paris = reading(40, 1, "Paris staff").after(paris_hires)
  total = reading(60, 1, "Berlin staff").after(berlin_hires).plus(paris)
  expect total.amount() == Amount(107) and total.awaited == ["Berlin", "Paris"]

  staff = reading(100, 1, "staff").after(berlin_hires.plus(paris_hires))
  expect paris.plus(staff) fails :counted_twice_at("Paris", _)
  expect paris.with_ended(["Paris"]).plus(staff.with_ended(["Paris"])) fails :counted_twice_at(
    "Paris",
    _,
  )
}

test "different months of one source don't clash" {
  early = checking().after(transfer()).with_ended(["transfer"]).after(monthly(0, 2, "salary"))
  late = reading(500, 2, "savings").after(monthly(50, 2, "transfer"))
  total = early.plus(late)
  expect total.amount() == Amount(1750) and total.awaited == ["salary", "transfer"]
}

test "only the whole total has to hold nothing twice" {
  levels = [
    checking().after(transfer()),
    savings().after(transfer()),
    reading(0, 1, "loan").after(transfer().negated()),
  ]

  expect Level.sum(levels).amount() == Amount(1700) and Level.sum(levels).awaited == ["transfer"]
  expect Level.sum(levels[..2]) fails :counted_twice_at("transfer", _)
}

test "a refusal names a source that clashes, and not one that cancels" {
  both = transfer().plus(monthly(5, 1, "wages"))
  from = checking().after(monthly(5, 1, "wages").minus(transfer()))
  expect from.plus(savings().after(both)) fails :counted_twice_at("wages", _)
  expect savings()
    .after(monthly(1, 1, "fee"))
    .plus(savings().after(monthly(1, 1, "fee").negated())) fails :counted_twice_at("savings", _)
}

test "a source that's only had zeros filled in is awaited, unless two levels shared it" {
  zeros = monthly(1, 2, "fees").during(month(1)).with_zeros_for(["fees"])
  expect checking().after(zeros).plus(reading(500, 2, "savings")).awaited == ["fees"]
  expect checking().after(zeros).plus(savings().after(zeros)).awaited.is_empty()
}

test "a total that holds just what its stocks' readings would is the same as theirs" {
  (closing_a, closing_b) = (reading(1007, 2, "checking"), reading(502, 2, "savings"))
  total = checking()
    .after(savings().change_to(closing_b))
    .plus(savings().after(checking().change_to(closing_a)))
  expect total.with_ended(total.stocks) == closing_a.plus(closing_b)
}
