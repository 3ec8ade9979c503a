import ./helpers { day, days }

const day_count = 6

type Day = Int where 0 <= it <= day_count
type Halves = Int where -3 <= it <= 3
type Daily = [Halves; day_count]

// The shares that are this many halves on each day.
fn by_day(halves: fn(Int) -> Int) -> Shares {
  var shares = Shares.nothing()
  for at in 0..day_count {
    shares = shares.then(day(at), Amount(halves(at)).scaled(1, 2))
  }

  shares.then(day(day_count), Amount(0))
}

test "shares are worked out for each day by itself" (a: Daily, b: Daily, cut: Day) {
  left = by_day(at => a[at])
  right = by_day(at => b[at])
  expect left.plus(right) == by_day(at => a[at] + b[at])
  expect left.minus(right) == by_day(at => a[at] - b[at])
  expect left.minus(right).is_nothing() == (a == b) and left.minus(left).is_nothing()
  expect left.is_within(days(1, 5)) == (a[0] == 0 and a[5] == 0)
  expect left.scaled(-6, 2) == by_day(at => -3 * a[at])
  expect left.then(day(cut), Amount(0)) == by_day(at => if at < cut { a[at] } else { 0 })
  expect left.since(day(cut)) == by_day(at => if at < cut { 0 } else { a[at] })
  expect Shares.spliced(left, day(cut), right) == by_day(at => if at < cut { a[at] } else { b[at] })
  expect left.agrees_until(right, day(cut)) == (a[..cut] == b[..cut])
}

test "an excess is more than the whole, in either direction" (halves: Daily) {
  latest = halves.find_last_where(count => count.abs() > 2)
  expect by_day(at => halves[at]).excess()?.end == latest.map(at => day(at + 1))
}

test "an excess lasts as long as the overlap, and can be taken out again" {
  early = Shares.during(days(0, 4), Amount(1))
  both = early.plus(Shares.during(days(2, 9), Amount(1)))
  expect both.excess() == days(2, 4)
  expect both.minus(early).excess() is none
}
