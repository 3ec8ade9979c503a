import ./gap { Gap }
import ./helpers { People, days, flow_of }

fn daily(amount: Int, start: Int, end: Int, source: Str) -> Rate<People> {
  Rate(Amount(amount), 24h, days(start, end), source)
}

test "any part of a steady rate is exact" {
  rate = daily(12, 0, 10, "a")
  expect "{rate.per(1h)}" == "0.5"
  part = each(rate.during(days(2, 5)).to_flow(), rate.to_flow().during(days(2, 5)))
  expect part.amount() == Amount(36) and not part.is_estimated()
  expect Rate.from_flow(rate.to_flow()) == rate
}

test "a rate isn't known outside its span, or across a gap" {
  expect daily(1, 0, 3, "a").during(days(2, 4)) fails :gaps(_)
  expect Rate.from_flow(flow_of(1, 0, 1, "a").plus(flow_of(1, 2, 3, "a"))) fails :gaps(_)
}

test "rates add across sources, and not across time" {
  rate = daily(5, 0, 3, "a")
  expect rate.plus(daily(2, 0, 3, "b").negated()).per(24h) == Amount(3)
  expect rate.plus(rate) fails :counted_twice("a", _)
  expect rate.plus(daily(5, 3, 6, each("a", "b"))) fails :different_spans(_, _)
  expect Rate<People>.sum([]) fails :nothing_to_combine
}

type Length = Int where 1 <= it <= 31

test "an average is weighted by time" (first: (i16, Length), rest: List<(i16, Length)>) {
  var rates = List<Rate<People>>(), end = 0, total = 0
  for (amount, length) in [first].list() + rest {
    rates.push(daily(amount, end, end + length, "a"))
    end += length
    total += amount * length
  }

  average = Rate.average(rates.reversed())
  expect average.per(24h) == Amount(total).scaled(1, end) and not average.is_estimated()
  expect average.during(rates[0].span) == rates[0]
}

test "an average needs the same sources, with no overlap or gap" {
  rate = daily(5, 0, 3, "a")
  expect Rate.average([rate, daily(5, 0, 3, "b")]) fails :different_sources(["a", "b"])
  expect Rate.average([rate, daily(5, 2, 6, "a")]) fails :counted_twice("a", _)
  expect Rate.average([rate, daily(5, 4, 6, "a")]) fails :gaps([gap])
    and gap == Gap { source: "a", span: days(3, 4) }
  expect Rate<People>.average([]) fails :nothing_to_combine
}

test "a flow can't be divided unmarked, or counted twice, by way of a rate" {
  flow = flow_of(100, 0, 3, "a")
  rate = Rate.from_flow(flow)
  expect rate.is_estimated() and rate.during(days(0, 1)).to_flow().is_estimated()
  expect rate.to_flow().amount() == Amount(100) and rate.to_flow().is_estimated()
  expect rate.to_flow().plus(flow) fails :counted_twice("a", _)
}

expect daily(5, 0, 1, "a").compare(daily(4, 0, 9, "b")) == 1
