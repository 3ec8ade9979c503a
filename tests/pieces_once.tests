// No total holds the same piece of a flow twice, however that piece was made.
import stockflow { Amount, Flow, Level, Span }
import /src/helpers { People, carried, change_by, month, monthly, months, reading, total_of_two }

fn hires() -> Flow<People> { Flow(Amount(90), months(1, 3), "hires") }

fn january() -> Flow<People> { change_by(hires()).during(month(1)) }

test "two levels that one piece of a change has carried can't be added" {
  quarter = [month(1), month(2), month(3)]
  piece = each(january(), change_by(hires()).split_in_steps(quarter, Amount(1))[0])
  expect piece.amount() == Amount(31)
  expect total_of_two(piece, piece) fails :counted_twice_at("hires", at) and at == month(1).end
}

test "nor can they if their pieces overlap" {
  late = Span { start: month(1).start + 24h * 21, end: month(1).end }
  expect total_of_two(january(), change_by(hires()).during(late)) fails :counted_twice_at(
    "hires",
    _,
  )
}

test "nor if their pieces are of two changes that the same hires led to" {
  other = change_by(hires().plus(monthly(5, 4, "hires")), "interns").during(month(1))
  expect total_of_two(january(), other) fails :counted_twice_at("hires", _)
}

test "nor if the piece is for a time in which its change only had zeros" {
  change = change_by(monthly(90, 3, "hires").during(months(1, 3)).with_zeros_for(["hires"]))
  piece = change.during(month(1))
  expect piece.amount() == Amount(31)
  expect total_of_two(piece, piece) fails :counted_twice_at("hires", _)
}

test "nor if it's a part of what rounding added, for a time that only had zeros" {
  eggs = monthly(7, 3, "eggs").plus(monthly(5, 4, "eggs"))
  year = eggs.during(months(1, 4)).with_zeros_for(["eggs"])
  part = year.split_in_steps([months(1, 3), month(4)], Amount(12))[0].during(months(1, 2))
  expect part.amount() == Amount(59).scaled(1, 18)
  expect total_of_two(part, part) fails :counted_twice_at("eggs", _)
}

test "two different amounts that are spread over the same zeros are taken for one" {
  by_march = monthly(90, 3, "hires").during(months(1, 3)).with_zeros_for(["hires"])
  by_february = monthly(59, 2, "hires").during(months(1, 2)).with_zeros_for(["hires"])
  staff = change_by(by_march).during(month(1))
  interns = change_by(by_february, "interns").during(month(1))
  expect [staff, interns].all(piece => piece.amount() == Amount(31) and piece.is_estimated())
  expect total_of_two(staff, interns) fails :counted_twice_at("hires", at) and at == month(2).start

  total = each(total_of_two(staff, interns.negated()), total_of_two(staff.negated(), interns))
  expect total.amount() == Amount(0) and total.is_estimated()
}

test "a change's pieces carry a level in turn, and then it holds just what the change does" {
  var level = reading(0, 1, "A")
  for piece in change_by(hires()).split([month(1), month(2), month(3)]) {
    level = level.after(piece)
  }

  expect level.amount() == Amount(90) and level.is_estimated()
  total = Level.sum([level, carried("B", hires().negated()), carried("C", hires())])
  expect total.amount() == Amount(90)
}

test "a piece cancels with its negation, however that was made" {
  opposite = each(january().negated(), change_by(hires().negated()).during(month(1)))
  total = total_of_two(january(), opposite)
  expect total.amount() == Amount(0) and total.is_estimated()
}

test "different pieces of a change may carry different levels" {
  first = carried("A", january().during(months(1, 2)).with_zeros_for(["hires", "staff"]))
  total = first.plus(carried("B", change_by(hires()).during(month(2))))
  expect total.amount() == Amount(59)
}
