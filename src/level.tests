import ./helpers { People, day, days, flow_of, level_of }

test "levels add across sources" {
  total = level_of(3, 0, "b").plus(level_of(4, 0, "a"))
  expect total.amount() == Amount(7) and total.at == day(0)
  expect total.sources == ["a", "b"] and total.stocks == ["a", "b"]
  expect total.plus(level_of(4, 0, "a")) fails :counted_twice_at("a", _)
}

test "levels from different moments can be compared but not added" {
  later = level_of(4, 31, each("a", "b"))
  expect level_of(3, 0, "a").plus(later) fails :different_moments(_, _)
  expect level_of(3, 0, "a").compare(later) == -1
}

expect Level<People>.sum([]) fails :nothing_to_combine

test "a level and the flow that follows it give the closing level" {
  closing = level_of(10, 0, "staff").after(flow_of(3, 0, 5, "hires"))
  expect closing.amount() == Amount(13) and closing.at == day(5) and not closing.is_estimated()
  expect closing.sources == ["hires", "staff"] and closing.stocks == ["staff"]
}

test "a sum's stocks leave out the flows that carried its levels" {
  total = level_of(10, 0, "b").after(flow_of(3, 0, 5, "hires")).plus(level_of(4, 5, "a"))
  expect total.sources == ["a", "b", "hires"] and total.stocks == ["a", "b"]
}

test "a flow can't be applied twice, late or with gaps" {
  opening = level_of(10, 0, "staff")
  hires = flow_of(3, 0, 5, "hires")
  expect opening.after(hires).after(hires) fails :different_moments(_, _)
  expect opening.after(flow_of(3, 1, 5, "hires")) fails :different_moments(_, _)
  expect opening.after(hires.during(days(0, 6))) fails :gaps(_)
}

test "the change between two levels leads from one to the other" (first: Int, last: Int) {
  opening = level_of(first, 0, "a")
  closing = level_of(last, 5, "a")
  carried = opening.after(opening.change_to(closing))
  expect carried.awaited == ["a"] and carried.with_ended(["a"]) == closing
}

test "the order in which levels were added doesn't make their stocks differ" {
  opening = level_of(1, 0, "a").plus(level_of(2, 0, "b"))
  closing = level_of(4, 5, "b").plus(level_of(3, 5, "a"))
  expect opening.change_to(closing).amount() == Amount(4)
}

test "a change needs the same stocks, at a later moment" {
  opening = level_of(10, 3, "a")
  both = level_of(10, 5, "a").plus(level_of(7, 5, "b"))
  expect opening.change_to(both) fails :different_sources(["b"])
  expect opening.change_to(level_of(1, each(2, 3), "a")) fails :out_of_order(_, _)
}

test "a flow isn't counted twice by way of a level" {
  hires = flow_of(3, 0, 5, "hires")
  opening = level_of(10, 0, "a")
  closing = opening.after(hires)
  expect closing.plus(level_of(20, 0, "b").after(hires)) fails :counted_twice_at("hires", _)
  expect closing.plus(level_of(13, 5, "a")) fails :counted_twice_at("a", _)
  expect opening.change_to(closing).plus(hires) fails :counted_twice("hires", _)
}

test "an estimate stays marked by way of a level" {
  opening = level_of(10, 0, "a")
  midway = opening.after(flow_of(4, 0, 4, "hires").during(days(0, 2)))
  expect midway.is_estimated() and midway.plus(level_of(1, 2, "b")).is_estimated()
  expect opening.change_to(midway).is_estimated()
  expect midway.change_to(level_of(14, 4, "a")).is_estimated()
}
