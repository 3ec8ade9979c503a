// A flow mustn't be counted twice by way of a level that it carried.
import stockflow { Amount, Flow, Level, Rate, Reconciliation }
import /src/helpers { People, days, flow_of, level_of }

fn january() -> Level<People> { level_of(100, 0, "staff") }

fn february() -> Level<People> { level_of(100, 31, "staff") }

fn april() -> Level<People> { level_of(130, 90, "staff") }

fn january_hires() -> Flow<People> { flow_of(6, 0, 31, "hires") }

fn february_hires() -> Flow<People> { flow_of(9, 31, 59, "hires") }

fn carried_february() -> Level<People> { january().after(january_hires()) }

fn carried_march() -> Level<People> { carried_february().after(february_hires()) }

// This change is for February, and has January's hires in it too.
fn catch_up() -> Flow<People> { february().change_to(carried_march()) }

fn weeks_of(flow: Flow<People>) -> List<Flow<People>> {
  flow.split(List.filled_by(4, week => days(31 + 7 * week, 38 + 7 * week)))
}

test "a level can't be carried by a flow that it already holds" {
  change = each(catch_up(), weeks_of(catch_up())[0])
  expect carried_february().after(change) fails :counted_twice("hires", span)
    and span == days(0, 31)
}

test "a sum of levels still holds their flows" {
  both = level_of(5, 31, "interns").plus(carried_february())
  expect both.after(catch_up()) fails :counted_twice("hires", _)
}

test "a change can't hold a flow twice" {
  lowered = january().after(january_hires().negated())
  expect lowered.change_to(carried_march()) fails :counted_twice("hires", span)
    and span == days(0, 31)
}

test "a change leads from its opening level to its closing level, however they were made" {
  opening = each(february(), carried_february())
  closing = each(carried_march(), april())
  expect opening.after(opening.change_to(closing)).amount() == closing.amount()
}

test "a level can be carried by a change a piece at a time" {
  var level = february()
  for week in weeks_of(catch_up()) { level = level.after(week) }
  expect level.amount() == Amount(115) and level.is_estimated()
}

test "a sum can't count a flow that one of its changes already holds" {
  flows = [january().change_to(february()), catch_up(), january_hires()]
  expect Flow.sum(flows) fails :counted_twice("hires", span) and span == days(0, 31)
  expect flows[0].plus(flows[1]).plus(flows[2]) fails :counted_twice("hires", _)
}

test "a piece of a change, or its rate, still holds the earlier flow" {
  part = each(weeks_of(catch_up())[2], Rate.from_flow(catch_up()).to_flow())
  expect part.plus(january_hires()) fails :counted_twice("hires", _)
  expect part.negated().minus(january_hires()) fails :counted_twice("hires", _)
}

test "a piece of a change holds some of the flows from the rest of its span" {
  first_month = january().change_to(carried_march()).during(days(0, 31))
  expect first_month.plus(february_hires()) fails :counted_twice("hires", span)
    and span == days(31, 59)

  midway = january().after(first_month).with_ended(["staff"])
  expect midway.after(february_hires()) fails :counted_twice("hires", _)
  expect Reconciliation.of(midway, [february_hires()], carried_march()) fails :counted_twice(_, _)
}

test "the change between two readings is divided like any other figure" {
  second_month = january().change_to(april()).during(days(31, 61))
  expect february().after(second_month).amount() == Amount(110)
}

test "a stock's own change isn't counted twice" {
  // This has all of the stock's change since January, less January's hires.
  rest = carried_february().change_to(april())
  expect january().change_to(february()).plus(rest) fails :counted_twice("staff", span)
    and span == days(0, 31)
}

test "a sum is refused if part of its time would count a flow twice" {
  // The last of these takes January's hires out again, but `during` could leave it out.
  flows = [january_hires(), catch_up(), carried_march().change_to(april())]
  expect Flow.sum(flows) fails :counted_twice("hires", _)
}

test "the changes along a series of levels add up, however the levels were made" {
  levels = [january(), each(february(), carried_february()), carried_march(), april()]
  changes = List.filled_by(3, at => levels[at].change_to(levels[at + 1]))
  expect Flow.sum(changes).known_amount() == Amount(30)
}

test "a flow that carried both levels isn't in their change" {
  change = carried_february().change_to(carried_march())
  expect change.plus(january_hires()).known_amount() == Amount(15)
}

expect Flow.sum(weeks_of(catch_up())).amount() == Amount(15)

test "zeros can fill a gap that a change reaches back into" {
  total = january().change_to(february()).plus(catch_up()).with_zeros_for(["hires"])
  expect january().after(total).amount() == Amount(115)
}

test "a reconciliation can't add a flow that its opening level holds" {
  march = level_of(121, 59, "staff")
  expect Reconciliation.of(carried_february(), [catch_up()], march) fails :counted_twice("hires", _)
  expect Reconciliation.of_each(
    [january(), carried_february(), march],
    [catch_up()],
  ) fails :counted_twice("hires", _)
  expect Reconciliation.of(february(), [catch_up()], march).verdict() == :unexplained(Amount(6))
}

// A source has one figure for any time, so in these two tests its two are taken to be the same.
test "a revision isn't traced to its own time, so it can be added again" {
  (first, revised) = (flow_of(6, 0, 31, "hires"), flow_of(7, 0, 31, "hires"))
  closing = january().after(revised).after(flow_of(9, 31, 59, "hires"))
  total = january().after(first).change_to(closing).plus(revised)
  expect total.known_amount() == Amount(17) and not total.is_estimated()
}

test "an outflow that's recorded once with each sign is taken to cancel" {
  closing = january().after(flow_of(2, 0, 31, "left").negated()).after(flow_of(0, 31, 59, "left"))
  change = february().change_to(closing)
  expect change.plus(flow_of(-2, 0, 31, "left")).known_amount() == Amount(-4)
}

test "a piece of a total can be added to another figure for the rest of its time" {
  total = flow_of(30, 0, 90, "hires").during(days(0, 60)).plus(flow_of(30, 60, 90, "hires"))
  expect total.amount() == Amount(50) and total.is_estimated()
}
