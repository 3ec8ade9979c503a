// A flow mustn't be counted twice by way of a level that it carried.
import stockflow { Amount, Flow, Level }
import /src/helpers { People, days, flow_of, level_of }

fn january() -> Level<People> { level_of(100, 0, "staff") }

fn february() -> Level<People> { level_of(100, 31, "staff") }

fn april() -> Level<People> { level_of(130, 90, "staff") }

fn january_hires() -> Flow<People> { flow_of(6, 0, 31, "hires") }

fn february_hires() -> Flow<People> { flow_of(9, 31, 59, "hires") }

fn carried_february() -> Level<People> { january().after(january_hires()) }

fn carried_march() -> Level<People> { carried_february().after(february_hires()) }

// This change is for February, and has January's hires in it too.
fn catch_up() -> Flow<People> { february().change_to(carried_march()) }

fn weeks_of(flow: Flow<People>) -> List<Flow<People>> {
  flow.split(List.filled_by(4, week => days(31 + 7 * week, 38 + 7 * week)))
}

test "a level can't be carried by a flow that it already holds" {
  change = each(catch_up(), weeks_of(catch_up())[0])
  expect carried_february().after(change) fails :counted_twice("hires", span)
    and span == days(0, 31)
}

test "a sum of levels still holds their flows" {
  both = level_of(5, 31, "interns").plus(carried_february())
  expect both.after(catch_up()) fails :counted_twice("hires", _)
}

test "a change can't hold a flow twice" {
  lowered = january().after(january_hires().negated())
  expect lowered.change_to(carried_march()) fails :counted_twice("hires", span)
    and span == days(0, 31)
}

test "a change leads from its opening level to its closing level, however they were made" {
  opening = each(february(), carried_february())
  closing = each(carried_march(), april())
  expect opening.after(opening.change_to(closing)).amount() == closing.amount()
}

test "a level can be carried by a change a piece at a time" {
  var level = february()
  for week in weeks_of(catch_up()) { level = level.after(week) }
  expect level.amount() == Amount(115) and level.is_estimated()
}
