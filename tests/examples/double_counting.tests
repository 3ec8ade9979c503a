// What may and may not be added, where two values could have the same figure in them. An example of
// a double count belongs here, whichever call meets it.
import stockflow { Amount, Flow, Level, Rate, Reconciliation, Span }
import /src/helpers {
  Euros, Liters, People, carried, change_by, checking, days, flow_of, level_of, liters, month,
  monthly, months, net_deliveries, oil, on, reading, savings, tank, the_120, total_of_two, transfer,
}

// A flow that a level, or a change between levels, already holds.

fn january() -> Level<People> { level_of(100, 0, "staff") }

fn february() -> Level<People> { level_of(100, 31, "staff") }

fn april() -> Level<People> { level_of(130, 90, "staff") }

fn january_hires() -> Flow<People> { flow_of(6, 0, 31, "hires") }

fn february_hires() -> Flow<People> { flow_of(9, 31, 59, "hires") }

fn carried_february() -> Level<People> { january().after(january_hires()) }

fn carried_march() -> Level<People> { carried_february().after(february_hires()) }

// This change is for February, and has January's hires in it too.
fn catch_up() -> Flow<People> { february().change_to(carried_march()) }

fn weeks_of(flow: Flow<People>) -> List<Flow<People>> {
  flow.split(List.filled_by(4, week => days(31 + 7 * week, 38 + 7 * week)))
}

test "a level can't be carried by a flow that it already holds" {
  change = each(catch_up(), weeks_of(catch_up())[0])
  expect carried_february().after(change) fails :counted_twice("hires", span)
    and span == days(0, 31)
}

test "a sum of levels still holds their flows" {
  both = level_of(5, 31, "interns").plus(carried_february())
  expect both.after(catch_up()) fails :counted_twice("hires", _)
}

test "a change can't hold a flow twice" {
  lowered = january().after(january_hires().negated())
  expect lowered.change_to(carried_march()) fails :counted_twice("hires", span)
    and span == days(0, 31)
}

test "a change leads from its opening level to its closing level, however they were made" {
  opening = each(february(), carried_february())
  closing = each(carried_march(), april())
  expect opening.after(opening.change_to(closing)).amount() == closing.amount()
}

test "a level can be carried by a change a piece at a time" {
  var level = february()
  for week in weeks_of(catch_up()) { level = level.after(week) }
  expect level.amount() == Amount(115) and level.is_estimated()
}

test "a sum can't count a flow that one of its changes already holds" {
  flows = [january().change_to(february()), catch_up(), january_hires()]
  expect Flow.sum(flows) fails :counted_twice("hires", span) and span == days(0, 31)
  expect flows[0].plus(flows[1]).plus(flows[2]) fails :counted_twice("hires", _)
}

test "a piece of a change, or its rate, still holds the earlier flow" {
  part = each(weeks_of(catch_up())[2], Rate.from_flow(catch_up()).to_flow())
  expect part.plus(january_hires()) fails :counted_twice("hires", _)
  expect part.negated().minus(january_hires()) fails :counted_twice("hires", _)
}

test "a piece of a change holds some of the flows from the rest of its span" {
  first_month = january().change_to(carried_march()).during(days(0, 31))
  expect first_month.plus(february_hires()) fails :counted_twice("hires", span)
    and span == days(31, 59)

  midway = january().after(first_month).with_ended(["staff"])
  expect midway.after(february_hires()) fails :counted_twice("hires", _)
  expect Reconciliation.of(midway, [february_hires()], carried_march()) fails :counted_twice(_, _)
}

test "the change between two readings is divided like any other figure" {
  second_month = january().change_to(april()).during(days(31, 61))
  expect february().after(second_month).amount() == Amount(110)
}

test "a stock's own change isn't counted twice" {
  // This has all of the stock's change since January, less January's hires.
  rest = carried_february().change_to(april())
  expect january().change_to(february()).plus(rest) fails :counted_twice("staff", span)
    and span == days(0, 31)
}

test "a sum is refused if part of its time would count a flow twice" {
  // The last of these takes January's hires out again, but `during` could leave it out.
  flows = [january_hires(), catch_up(), carried_march().change_to(april())]
  expect Flow.sum(flows) fails :counted_twice("hires", _)
}

test "the changes along a series of levels add up, however the levels were made" {
  levels = [january(), each(february(), carried_february()), carried_march(), april()]
  changes = List.filled_by(3, at => levels[at].change_to(levels[at + 1]))
  expect Flow.sum(changes).known_amount() == Amount(30)
}

test "a flow that carried both levels isn't in their change" {
  change = carried_february().change_to(carried_march())
  expect change.plus(january_hires()).known_amount() == Amount(15)
}

expect Flow.sum(weeks_of(catch_up())).amount() == Amount(15)

test "zeros can fill a gap that a change reaches back into" {
  total = january().change_to(february()).plus(catch_up()).with_zeros_for(["hires"])
  expect january().after(total).amount() == Amount(115)
}

test "a reconciliation can't add a flow that its opening level holds" {
  march = level_of(121, 59, "staff")
  expect Reconciliation.of(carried_february(), [catch_up()], march) fails :counted_twice("hires", _)
  expect Reconciliation.of_each(
    [january(), carried_february(), march],
    [catch_up()],
  ) fails :counted_twice("hires", _)
  expect Reconciliation.of(february(), [catch_up()], march).verdict() == :unexplained(Amount(6))
}

// A source has one figure for any time, so in these two tests its two are taken to be the same.
test "a revision isn't traced to its own time, so it can be added again" {
  (first, revised) = (flow_of(6, 0, 31, "hires"), flow_of(7, 0, 31, "hires"))
  closing = january().after(revised).after(flow_of(9, 31, 59, "hires"))
  total = january().after(first).change_to(closing).plus(revised)
  expect total.known_amount() == Amount(17) and not total.is_estimated()
}

test "an outflow that's recorded once with each sign is taken to cancel" {
  closing = january().after(flow_of(2, 0, 31, "left").negated()).after(flow_of(0, 31, 59, "left"))
  change = february().change_to(closing)
  expect change.plus(flow_of(-2, 0, 31, "left")).known_amount() == Amount(-4)
}

test "a piece of a total can be added to another figure for the rest of its time" {
  total = flow_of(30, 0, 90, "hires").during(days(0, 60)).plus(flow_of(30, 60, 90, "hires"))
  expect total.amount() == Amount(50) and total.is_estimated()
}

// Totals of levels that share a source.

test "the two ends of a transfer add up" {
  total = checking().after(transfer().negated()).plus(savings().after(transfer()))
  expect total.amount() == Amount(1500) and total.awaited.is_empty()
}

test "a transfer can't be added twice, or subtracted twice" {
  moved = each(transfer(), transfer().negated())
  expect checking().after(moved).plus(savings().after(moved)) fails :counted_twice_at(
    "transfer",
    at,
  ) and at == month(2).start
}

test "a total awaits each level's sources, and ending one doesn't let it be counted twice" {
  (berlin_hires, paris_hires) = (monthly(3, 1, "Berlin"), monthly(4, 1, "Paris"))
  paris = reading(40, 1, "Paris staff").after(paris_hires)
  total = reading(60, 1, "Berlin staff").after(berlin_hires).plus(paris)
  expect total.amount() == Amount(107) and total.awaited == ["Berlin", "Paris"]

  staff = reading(100, 1, "staff").after(berlin_hires.plus(paris_hires))
  expect paris.plus(staff) fails :counted_twice_at("Paris", _)
  expect paris.with_ended(["Paris"]).plus(staff.with_ended(["Paris"])) fails :counted_twice_at(
    "Paris",
    _,
  )
}

test "different months of one source don't clash" {
  early = checking().after(transfer()).with_ended(["transfer"]).after(monthly(0, 2, "salary"))
  late = reading(500, 2, "savings").after(monthly(50, 2, "transfer"))
  total = early.plus(late)
  expect total.amount() == Amount(1750) and total.awaited == ["salary", "transfer"]
}

test "only the whole total has to hold nothing twice" {
  levels = [
    checking().after(transfer()),
    savings().after(transfer()),
    reading(0, 1, "loan").after(transfer().negated()),
  ]

  expect Level.sum(levels).amount() == Amount(1700) and Level.sum(levels).awaited == ["transfer"]
  expect Level.sum(levels[..2]) fails :counted_twice_at("transfer", _)
}

test "a refusal names a source that clashes, and not one that cancels" {
  both = transfer().plus(monthly(5, 1, "wages"))
  from = checking().after(monthly(5, 1, "wages").minus(transfer()))
  expect from.plus(savings().after(both)) fails :counted_twice_at("wages", _)
  expect savings()
    .after(monthly(1, 1, "fee"))
    .plus(savings().after(monthly(1, 1, "fee").negated())) fails :counted_twice_at("savings", _)
}

test "a total that holds just what its stocks' readings would is the same as theirs" {
  (closing_a, closing_b) = (reading(1007, 2, "checking"), reading(502, 2, "savings"))
  total = checking()
    .after(savings().change_to(closing_b))
    .plus(savings().after(checking().change_to(closing_a)))
  expect total.with_ended(total.stocks) == closing_a.plus(closing_b)
}

// Totals of levels that pieces have carried.

fn quarter_hires() -> Flow<People> { Flow(Amount(90), months(1, 3), "hires") }

fn january_piece() -> Flow<People> { change_by(quarter_hires()).during(month(1)) }

test "two levels that one piece of a change has carried can't be added" {
  quarter = [month(1), month(2), month(3)]
  piece = each(january_piece(), change_by(quarter_hires()).split_in_steps(quarter, Amount(1))[0])
  expect piece.amount() == Amount(31)
  expect total_of_two(piece, piece) fails :counted_twice_at("hires", at) and at == month(1).end
}

test "nor can they if their pieces overlap" {
  late = Span { start: month(1).start + 24h * 21, end: month(1).end }
  expect total_of_two(
    january_piece(),
    change_by(quarter_hires()).during(late),
  ) fails :counted_twice_at("hires", _)
}

test "nor if their pieces are of two changes that the same hires led to" {
  other = change_by(quarter_hires().plus(monthly(5, 4, "hires")), "interns").during(month(1))
  expect total_of_two(january_piece(), other) fails :counted_twice_at("hires", _)
}

test "nor if the piece is for a time in which its change only had zeros" {
  change = change_by(monthly(90, 3, "hires").during(months(1, 3)).with_zeros_for(["hires"]))
  piece = change.during(month(1))
  expect piece.amount() == Amount(31)
  expect total_of_two(piece, piece) fails :counted_twice_at("hires", _)
}

test "nor if it's a part of what rounding added, for a time that only had zeros" {
  eggs = monthly(7, 3, "eggs").plus(monthly(5, 4, "eggs"))
  year = eggs.during(months(1, 4)).with_zeros_for(["eggs"])
  part = year.split_in_steps([months(1, 3), month(4)], Amount(12))[0].during(months(1, 2))
  expect part.amount() == Amount(59).scaled(1, 18)
  expect total_of_two(part, part) fails :counted_twice_at("eggs", _)
}

test "two different amounts that are spread over the same zeros are taken for one" {
  by_march = monthly(90, 3, "hires").during(months(1, 3)).with_zeros_for(["hires"])
  by_february = monthly(59, 2, "hires").during(months(1, 2)).with_zeros_for(["hires"])
  staff = change_by(by_march).during(month(1))
  interns = change_by(by_february, "interns").during(month(1))
  expect [staff, interns].all(piece => piece.amount() == Amount(31) and piece.is_estimated())
  expect total_of_two(staff, interns) fails :counted_twice_at("hires", at) and at == month(2).start

  total = each(total_of_two(staff, interns.negated()), total_of_two(staff.negated(), interns))
  expect total.amount() == Amount(0) and total.is_estimated()
}

test "a change's pieces carry a level in turn, and then it holds just what the change does" {
  var level = reading(0, 1, "A")
  for piece in change_by(quarter_hires()).split([month(1), month(2), month(3)]) {
    level = level.after(piece)
  }

  expect level.amount() == Amount(90) and level.is_estimated()
  total = Level.sum([level, carried("B", quarter_hires().negated()), carried("C", quarter_hires())])
  expect total.amount() == Amount(90)
}

test "a piece cancels with its negation, however that was made" {
  opposite = each(january_piece().negated(), change_by(quarter_hires().negated()).during(month(1)))
  total = total_of_two(january_piece(), opposite)
  expect total.amount() == Amount(0) and total.is_estimated()
}

test "different pieces of a change may carry different levels" {
  first = carried("A", january_piece().during(months(1, 2)).with_zeros_for(["hires", "staff"]))
  total = first.plus(carried("B", change_by(quarter_hires()).during(month(2))))
  expect total.amount() == Amount(59)
}

// Priced levels and their revaluations.

fn deliveries() -> Flow<Liters> { liters(20, month(2), "deliveries") }

fn gain() -> Flow<Euros> { tank(100, on(1, 2)).revaluation(deliveries(), oil()) }

fn carried_then_priced() -> Level<Euros> { tank(100, on(1, 2)).after(deliveries()).priced(oil()) }

fn priced_then_carried() -> Level<Euros> {
  tank(100, on(1, 2)).priced(oil()).after(deliveries().priced(oil()).plus(gain()))
}

test "a level that has a gain in it can't be added to that gain" {
  value = each(carried_then_priced(), priced_then_carried())
  expect value.amount() == Amount(360)
  expect value.plus(carried("reserve", gain())) fails :counted_twice_at("tank", _)
}

test "a level that was carried without its gain can be added to it" {
  value = tank(100, on(1, 2)).priced(oil()).after(deliveries().priced(oil()))
  total = value.plus(carried("reserve", gain()))
  expect value.amount() == Amount(260)
  expect total.amount() == Amount(360) and not total.is_estimated()
}

test "a level that has a gain in it can be added to that gain's negation" {
  total = carried_then_priced().plus(carried("reserve", gain().negated()))
  expect total.amount() == Amount(260) and not total.is_estimated()
  expect total.awaited == ["deliveries", "tank"]
}

test "the change from a level that has a gain in it can be added to that gain" {
  value = each(carried_then_priced(), priced_then_carried())
  closing = tank(110, on(1, 4)).priced(oil(march_price: "3"))
  flows = [deliveries().priced(oil()), gain(), value.change_to(closing)]
  expect flows[2].amount() == Amount(-30)
  expect Flow.sum(flows).amount() == Amount(130) and not Flow.sum(flows).is_estimated()
  expect Reconciliation.of(tank(100, on(1, 2)).priced(oil()), flows, closing).verdict() == :balanced
}

test "a priced level, or a priced change, still holds the flows that carried it" {
  closing = the_120().after(liters(0, month(3), "deliveries").plus(liters(0, month(3), "use")))
  opening = tank(120, on(1, 3))
  catch_up = each(
    opening.change_to(closing).priced(oil()),
    opening.priced(oil()).change_to(closing.priced(oil())),
  )
  expect catch_up.plus(net_deliveries().priced(oil())) fails :counted_twice(_, span)
    and span == month(2)
}

// Both are figures from the tank for February.
test "a stock's own change and its revaluation add up as amounts, and not as flows" {
  opening = tank(100, on(1, 2))
  change = opening.change_to(tank(120, on(1, 3)))
  (moved, gain) = (change.priced(oil()), opening.revaluation(change, oil()))
  expect moved.amount() == Amount(60) and gain.amount() == Amount(100)
  expect moved.plus(gain) fails :counted_twice("tank", _)
}

// February's gain is in the closing level and not in the opening one, so it's in their change.
test "a gain that a level was carried without can't be added to the change that catches it up" {
  opening = tank(100, on(1, 2))
  unrevalued = opening.priced(oil()).after(net_deliveries().priced(oil()))
  closing = the_120().after(liters(0, month(3), "deliveries").plus(liters(0, month(3), "use")))
  change = unrevalued.change_to(closing.priced(oil()))
  expect change.amount() == Amount(40)
  expect change.plus(opening.revaluation(net_deliveries(), oil())) fails :counted_twice(
    "tank",
    span,
  ) and span == month(2)
}
