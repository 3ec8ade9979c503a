// No total holds the same piece of a flow twice, however that piece was made.
import stockflow { Amount, Flow, Level, Price, Rate, Span, Tariff }
import /src/helpers {
  People, carried, change_by, day, days, flow_of, month, monthly, months, reading, total_of_two,
}

fn hires() -> Flow<People> { Flow(Amount(90), months(1, 3), "hires") }

fn january() -> Flow<People> { change_by(hires()).during(month(1)) }

test "two levels that one piece of a change has carried can't be added" {
  quarter = [month(1), month(2), month(3)]
  piece = each(january(), change_by(hires()).split_in_steps(quarter, Amount(1))[0])
  expect piece.amount() == Amount(31)
  expect total_of_two(piece, piece) fails :counted_twice_at("hires", at) and at == month(1).end
}

test "nor can they if their pieces overlap" {
  late = Span { start: month(1).start + 24h * 21, end: month(1).end }
  expect total_of_two(january(), change_by(hires()).during(late)) fails :counted_twice_at(
    "hires",
    _,
  )
}

test "nor if their pieces are of two changes that the same hires led to" {
  other = change_by(hires().plus(monthly(5, 4, "hires")), "interns").during(month(1))
  expect total_of_two(january(), other) fails :counted_twice_at("hires", _)
}

test "nor if the piece is for a time in which its change only had zeros" {
  change = change_by(monthly(90, 3, "hires").during(months(1, 3)).with_zeros_for(["hires"]))
  piece = change.during(month(1))
  expect piece.amount() == Amount(31)
  expect total_of_two(piece, piece) fails :counted_twice_at("hires", _)
}

test "nor if it's a part of what rounding added, for a time that only had zeros" {
  eggs = monthly(7, 3, "eggs").plus(monthly(5, 4, "eggs"))
  year = eggs.during(months(1, 4)).with_zeros_for(["eggs"])
  part = year.split_in_steps([months(1, 3), month(4)], Amount(12))[0].during(months(1, 2))
  expect part.amount() == Amount(59).scaled(1, 18)
  expect total_of_two(part, part) fails :counted_twice_at("eggs", _)
}

test "two different amounts that are spread over the same zeros are taken for one" {
  by_march = monthly(90, 3, "hires").during(months(1, 3)).with_zeros_for(["hires"])
  by_february = monthly(59, 2, "hires").during(months(1, 2)).with_zeros_for(["hires"])
  staff = change_by(by_march).during(month(1))
  interns = change_by(by_february, "interns").during(month(1))
  expect [staff, interns].all(piece => piece.amount() == Amount(31) and piece.is_estimated())
  expect total_of_two(staff, interns) fails :counted_twice_at("hires", at) and at == month(2).start

  total = each(total_of_two(staff, interns.negated()), total_of_two(staff.negated(), interns))
  expect total.amount() == Amount(0) and total.is_estimated()
}

test "a change's pieces carry a level in turn, and then it holds just what the change does" {
  var level = reading(0, 1, "A")
  for piece in change_by(hires()).split([month(1), month(2), month(3)]) {
    level = level.after(piece)
  }

  expect level.amount() == Amount(90) and level.is_estimated()
  total = Level.sum([level, carried("B", hires().negated()), carried("C", hires())])
  expect total.amount() == Amount(90)
}

test "a piece cancels with its negation, however that was made" {
  opposite = each(january().negated(), change_by(hires().negated()).during(month(1)))
  total = total_of_two(january(), opposite)
  expect total.amount() == Amount(0) and total.is_estimated()
}

test "different pieces of a change may carry different levels" {
  first = carried("A", january().during(months(1, 2)).with_zeros_for(["hires", "staff"]))
  total = first.plus(carried("B", change_by(hires()).during(month(2))))
  expect total.amount() == Amount(59)
}

// The rest draws flows that are made in every way, and looks only at amounts and refusals.
const day_count = 8

type Day = Int where 0 <= it < day_count
type Posting = zero_filled | added | subtracted
type Action = cut(Day, Day) | negate | round | price | as_rate | as_change | catch_up(Day)

// A second source is only there at times, so that some days have nothing but zeros.
data Recipe { postings: [Posting; day_count], fee_on: Day?, actions: [Action; 5] }

fn each_day(span: Span) -> List<Span> {
  List.filled_by(day_count, n => days(n, n + 1)).filter(one => span.contains(one))
}

fn part_of(flow: Flow<People>, a: Day, b: Day) -> Flow<People> {
  spans = each_day(flow.span)
  flow.during(spans[a % spans.size].extended_to(spans[b % spans.size]))
}

fn Action.apply(self, flow: Flow<People>, stock: Str) -> Flow<People> {
  match self {
    :cut(a, b) => part_of(flow, a, b)
    :negate => flow.negated()
    :round => flow.split_in_steps([part_of(flow, 0, 6).span], Amount(1))[0]
    :price => flow.priced(Tariff.of([
      Price<People, People>(Amount(2), days(0, 3), "fee"),
      Price<People, People>(Amount(3), days(3, day_count), "fee"),
    ]))
    :as_rate => Rate.from_flow(flow).to_flow()
    :as_change => change_by(flow, stock)
    :catch_up(n) => {
      Level<People>(Amount(0), part_of(flow, n, n).span.start, stock)
        .change_to(carried(stock, flow))
    }
  }
}

fn Recipe.flow(self) -> Flow<People> {
  var figures: List<Flow<People>> = [flow_of(0, -1, 0, "hires")]
  if @fee_on is some(n) { figures.push(flow_of(1, n, n + 1, "fees")) }
  for n, posting in @postings {
    figure = Flow<People>(Amount(n + 1).scaled(1, 11), days(n, n + 1), "hires")
    match posting {
      :zero_filled => {}
      :added => figures.push(figure)
      :subtracted => figures.push(figure.negated())
    }
  }

  var flow = Flow.sum(figures).during(days(0, day_count)).with_zeros_for(["fees", "hires"])
  for at, action in @actions { flow = action.apply(flow, "stock {at}") }
  flow
}

fn until_the_end(flow: Flow<People>) -> Flow<People> {
  flow.during(Span { start: flow.span.start, end: day(day_count) }).with_zeros_for(flow.sources)
}

test "no flow can be added to itself or a part of it, by way of levels" (recipe: Recipe, n: Day) {
  set_time_limit(120s)
  flow = recipe.flow()
  part = part_of(flow, n, n)
  for (a, b) in [(flow, flow), (flow, part), (part, part)] {
    if b.amount().is_zero() { continue }
    expect total_of_two(until_the_end(a), until_the_end(b)) fails :counted_twice_at(_, _)
  }
}

test "but its days add up to it, and cancel with its negation" (recipe: Recipe) {
  set_time_limit(120s)
  flow = recipe.flow()
  pieces = flow.split(each_day(flow.span))
  expect Flow.sum(pieces).amount() == flow.amount()

  var levels = List.filled_by(pieces.size, at => carried("{at}", until_the_end(pieces[at])))
  expect Level.sum(levels).amount() == flow.amount()
  levels.push(carried("opposite", until_the_end(flow.negated())))
  expect Level.sum(levels).amount().is_zero()
}
