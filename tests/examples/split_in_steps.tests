// A split in steps gives ordinary flows in whole people or cents, which still add up to the whole.
import stockflow { Amount, Flow, Gap, Price, Rate, Span, Tariff }
import /src/helpers { Euros, People, days, exactly, flow_of, month, monthly, months, reading }

fn plan() -> Flow<People> { Flow(Amount(50), months(1, 3), "hires") }

// One figure for each month, starting in January.
fn figures(source: Str, amounts: [Str]) -> Flow<People> {
  Flow.sum(
    List.filled_by(amounts.size, at => Flow<People>(exactly(amounts[at]), month(at + 1), source))
  )
}

fn by_month(flow: Flow<People>, numbers: [Int], step: Str = "1") -> List<Flow<People>> {
  flow.split_in_steps(numbers.map(number => month(number)), exactly(step))
}

// Writes an estimate with a ~.
fn shown(pieces: [Flow<People>]) -> Text {
  pieces.map(piece => "{if piece.is_estimated() { "~" } else { "" }}{piece.amount()}").join(" ")
}

fn per_hire(price: Int, span: Span) -> Price<Euros, People> { Price(Amount(price), span, "fee") }

fn flat_price(price: Str) -> Tariff<People, People> {
  Tariff.of([Price<People, People>(exactly(price), months(1, 3), "energy")])
}

test "a plan is split into whole people, in the order of the spans" {
  pieces = by_month(plan(), [1, 2, 3])
  expect shown(pieces) == "~17 ~16 ~17"
  expect every at, piece in pieces { piece.span == month(at + 1) and piece.sources == ["hires"] }
  expect shown(by_month(plan(), [3, 1, 2])) == "~17 ~17 ~16"
  expect shown(by_month(plan().negated(), [1, 2, 3])) == "~-17 ~-16 ~-17"
  expect by_month(plan(), []).is_empty()
}

test "a step may be a cent or a dozen" {
  premium = Flow<People>(Amount(500), months(1, 3), "premium")
  expect shown(by_month(premium, [1, 2, 3], "0.01")) == "~172.22 ~155.56 ~172.22"
  eggs = Flow<People>(Amount(600), months(1, 3), "eggs")
  expect shown(by_month(eggs, [1, 2, 3], "12")) == "~204 ~192 ~204"
}

test "only a piece that rounding moved becomes an estimate" {
  meter = figures("meter", ["93.004", "100.796", "50"])
  pieces = by_month(meter, [1, 2, 3], "0.01")
  expect shown(pieces) == "~93 ~100.8 50"
  expect pieces[2] == meter.during(month(3))
}

test "it's a piece's total that's rounded, and a tie goes to the even step" {
  pieces =
    by_month(figures("Berlin", ["1.3", "0.2"]).plus(figures("Paris", ["1.3", "0.2"])), [1, 2])
  expect shown(pieces) == "~3 ~0" and pieces.all(piece => piece.sources == ["Berlin", "Paris"])
  expect shown(by_month(figures("Berlin", ["1.5", "2.5"]), [1, 2])) == "~2 ~2"
}

test "a piece carries a level, and holds what the exact piece does" {
  january = by_month(plan(), [1, 2, 3])[0]
  staff = reading(100, 1, "staff").after(january)
  expect staff.amount() == Amount(117) and staff.is_estimated() and staff.awaited == ["hires"]
  expect january.plus(plan()) fails :counted_twice("hires", span) and span == month(1)
  expect staff.plus(reading(5, 1, "interns").after(january)) fails :counted_twice_at("hires", _)
}

test "a piece is priced and divided by its rounded amount" {
  february = by_month(plan(), [1, 2, 3])[1]
  cost = february.priced(Tariff.of([per_hire(100, month(2))]))
  expect cost.amount() == Amount(1600) and cost.is_estimated()
  fortnight = Span { start: month(2).start, end: month(2).start + 24h * 14 }
  expect shown([february.during(fortnight)]) == "~8"
}

test "what rounding added is spread evenly, and the figures keep their own times" {
  flow =
    Flow.sum([flow_of(10, 0, 1, "hires"), flow_of(0, 1, 2, "hires"), flow_of(2, 2, 3, "hires")])
  piece = flow.split_in_steps([days(0, 2)], Amount(12))[0]
  expect shown(piece.split([days(0, 1), days(1, 2)])) == "~11 ~1"
  tariff = Tariff.of([per_hire(100, days(0, 1)), per_hire(7, days(1, 2))])
  expect piece.priced(tariff).amount() == Amount(1107)
}

test "a part of a piece that was rounded down can be negative" {
  eggs = Flow<People>(Amount(0), months(1, 2), "eggs").plus(monthly(17, 3, "eggs"))
  piece = eggs.split_in_steps([eggs.span], Amount(12))[0]
  expect piece.amount() == Amount(12)
  expect shown(piece.split([month(1), month(2), month(3)])) == "~-31/18 ~-14/9 ~275/18"
}

test "no part of a steady flow passes for exact once it's been rounded" {
  flow = Rate<People>(Amount(1), 24h, days(0, 6), "hires").to_flow()
  piece = flow.split_in_steps([days(0, 5)], Amount(3))[0]
  expect shown([piece.during(days(1, 2)), Rate.from_flow(piece).to_flow()]) == "~1.2 ~6"
}

test "pieces with gaps are refused, with all of their gaps" {
  (april, june) = (Gap { source: "hires", span: month(4) }, Gap { source: "hires", span: month(6) })
  expect by_month(plan(), [1, 2, 3, 4]) fails :gaps(gaps) and gaps == [april]
  expect by_month(plan(), [6, 1, 4]) fails :gaps(gaps) and gaps == [june, april]
}

test "a gap outside the pieces does no harm" {
  expect shown(by_month(plan().plus(monthly(1, 1, "interns")), [1])) == "~18"
}

test "a step that isn't positive is refused" {
  step = each("0", "-1")
  expect by_month(plan(), each([1, 2, 3].list(), []), step) fails :step_not_positive(given)
    and given == exactly(step)
}

test "pieces that make up the whole add up to it, even if one misses its nearest step" {
  thirds = [days(0, 1), days(1, 2), days(2, 3)]
  expect shown(flow_of(100, 0, 3, "hires").split_in_steps(thirds, Amount(1))) == "~34 ~33 ~33"
  expect shown(flow_of(-200, 0, 3, "hires").split_in_steps(thirds, Amount(1))) == "~-66 ~-67 ~-67"
  expect shown(by_month(figures("hires", ["7", "0.3", "0.4", "0.3"]), [1, 2, 3, 4])) == "7 ~0 ~1 ~0"
}

test "a bill goes into cents that add up to it at the nearest cent" {
  bill = figures("meter", ["310", "287", "263"]).priced(flat_price("0.2873"))
  expect bill.amount() == exactly("247.078")
  expect shown(by_month(bill, [1, 2, 3], "0.01")) == "~89.06 ~82.46 ~75.56"
  expect shown(by_month(bill.during(month(1)), [1], "0.01")) == "~89.06"
}

test "so does a bill for one figure, even if a piece then misses its nearest cent" {
  bill = Flow<People>(Amount(1234), months(1, 3), "meter").priced(flat_price("0.2137"))
  expect bill.amount() == exactly("263.7058")
  expect shown(bill.split_in_steps([bill.span], exactly("0.01"))) == "~263.71"
  expect shown(by_month(bill, [1, 2, 3], "0.01")) == "~90.84 ~82.04 ~90.83"
}

test "a whole that's halfway between two steps goes to the even one" {
  (total, pieces) = each(("10.5", "~3 ~3 ~4"), ("-10.5", "~-3 ~-3 ~-4"), ("11.5", "~4 ~4 ~4"))
  expect shown(by_month(Flow(exactly(total), months(1, 3), "hires"), [1, 2, 3])) == pieces
}

test "zeros outside the pieces don't stop them from adding up to the whole" {
  flow = each(plan(), plan().during(months(1, 12)).with_zeros_for(["hires"]))
  expect shown(by_month(flow, [1, 2, 3], "12")) == "~24 ~12 ~12"
}

test "pieces of just part of a flow go to their nearest steps" {
  expect shown(by_month(plan(), [1, 2], "12")) == "~12 ~12"
  flow = figures("hires", ["1", "10"])
  start = month(2).start
  weeks = List.filled_by(4, n => Span { start: start + 168h * n, end: start + 168h * (n + 1) })
  expect shown(flow.split_in_steps(weeks, Amount(1))) == "~2 ~2 ~2 ~2"
  expect shown(flow.during(month(2)).split_in_steps(weeks, Amount(1))) == "~3 ~2 ~3 ~2"
}

test "leaving out one span can lose all of a flow" {
  year = Flow<People>(Amount(5), months(1, 12), "hires")
  numbers = List.filled_by(12, n => n + 1)
  expect shown(by_month(year, numbers)) == "~1 ~0 ~1 ~0 ~1 ~0 ~0 ~1 ~0 ~1 ~0 ~0"
  expect shown(by_month(year, numbers[..11])) == "~0 ~0 ~0 ~0 ~0 ~0 ~0 ~0 ~0 ~0 ~0"
}

test "weeks are rounded before months, if the first week outlasts the first month" {
  (start, end) = (month(4).start - 48h, month(6).end)
  flow = Flow<People>(Amount(12), Span { start, end }, "hires")
  calendar = [Span { start, end: month(3).end }, month(4), month(5), month(6)].list()
  expect shown(flow.split_in_steps(calendar, Amount(1))) == "~0 ~4 ~4 ~4"

  // The tenth starts on 1 June, and the last is just two days.
  weeks = List.filled_by(14, n => {
    Span { start: start + 168h * n, end: min(end, start + 168h * (n + 1)) }
  })

  pieces = flow.split_in_steps(calendar + weeks, Amount(1))
  expect shown(pieces[..4]) == "~1 ~4 ~4 ~3"
  expect shown(pieces[4..]) == "~1 ~1 ~1 ~1 ~1 ~1 ~1 ~1 ~1 ~0 ~1 ~1 ~1 ~0"
}

test "a piece may be more steps than an Int holds" {
  flow = Flow<People>(exactly("100000000000000000000"), days(0, 3), "cells")
  expect shown(flow.split_in_steps([days(0, 1), days(1, 3)], exactly("0.1")))
    == "~33333333333333333333.3 ~66666666666666666666.7"
}

fn by_day(flow: Flow<People>) -> List<Flow<People>> {
  start = flow.span.start
  spans = List.filled_by(flow.span.length() / 24h, n => {
    Span { start: start + 24h * n, end: start + 24h * (n + 1) }
  })

  pieces = flow.split_in_steps(spans, Amount(1))
  expect flow.split_in_steps(spans.reversed(), Amount(1)) == pieces.reversed()
  pieces
}

test "equal pieces that have to miss their nearest step are spread evenly" {
  (total, counts) = each((4, [1, 0, 1, 0, 0, 1, 0, 1, 0, 0]), (7, [0, 1, 1, 0, 1, 1, 0, 1, 1, 1]))
  flow = flow_of(total, 0, 10, "hires")
  expect by_day(flow).map(piece => piece.amount()) == counts.map(count => Amount(count))
  expect by_day(flow.negated()).map(piece => piece.amount()) == counts.map(count => Amount(-count))
}

test "a year's hires fall in all of its months" {
  year = Flow.sum(by_day(Flow(Amount(100), months(1, 12), "hires")))
  expect shown(year.split(List.filled_by(12, n => month(n + 1))))
    == "~9 ~8 ~8 ~8 ~9 ~8 ~9 ~8 ~8 ~9 ~8 ~8"
}
