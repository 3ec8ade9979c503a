// A priced level has every gain until its moment in it, whether it was carried or priced first.
import stockflow { Amount, Flow, Level, Price, Reconciliation, Tariff }
import /src/helpers { Euros, month, months }

data Liters {}

fn oil() -> Tariff<Euros, Liters> {
  Tariff.of([
    Price<Euros, Liters>(Amount(2), month(1), "oil"),
    Price<Euros, Liters>(Amount(3), months(2, 3), "oil"),
  ])
}

fn tank() -> Level<Liters> { Level(Amount(100), month(2).start, "tank") }

fn deliveries() -> Flow<Liters> { Flow(Amount(20), month(2), "deliveries") }

fn gain() -> Flow<Euros> { tank().revaluation(deliveries(), oil()) }

fn reserve_after(flow: Flow<Euros>) -> Level<Euros> {
  Level<Euros>(Amount(0), flow.span.start, "reserve").after(flow)
}

fn carried_then_priced() -> Level<Euros> { tank().after(deliveries()).priced(oil()) }

fn priced_then_carried() -> Level<Euros> {
  tank().priced(oil()).after(deliveries().priced(oil()).plus(gain()))
}

test "a level that has a gain in it can't be added to that gain" {
  value = each(carried_then_priced(), priced_then_carried())
  expect value.amount() == Amount(360)
  expect value.plus(reserve_after(gain())) fails :counted_twice_at("tank", _)
}

test "a level that was carried without its gain can" {
  value = tank().priced(oil()).after(deliveries().priced(oil()))
  total = value.plus(reserve_after(gain()))
  expect value.amount() == Amount(260)
  expect total.amount() == Amount(360) and not total.is_estimated()
}

test "a level that has a gain in it can be added to that gain's negation" {
  total = carried_then_priced().plus(reserve_after(gain().negated()))
  expect total.amount() == Amount(260) and not total.is_estimated()
  expect total.awaited == ["deliveries", "tank"]
}

test "the change from a level that has a gain in it can be added to that gain" {
  value = each(carried_then_priced(), priced_then_carried())
  closing = Level<Liters>(Amount(110), month(4).start, "tank").priced(oil())
  flows = [deliveries().priced(oil()), gain(), value.change_to(closing)]
  expect flows[2].amount() == Amount(-30)
  expect Flow.sum(flows).amount() == Amount(130) and not Flow.sum(flows).is_estimated()
  expect Reconciliation.of(tank().priced(oil()), flows, closing).verdict() == :balanced
}

type Carrier = deliveries | own_change | piece_of_change | change_to_carried

data Leg { carrier: Carrier, is_negated: Bool }

fn Leg.flow(self, number: Int) -> Flow<Liters> {
  (start, end) = (month(number).start, month(number).end)
  opening = Level<Liters>(Amount(7), start, "tank")
  delivered = Flow<Liters>(Amount(20), month(number), "deliveries")
  flow = match @carrier {
    :deliveries => delivered
    :own_change => opening.change_to(Level(Amount(9), end, "tank"))
    :piece_of_change => {
      opening.change_to(Level(Amount(9), end + 24h, "tank")).during(month(number))
    }
    :change_to_carried => opening.change_to(opening.after(delivered))
  }

  if @is_negated { flow.negated() } else { flow }
}

test "however a level was carried, its value can't be added to any of its gains" (legs: [Leg; 3]) {
  var level = Level<Liters>(Amount(100), month(1).start, "tank"), gains = List<Flow<Euros>>()
  for at, leg in legs {
    gains.push(level.revaluation(leg.flow(at + 1), oil()))
    level = level.after(leg.flow(at + 1))
    level = level.with_ended(level.awaited)
  }

  for gain in gains {
    reserve = reserve_after(gain.during(months(1, 3)).with_zeros_for(["tank"]))
    expect level.priced(oil()).plus(reserve) fails :counted_twice_at("tank", _)
  }
}

test "nor can it be added to a priced flow that has carried it" (leg: Leg) {
  value = tank().after(leg.flow(2)).priced(oil())
  expect value.plus(reserve_after(leg.flow(2).priced(oil()))) fails :counted_twice_at(_, _)
}
