// A priced level has every gain until its moment in it, whether it was carried or priced first.
import stockflow { Amount, Flow, Level, Reconciliation }
import /src/helpers { Euros, Liters, carried, liters, month, months, oil, on, tank }

fn deliveries() -> Flow<Liters> { liters(20, month(2), "deliveries") }

fn gain() -> Flow<Euros> { tank(100, on(1, 2)).revaluation(deliveries(), oil()) }

fn carried_then_priced() -> Level<Euros> { tank(100, on(1, 2)).after(deliveries()).priced(oil()) }

fn priced_then_carried() -> Level<Euros> {
  tank(100, on(1, 2)).priced(oil()).after(deliveries().priced(oil()).plus(gain()))
}

test "a level that has a gain in it can't be added to that gain" {
  value = each(carried_then_priced(), priced_then_carried())
  expect value.amount() == Amount(360)
  expect value.plus(carried("reserve", gain())) fails :counted_twice_at("tank", _)
}

test "a level that was carried without its gain can" {
  value = tank(100, on(1, 2)).priced(oil()).after(deliveries().priced(oil()))
  total = value.plus(carried("reserve", gain()))
  expect value.amount() == Amount(260)
  expect total.amount() == Amount(360) and not total.is_estimated()
}

test "a level that has a gain in it can be added to that gain's negation" {
  total = carried_then_priced().plus(carried("reserve", gain().negated()))
  expect total.amount() == Amount(260) and not total.is_estimated()
  expect total.awaited == ["deliveries", "tank"]
}

test "the change from a level that has a gain in it can be added to that gain" {
  value = each(carried_then_priced(), priced_then_carried())
  closing = tank(110, on(1, 4)).priced(oil(march_price: "3"))
  flows = [deliveries().priced(oil()), gain(), value.change_to(closing)]
  expect flows[2].amount() == Amount(-30)
  expect Flow.sum(flows).amount() == Amount(130) and not Flow.sum(flows).is_estimated()
  expect Reconciliation.of(tank(100, on(1, 2)).priced(oil()), flows, closing).verdict() == :balanced
}

type Carrier = deliveries | own_change | piece_of_change | change_to_carried

data Leg { carrier: Carrier, is_negated: Bool }

fn Leg.flow(self, number: Int) -> Flow<Liters> {
  (start, end) = (month(number).start, month(number).end)
  opening = tank(7, start)
  delivered = liters(20, month(number), "deliveries")
  flow = match @carrier {
    :deliveries => delivered
    :own_change => opening.change_to(tank(9, end))
    :piece_of_change => { opening.change_to(tank(9, end + 24h)).during(month(number)) }
    :change_to_carried => opening.change_to(opening.after(delivered))
  }

  if @is_negated { flow.negated() } else { flow }
}

test "however a level was carried, its value can't be added to any of its gains" (legs: [Leg; 3]) {
  tariff = oil(march_price: "3")
  var level = tank(100, on(1, 1)), gains = List<Flow<Euros>>()
  for at, leg in legs {
    gains.push(level.revaluation(leg.flow(at + 1), tariff))
    level = level.after(leg.flow(at + 1))
    level = level.with_ended(level.awaited)
  }

  for gain in gains {
    reserve = carried("reserve", gain.during(months(1, 3)).with_zeros_for(["tank"]))
    expect level.priced(tariff).plus(reserve) fails :counted_twice_at("tank", _)
  }
}

test "nor can it be added to a priced flow that has carried it" (leg: Leg) {
  value = tank(100, on(1, 2)).after(leg.flow(2)).priced(oil())
  expect value.plus(carried("reserve", leg.flow(2).priced(oil()))) fails :counted_twice_at(_, _)
}
