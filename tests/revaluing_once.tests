// A priced level has every gain until its moment in it, whether it was carried or priced first.
import stockflow { Amount, Flow, Level, Reconciliation }
import /src/helpers { Euros, Liters, carried, liters, month, oil, on, tank }

fn deliveries() -> Flow<Liters> { liters(20, month(2), "deliveries") }

fn gain() -> Flow<Euros> { tank(100, on(1, 2)).revaluation(deliveries(), oil()) }

fn carried_then_priced() -> Level<Euros> { tank(100, on(1, 2)).after(deliveries()).priced(oil()) }

fn priced_then_carried() -> Level<Euros> {
  tank(100, on(1, 2)).priced(oil()).after(deliveries().priced(oil()).plus(gain()))
}

test "a level that has a gain in it can't be added to that gain" {
  value = each(carried_then_priced(), priced_then_carried())
  expect value.amount() == Amount(360)
  expect value.plus(carried("reserve", gain())) fails :counted_twice_at("tank", _)
}

test "a level that was carried without its gain can" {
  value = tank(100, on(1, 2)).priced(oil()).after(deliveries().priced(oil()))
  total = value.plus(carried("reserve", gain()))
  expect value.amount() == Amount(260)
  expect total.amount() == Amount(360) and not total.is_estimated()
}

test "a level that has a gain in it can be added to that gain's negation" {
  total = carried_then_priced().plus(carried("reserve", gain().negated()))
  expect total.amount() == Amount(260) and not total.is_estimated()
  expect total.awaited == ["deliveries", "tank"]
}

test "the change from a level that has a gain in it can be added to that gain" {
  value = each(carried_then_priced(), priced_then_carried())
  closing = tank(110, on(1, 4)).priced(oil(march_price: "3"))
  flows = [deliveries().priced(oil()), gain(), value.change_to(closing)]
  expect flows[2].amount() == Amount(-30)
  expect Flow.sum(flows).amount() == Amount(130) and not Flow.sum(flows).is_estimated()
  expect Reconciliation.of(tank(100, on(1, 2)).priced(oil()), flows, closing).verdict() == :balanced
}
