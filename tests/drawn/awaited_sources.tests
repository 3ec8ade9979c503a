// A level misses each figure that an office leaves out, whatever the offices send in.
import stockflow { Amount, Flow, Level, Reconciliation }
import /src/helpers { People, month, monthly, reading }

// What an office sends in for a month. A late one is named in the month's flow, with no figure.
type Report = nothing | late | figure(i8) | filled_zero
const offices: List<Text> = ["Berlin", "Oslo", "Paris"]

fn flows_from(reports: [Report], number: Int) -> List<Flow<People>> {
  var flows = List<Flow<People>>()
  for at, report in reports {
    late = monthly(1, 12, offices[at]).during(month(number))
    match report {
      :nothing => {}
      :late => flows.push(late)
      :figure(amount) => flows.push(monthly(amount, number, offices[at]))
      :filled_zero => flows.push(late.with_zeros_for([offices[at]]))
    }
  }

  flows
}

// However the level gets to each month, it misses just what the sum of its flows so far does.
test "a level is told of each figure that's missing" (months: [[Report; 3]; 5], joins: [Bool; 5]) {
  var level = reading(100, 1, "staff"), so_far = List<Flow<People>>()
  for at, reports in months {
    number = at + 1
    if joins[at] { level = reading(1, number, "team {number}").plus(level) }
    flows = flows_from(reports, number) + [monthly(0, number, "Head office")]
    flow = Flow.sum(flows)
    so_far.push(flow)
    missing = Flow.sum(so_far).during(month(number)).gaps()

    amount = level.amount().plus(flow.known_amount())
    closing = Level.sum(level.stocks.map(stock => {
      Level<People>(if stock == "staff" { amount } else { Amount(0) }, month(number).end, stock)
    }))

    check = Reconciliation.of(level, flows, closing)
    expect check.flow.gaps() == missing
    expect check.verdict() == if missing.is_empty() { :balanced } else { :unconfirmed }
    expect Reconciliation.of_each([level, closing], flows) == [check]

    if not missing.is_empty() {
      expect level.after(flow) fails :gaps(gaps) and gaps == missing
    }

    level = level.after(Flow.sum(so_far).during(month(number)).with_zeros_for(offices))
    expect level.amount() == amount
  }
}
