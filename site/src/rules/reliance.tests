import ./fixtures { Offer, Party, Small, disaster_from, market_from, market_of, percentage, slice }
import ./market { Market }
import ./settlement { settle }
import ./money
import ./market

test "reliance is shared out in proportion, through every intermediary" {
  market = market_of([
    (0, 1, percentage(6000)),
    (0, 2, percentage(2000)),
    (1, 3, percentage(5000)),
    (2, 3, percentage(5000)),
    (3, 4, slice(200, 900)),
    (4, 5, percentage(4000)),
  ])
  expect reliance_on(5, settle(market, 1000, [])).dependents == [
    Dependent { id: 4, amount: 80, through: [], has_other_routes: false },
    Dependent { id: 3, amount: 80, through: [4], has_other_routes: false },
    Dependent { id: 2, amount: 20, through: [3, 4], has_other_routes: false },
    Dependent { id: 1, amount: 60, through: [3, 4], has_other_routes: false },
    Dependent { id: 0, amount: 80, through: [1, 3, 4], has_other_routes: true },
  ]
}

fn count_routes(from: CompanyId, to: CompanyId, market: market.Market) -> Int {
  if from == to { return 1 }
  sellers = market.companies.filter(
    seller => market.contracts.any(it => it.buyer == from and it.seller == seller.id)
  )
  sellers.sum(it => count_routes(it.id, to, market))
}

test "everyone with a route is found, and no cent is invented" (
  offers: List<Offer>,
  flood: Small,
  target: Party,
) {
  insurance = Offer { buyer: 0, seller: 1, rate: 9000, from: 0, limit: none }
  market = market_from([insurance] + offers)
  settlement = settle(market, flood, [])
  reliance = reliance_on(target, settlement)
  for company in market.companies.filter(it => it.id != target) {
    routes = count_routes(company.id, target, market)
    found = reliance.dependents.first_where(it => it.id == company.id)
    expect (found is not none) == (routes > 0)
    expect (found?.has_other_routes == true) == (routes > 1)
    if company.id == 0 { expect (found?.amount else 0) == settlement.received(target) }
  }

  for payment in settlement.payments {
    expect 0 <= (reliance.strands.get(payment.contract.id) else 0) <= payment.paid
  }
}

test "the largest flood is traced to the cent" {
  market = market_of([
    (0, 1, percentage(3333)),
    (0, 2, percentage(6667)),
    (1, 3, percentage(10_000)),
    (2, 3, percentage(10_000)),
    (3, 4, slice(1, money.max_cents)),
  ])

  // All but a cent gets there. Company 1's exact part ends in .6667 of a cent, so it rounds up.
  reliance = reliance_on(4, settle(market, money.max_cents, []))
  expect reliance.dependents.map(it => (it.id, it.amount)) == [
    (3, 99_999_999_999_999), (2, 66_669_999_999_999), (1, 33_330_000_000_000),
    (0, 99_999_999_999_999),
  ]
}

test "two contracts with one seller are one route, and both count" {
  market = market_of([(0, 1, percentage(1000)), (0, 1, slice(900, 1000))])
  expect reliance_on(1, settle(market, 1000, [])).dependents
    == [Dependent { id: 0, amount: 190, through: [], has_other_routes: false }]
}

// This model works forward, and doesn't round: the part of a company's loss that gets to `target`.
fn model_part(id: CompanyId, target: CompanyId, settlement: Settlement) -> F64 {
  if id == target { return 1.0 }
  paying = settlement.payments.filter(it => it.contract.buyer == id and it.paid > 0)
  paying.sum(
    it => F64(it.paid) / F64(settlement.received(id))
      * model_part(it.contract.seller, target, settlement)
  )
}

test "matches a slow model, in deep markets with any flood and failures" (seed: u32) {
  disaster = disaster_from(seed)
  market = disaster.market
  settlement = settle(market, disaster.flood, disaster.failed)
  for target in market.companies.map(it => it.id) {
    reliance = reliance_on(target, settlement)
    linked = market.companies
      .map(it => it.id)
      .filter(id => id != target and count_routes(id, target, market) > 0)
    expect reliance.dependents.map(it => it.id) == linked.reversed()
    for dependent in reliance.dependents {
      expect dependent.has_other_routes == (count_routes(dependent.id, target, market) > 1)

      // Each strand is rounded once, by less than a cent.
      exact = F64(settlement.received(dependent.id)) * model_part(dependent.id, target, settlement)
      expect (F64(dependent.amount) - exact).abs() < F64(reliance.strands.size)
      if dependent.id == 0 { expect dependent.amount == settlement.received(target) }

      route = [dependent.id] + dependent.through + [target]
      for step in 1..route.size {
        leads =
          market.contracts.filter(it => it.buyer == route[step - 1] and reliance.strands.has(it.id))
        largest = leads.map(it => reliance.strands[it.id]).max()
        expect leads.any(it => it.seller == route[step] and reliance.strands[it.id] == largest)
      }
    }
  }
}

test "the generated markets carry large sums down long routes" {
  deep = List.filled_by(50, seed => disaster_from(u32(seed))).count(it => {
    last = it.market.companies[it.market.companies.size - 1]
    reliance = reliance_on(last.id, settle(it.market, it.flood, it.failed))
    reliance.dependents.any(far => far.through.size >= 4 and far.amount > money.million)
  })

  expect deep >= 5
}
