import ./fixtures { Offer, Party, Small, market_from, market_of, share, slice }
import ./settlement { settle }

test "reliance is shared out in proportion, through every intermediary" {
  market = market_of([
    (0, 1, share(6000)),
    (0, 2, share(2000)),
    (1, 3, share(5000)),
    (2, 3, share(5000)),
    (3, 4, slice(200, 900)),
    (4, 5, share(4000)),
  ])
  expect reliance_on(5, market, settle(market, 1000, [])).dependents == [
    Dependent { id: 4, amount: 80, through: [], has_other_routes: false },
    Dependent { id: 3, amount: 80, through: [4], has_other_routes: false },
    Dependent { id: 2, amount: 20, through: [3, 4], has_other_routes: false },
    Dependent { id: 1, amount: 60, through: [3, 4], has_other_routes: false },
    Dependent { id: 0, amount: 80, through: [1, 3, 4], has_other_routes: true },
  ]
}

fn count_routes(from: CompanyId, to: CompanyId, market: Market) -> Int {
  if from == to { return 1 }
  sellers = market.companies.filter(
    seller => market.contracts.any(it => it.buyer == from and it.seller == seller.id)
  )
  sellers.sum(it => count_routes(it.id, to, market))
}

test "everyone with a route is found, and no cent is invented" (
  offers: List<Offer>,
  flood: Small,
  target: Party,
) {
  insurance = Offer { buyer: 0, seller: 1, rate: 9000, from: 0, limit: none }
  market = market_from([insurance] + offers)
  settlement = settle(market, flood, [])
  reliance = reliance_on(target, market, settlement)
  for company in market.companies.filter(it => it.id != target) {
    routes = count_routes(company.id, target, market)
    found = reliance.dependents.first_where(it => it.id == company.id)
    expect (found is not none) == (routes > 0)
    expect (found?.has_other_routes == true) == (routes > 1)
    if company.id == 0 { expect (found?.amount else 0) == settlement.received(target) }
  }

  for payment in settlement.payments {
    expect 0 <= (reliance.strands.get(payment.contract.id) else 0) <= payment.paid
  }
}
