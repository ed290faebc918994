import ./checked { Checked }
import ./fixtures { crowded_market, disaster_from, market_of, percentage, scenario_of }
import ./market { Market, policyholders }
import ./settlement { settle }

fn scale_after(flood: Cents) -> Cents {
  var scenario = Scenario { flood: 500_000, scale: 1_000_000, companies: [] }
  scenario.set_flood(flood)
  scenario.scale
}

test "the scale follows a flood only when that leaves its range" {
  expect scale_after(each(0, 50_000, 1_000_000)) == 1_000_000
  expect scale_after(1_000_001) == 5_000_000
  expect scale_after(9_000) == 20_000
  expect scale_after(1) == 1000
  expect scale_after(max_cents) == max_cents
}

test "swapping two steps never makes too much cover" (seed: u32, one: Step, other: Step) {
  var scenario = scenario_of(crowded_market(seed))
  scenario.swap_steps(0, one, other)
  expect Market.of(scenario.companies, scenario.contracts).contracts == scenario.contracts
}

// Everyone whose cover leads to this company, found the slow way.
fn buyers_behind(seller: CompanyId, contracts: [Contract]) -> Set<CompanyId> {
  var found = Set<CompanyId>()
  for _ in contracts {
    for it in contracts {
      if it.seller == seller or found.has(it.seller) { found.add(it.buyer) }
    }
  }

  found
}

test "a book can go to any company that doesn't rely on its seller" (seed: u32, pick: u8) {
  disaster = disaster_from(seed)
  before = scenario_of(disaster.market, failed: disaster.failed)
  sold = before.contracts[pick % before.contracts.size]
  seller = disaster.market.company(sold.seller) else panic("a seller is in its market")
  reliant = buyers_behind(seller.id, before.contracts)
  for successor in before.companies.filter(it => it.id != policyholders and it != seller) {
    var after = copy before
    _ = after.hand_over(seller, successor.id)
    if reliant.has(successor.id) {
      expect Checked.of(after) fails Refusal.circular(_)
    } else {
      expect Checked.of(after).market.contracts.all(it => it.seller != seller.id)
    }
  }
}

test "no buyer loses by a handover, in shared layers or in steps" (seed: u32, flood: u8) {
  before = crowded_market(seed)
  var scenario = scenario_of(before)
  seller = before.company(before.contracts[0].seller) else panic("a seller is in its market")
  successor = seller.id % 5 + 1
  _ = scenario.hand_over(seller, successor)

  (was, now) = (settle(before, flood, []), settle(Checked.of(scenario).market, flood, []))
  expect now.kept(policyholders) == was.kept(policyholders) and now.received(seller.id) == 0
  expect now.received(successor) == was.received(successor) + was.received(seller.id)
}

test "a handover is refused if its seller has changed, or has no book" {
  market = market_of([(0, 1, percentage(5000))])
  var scenario = scenario_of(market)
  seller = each(Company { id: 1, name: "Renamed" }, Company { id: 2, name: "Company 2" })
  expect scenario.hand_over(seller, 3) fails Refusal.outdated
  expect scenario == scenario_of(market)
}
