import ./fixtures {
  Offer, Party, Small, crowded_market, crowded_offers, market_from, market_of, percentage, slice,
}

// The policyholders insure 80% with 1. It buys a slice from 2, which shares half with 3.
fn down_the_chain(flood: Cents, failed: [CompanyId]) -> Settlement {
  settle(
    market_of([(2, 3, percentage(5000)), (1, 2, slice(100, 700)), (0, 1, percentage(8000))]),
    flood,
    failed,
  )
}

fn kept(settlement: Settlement) -> List<Int> { List.filled_by(4, id => settlement.kept(id)) }

test "a loss is passed down a chain" {
  expect kept(down_the_chain(1000, [])) == [200, 200, 300, 300]
  expect kept(down_the_chain(100, [])) == [20, 80, 0, 0]
  expect kept(down_the_chain(0, [])) == [0, 0, 0, 0]
}

test "a failed company's share falls back on its buyer" {
  settlement = down_the_chain(1000, [3])
  expect kept(settlement) == [200, 200, 600, 0]
  expect List.filled_by(4, id => settlement.fell_back(id)) == [0, 0, 300, 0]
}

test "what falls back is added up over contracts, sellers and buyers" {
  market = market_of([
    (0, 1, percentage(5000)),
    (0, 2, percentage(1000)),
    (1, 2, slice(400, 430)),
    (1, 2, slice(430, 900)),
    (1, 3, percentage(1000)),
    (1, 4, percentage(2000)),
  ])
  settlement = settle(market, 1000, [2, 3])
  expect List.filled_by(5, id => settlement.fell_back(id)) == [100, 140, 0, 0, 0]
  expect List.filled_by(5, id => settlement.unpaid_by(id)) == [0, 0, 200, 40, 0]
  expect settlement.unpaid() == 240
  expect settlement.fallout(2).map(it => (it.buyer.id, it.amount)) == [(0, 100), (1, 100)]
  expect settlement.fallout(3).map(it => (it.buyer.id, it.amount)) == [(1, 40)]
  expect settlement.fallout(4).is_empty()

  // The percentage that's still good doesn't pick up any of it.
  expect (settlement.kept(1), settlement.kept(4)) == (420, 80)
}

test "a failed company has nothing to claim from its own cover" {
  expect kept(down_the_chain(1000, [2])) == [200, 800, 0, 0]
  expect kept(down_the_chain(1000, [2, 3])) == [200, 800, 0, 0]
}

test "a failed insurer's share falls back on the policyholders" {
  expect kept(down_the_chain(1000, [1])) == [1000, 0, 0, 0]
}

test "a slice applies to everything that reaches its buyer, by any route" {
  market = market_of([
    (2, 3, slice(500, 900)), (0, 2, percentage(4000)), (0, 1, percentage(6000)),
    (1, 2, percentage(5000)),
  ])
  expect kept(settle(market, 1000, [])) == [0, 300, 500, 200]
}

// This model works backward from each company, with no tiers, and counts a loss a cent at a time.
fn model_loss(id: CompanyId, all: [Contract], flood: Int, failed: [CompanyId]) -> Int {
  if id == 0 { return flood }
  all.filter(it => it.seller == id).sum(it => model_paid(it, all, flood, failed))
}

fn model_paid(contract: Contract, all: [Contract], flood: Int, failed: [CompanyId]) -> Int {
  if failed.has(contract.seller) { return 0 }
  model_owed(
    contract,
    all.filter(it => it.buyer == contract.buyer),
    model_loss(contract.buyer, all, flood, failed),
  )
}

fn model_owed(contract: Contract, cover: [Contract], loss: Int) -> Int {
  var debts = List<(Int, Int)>()
  for next in cover.sorted_by(model_step) {
    seen = loss - debts.sum(((step, debt)) => if step < model_step(next) { debt } else { 0 })
    var owed = List.filled_by(seen, cent => taken_of(cent, next)).sum() / 10_000
    if next.terms is :percentage(terms) and terms.limit is some(limit) { owed = min(owed, limit) }
    if next == contract { return owed }
    debts.push((model_step(next), owed))
  }

  panic("a contract is part of its buyer's cover")
}

fn model_step(contract: Contract) -> Int {
  match (contract.step, contract.terms) {
    (some(step), _) => step
    (none, :slice(_)) => 1
    (none, :percentage(_)) => 2
  }
}

// In hundredths of a percent.
fn taken_of(cent: Int, contract: Contract) -> Int {
  match contract.terms {
    :percentage(terms) => terms.rate
    :slice(layer) if layer.from <= cent < layer.to => layer.rate else 10_000
    :slice(_) => 0
  }
}

test "matches a slow model" (offers: List<Offer>, flood: Small, casualties: (Party?, Party?)) {
  insurance = Offer { buyer: 0, seller: 1, rate: 9000, from: 0, limit: none }
  market = market_from([insurance] + offers)
  failed = [casualties.0, casualties.1].filter_map(it => it.map(id => Int(id)))
  settlement = settle(market, flood, failed)
  expect settlement.payments.size == market.contracts.size
  for payment in settlement.payments {
    expect payment.paid == model_paid(payment.contract, market.contracts, flood, failed)
  }

  expect market.companies.sum(it => settlement.kept(it.id)) == flood
}

test "matches the slow model on a crowded program" (seed: u32, flood: u8, casualty: Party) {
  market = crowded_market(seed)
  for payment in settle(market, flood, [casualty]).payments {
    expect payment.owed == model_owed(payment.contract, market.contracts, flood)
    expect payment.paid == model_paid(payment.contract, market.contracts, flood, [casualty])
  }
}

// Tries every cent of every step, in order.
fn model_excess(cover: [Contract]) -> (Int, Int, Int)? {
  for step in 1..=9 {
    together = cover.filter(it => model_step(it) == step)
    for cent in 0..100 {
      total = together.sum(it => taken_of(cent, it))
      if total > 10_000 { return (step, cent, total) }
    }
  }

  none
}

test "too much cover is refused just where the slow model first finds it" (seed: u32) {
  var accepted = List<Contract>()
  for offer in crowded_offers(seed) {
    expected = model_excess(accepted + [offer])
    _ = Cover.of(0, accepted + [offer]) catch excess {
      expect expected == some((Int(excess.step), Int(excess.from), excess.rate))
      continue
    }

    expect expected is none
    accepted.push(offer)
  }
}
