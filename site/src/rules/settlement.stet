// Follows a flood's cost through a market, and records what each contract pays.
import ./contracts { CompanyId, Contract, Cover, promised }
import ./market { Company, Market, are_distinct, is_among, policyholders }
import ./money { Cents }

part settlement_proofs

pub data Payment { contract: Contract, owed: Cents, paid: Cents }

pub fn Payment.unpaid(self) -> Int { @owed - @paid }

// Only `settle` makes one, so every settlement on the page keeps these claims.
pub type Settlement {
  pub readonly flood: Cents,
  pub readonly companies: List<Company>,
  pub readonly payments: List<Payment>,
}
  claim are_distinct(@companies) and is_among(policyholders, @companies)
  claim every payment in @payments {
    payment.paid <= payment.owed
      and is_among(payment.contract.buyer, @companies)
      and is_among(payment.contract.seller, @companies)
      and payment.contract.seller != policyholders
  }
  claim @payments.all_distinct(it => it.contract.id)
  claim are_buyers_first(@companies, @payments)
  // Nobody is owed more than reaches it, and no more than the flood reaches anyone.
  claim every id: CompanyId {
    owed_to(id, @payments) <= loss_of(id, @flood, @payments) <= @flood
  }

// The loss that comes to a company, from the flood itself or from the contracts that it pays on.
pub fn Settlement.received(self, id: CompanyId) -> Int {
  claim result == loss_of(id, @flood, @payments)
  claim never panics

  prove loss_of(id, @flood, @payments) <= @flood
  arrived_at(id, @flood, @payments)
}

pub fn Settlement.passed_on(self, id: CompanyId) -> Int {
  claim result == loss_of(id, @flood, @payments) - left_with(id, @flood, @payments)
  claim never panics

  proof denied_is_kept(self, id)
  @payments.sum(it => if it.contract.buyer == id { it.paid } else { 0 })
}

pub fn Settlement.kept(self, id: CompanyId) -> Int {
  claim result == left_with(id, @flood, @payments)
  claim never panics

  @received(id) - @passed_on(id)
}

// The part of what a company keeps that its failed sellers should have paid.
pub fn Settlement.fell_back(self, id: CompanyId) -> Int {
  claim result == denied_to(id, @payments)
  claim 0 <= result <= left_with(id, @flood, @payments)
  claim never panics

  proof denied_is_kept(self, id)
  @payments.sum(it => if it.contract.buyer == id { it.unpaid() } else { 0 })
}

// What a failed company owes and can't pay.
pub fn Settlement.unpaid_by(self, id: CompanyId) -> Int {
  claim result == denied_by(id, @payments)
  claim never panics

  proof all_that_is_unpaid_falls_back(self)
  prove denied_by(id, @payments) <= @payments.sum(it => it.owed - it.paid)
  @payments.sum(it => if it.contract.seller == id { it.unpaid() } else { 0 })
}

// What all the failed companies together can't pay.
pub fn Settlement.unpaid(self) -> Int {
  claim result == @companies.sum(it => denied_by(it.id, @payments))

  // Just that much falls back, so no cent of it is dropped or counted twice.
  claim result == @companies.sum(it => denied_to(it.id, @payments))
  claim never panics

  proof all_that_is_unpaid_falls_back(self)
  @payments.sum(it => it.unpaid())
}

pub data Fallback { buyer: Company, amount: Int }

// The buyers that one seller's share falls back on.
pub fn Settlement.fallout(self, seller: CompanyId) -> List<Fallback> {
  spec claims = @payments.filter(it => it.contract.seller == seller)
  claim result.map(it => it.buyer) == @companies.filter(it => denied_to(it.id, claims) > 0)
  claim every fallback in result { fallback.amount == denied_to(fallback.buyer.id, claims) }

  // Between them, the buyers are told of every cent that it doesn't pay.
  claim result.sum(it => it.amount) == denied_by(seller, @payments)

  unmet = @claims_on(seller)
  var fallbacks = List<Fallback>()
  for at, buyer in @companies {
    invariant fallbacks.sum(it => it.amount) == @companies[..at].sum(it => denied_to(it.id, claims))

    amount = unmet.sum(it => if it.contract.buyer == buyer.id { it.unpaid() } else { 0 })
    if amount > 0 { fallbacks.push(Fallback { buyer, amount }) }
  }

  proof denied_once(@companies, claims)
  fallbacks
}

pub fn Settlement.claims_by(self, buyer: CompanyId) -> List<Payment> {
  @payments.filter(it => it.contract.buyer == buyer)
}

pub fn Settlement.claims_on(self, seller: CompanyId) -> List<Payment> {
  @payments.filter(it => it.contract.seller == seller)
}

fn arrived_at(id: CompanyId, flood: Cents, payments: [Payment]) -> Int {
  from_flood = if id == policyholders { flood } else { 0 }
  from_flood + payments.sum(it => if it.contract.seller == id { it.paid } else { 0 })
}

pub fn settle(market: Market, flood: Cents, failed: [CompanyId]) -> Settlement {
  claim never panics
  claim terminates
  claim result.flood == flood and result.companies == market.companies

  // The amounts that are kept add up to the flood, and none is negative.
  claim market.companies.sum(it => left_with(it.id, flood, result.payments)) == flood
  claim every company in market.companies { left_with(company.id, flood, result.payments) >= 0 }

  // No contract pays beyond its limit.
  claim every payment in result.payments { is_within_limit(payment) }

  // A failed seller pays nothing, and any other pays in full.
  claim every payment in result.payments { is_honored_unless_failed(payment, failed) }

  // No part of the loss goes to a company that can't pay.
  claim every id in failed {
    id == policyholders or loss_of(id, flood, result.payments) == 0
  }

  // What falls back on a company is all that its failed sellers owe it, and nothing else.
  claim every id: CompanyId {
    denied_to(id, result.payments)
      == result.payments.sum(it => if it.contract.buyer == id and failed.has(it.contract.seller) {
        it.owed
      } else {
        0
      })
  }

  // Each contract is claimed on once, for what it promises on all that its buyer receives.
  claim every company in market.companies {
    follows_terms(
      result.payments.filter(it => it.contract.buyer == company.id),
      market.covers[company.id],
      loss_of(company.id, flood, result.payments),
    )
  }

  // No contract is left out, and nothing is paid without one.
  claim every contract in market.contracts { result.payments.any(it => it.contract == contract) }
  claim every payment in result.payments { is_as_promised(payment, market, flood, result.payments) }

  var payments = List<Payment>()

  // Buyers come first, so all of a company's loss has arrived by its turn.
  for turn, company in market.companies {
    invariant every payment in payments {
      is_within_limit(payment)
        and is_honored_unless_failed(payment, failed)
        and is_among(payment.contract.buyer, market.companies[..turn])
        and is_among(payment.contract.seller, market.companies)
        and market.contracts.has(payment.contract)
    }

    invariant every done in market.companies[..turn] {
      is_settled(done.id, market, flood, payments)
    }

    invariant payments.all_distinct(it => it.contract.id)

    proof loss_is_within_flood(market, turn, flood, payments)
    claims = claim_on(market.covers[company.id], arrived_at(company.id, flood, payments), failed)
    proof turn_settles(market, turn, flood, payments, claims)
    proof claims_are_new(market, turn, payments, claims)
    payments.append(claims)
  }

  proof nothing_is_lost(market.companies, flood, payments)
  proof contracts_are_settled(market, flood, payments)
  proof buyers_come_first(market, payments)
  Settlement { flood, companies: market.companies, payments }
}

fn claim_on(cover: Cover, loss: Cents, failed: [CompanyId]) -> List<Payment> {
  claim follows_terms(result, cover, loss) and result.sum(it => it.owed) <= loss
  claim every payment in result {
    is_within_limit(payment) and is_honored_unless_failed(payment, failed)
  }

  amounts = cover.owed(loss)
  var payments = List<Payment>()
  for at, contract in cover.contracts {
    invariant payments.sum(it => it.owed) == amounts[..at].sum()

    owed = amounts[at]
    payments.push(Payment {
      contract,
      owed,
      paid: if failed.has(contract.seller) { 0 } else { owed },
    })
  }

  payments
}

pub spec fn loss_of(id: CompanyId, flood: Int, payments: [Payment]) -> Int {
  from_flood = if id == policyholders { flood } else { 0 }
  from_flood + payments.sum(it => if it.contract.seller == id { it.paid } else { 0 })
}

pub spec fn left_with(id: CompanyId, flood: Int, payments: [Payment]) -> Int {
  loss_of(id, flood, payments)
    - payments.sum(it => if it.contract.buyer == id { it.paid } else { 0 })
}

pub spec fn owed_to(buyer: CompanyId, payments: [Payment]) -> Int {
  payments.sum(it => if it.contract.buyer == buyer { it.owed } else { 0 })
}

pub spec fn denied_to(buyer: CompanyId, payments: [Payment]) -> Int {
  payments.sum(it => if it.contract.buyer == buyer { it.owed - it.paid } else { 0 })
}

pub spec fn denied_by(seller: CompanyId, payments: [Payment]) -> Int {
  payments.sum(it => if it.contract.seller == seller { it.owed - it.paid } else { 0 })
}

pub spec fn is_within_limit(payment: Payment) -> Bool {
  match payment.contract.terms {
    :slice(slice) => payment.paid <= (slice.to - slice.from) * (slice.rate else 10_000) / 10_000
    :percentage(percentage) => if percentage.limit is some(limit) {
      payment.paid <= limit
    } else {
      true
    }
  }
}

pub spec fn is_honored_unless_failed(payment: Payment, failed: [CompanyId]) -> Bool {
  payment.paid == if failed.has(payment.contract.seller) { 0 } else { payment.owed }
}

pub spec fn follows_terms(claims: [Payment], cover: Cover, loss: Int) -> Bool {
  claims.size == cover.contracts.size and every at, contract in cover.contracts {
    claims[at].contract == contract and claims[at].owed == promised(contract, loss, cover.contracts)
  }
}

pub spec fn is_as_promised(payment: Payment, market: Market, flood: Int, all: [Payment]) -> Bool {
  contract = payment.contract
  cover = market.contracts.filter(it => it.buyer == contract.buyer)
  market.contracts.has(contract)
    and payment.owed == promised(contract, loss_of(contract.buyer, flood, all), cover)
}

pub spec fn are_buyers_first(companies: [Company], payments: [Payment]) -> Bool {
  every payment in payments {
    every from, buyer in companies {
      every to, seller in companies {
        if payment.contract.buyer == buyer.id and payment.contract.seller == seller.id { from < to }
      }
    }
  }
}
