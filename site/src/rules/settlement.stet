// Follows a flood's cost through a market, and records what each contract pays.
import ./contracts { CompanyId, Contract, Cover, promised }
import ./market { Company, Market, are_distinct, is_among, policyholders }
import ./money { Cents }

part settlement_proofs

pub data Payment { contract: Contract, owed: Cents, paid: Cents }

pub fn Payment.unpaid(self) -> Int { @owed - @paid }

pub data Settlement { flood: Cents, payments: List<Payment> }

// The loss that comes to a company, from the flood itself or from the contracts that it pays on.
pub fn Settlement.received(self, id: CompanyId) -> Int {
  claim result == loss_of(id, @flood, @payments)

  from_flood = if id == policyholders { @flood } else { 0 }
  from_flood + paid_by(id, @payments)
}

pub fn Settlement.passed_on(self, id: CompanyId) -> Int { paid_to(id, @payments) }

pub fn Settlement.kept(self, id: CompanyId) -> Int {
  claim result == left_with(id, @flood, @payments)

  @received(id) - @passed_on(id)
}

// The part of what a company keeps that its failed sellers should have paid.
pub fn Settlement.fell_back(self, id: CompanyId) -> Int { @claims_by(id).sum(it => it.unpaid()) }

// What a failed company owes and can't pay.
pub fn Settlement.unpaid_by(self, id: CompanyId) -> Int { @claims_on(id).sum(it => it.unpaid()) }

pub fn Settlement.claims_by(self, buyer: CompanyId) -> List<Payment> {
  @payments.filter(it => it.contract.buyer == buyer)
}

pub fn Settlement.claims_on(self, seller: CompanyId) -> List<Payment> {
  @payments.filter(it => it.contract.seller == seller)
}

fn paid_by(seller: CompanyId, payments: [Payment]) -> Int {
  payments.sum(it => if it.contract.seller == seller { it.paid } else { 0 })
}

fn paid_to(buyer: CompanyId, payments: [Payment]) -> Int {
  payments.sum(it => if it.contract.buyer == buyer { it.paid } else { 0 })
}

pub fn settle(market: Market, flood: Cents, failed: [CompanyId]) -> Settlement {
  claim never panics
  claim terminates

  // The amounts that are kept add up to the flood, and none is negative.
  claim market.companies.sum(it => left_with(it.id, flood, result.payments)) == flood
  claim every company in market.companies { left_with(company.id, flood, result.payments) >= 0 }

  // No contract pays beyond its limit.
  claim every payment in result.payments { is_within_limit(payment) }

  // A failed seller pays nothing, and any other pays in full.
  claim every payment in result.payments { is_honored_unless_failed(payment, failed) }

  // No part of the loss goes to a company that can't pay.
  claim every id in failed {
    id == policyholders or loss_of(id, flood, result.payments) == 0
  }

  // Each contract is claimed on once, for what it promises on all that its buyer receives.
  claim every company in market.companies {
    follows_terms(
      result.payments.filter(it => it.contract.buyer == company.id),
      market.covers[company.id],
      loss_of(company.id, flood, result.payments),
    )
  }

  var settlement = Settlement { flood, payments: [] }

  // Buyers come first, so all of a company's loss has arrived by its turn.
  for turn, company in market.companies {
    invariant settlement.flood == flood
    invariant every payment in settlement.payments {
      is_within_limit(payment)
        and is_honored_unless_failed(payment, failed)
        and is_among(payment.contract.buyer, market.companies[..turn])
        and is_among(payment.contract.seller, market.companies)
    }

    invariant every done in market.companies[..turn] {
      is_settled(done.id, market, flood, settlement.payments)
    }

    proof loss_is_within_flood(market, turn, flood, settlement.payments)
    claims = claim_on(market.covers[company.id], settlement.received(company.id), failed)
    proof turn_settles(market, turn, flood, settlement.payments, claims)
    settlement.payments.append(claims)
  }

  proof nothing_is_lost(market.companies, flood, settlement.payments)
  settlement
}

fn claim_on(cover: Cover, loss: Cents, failed: [CompanyId]) -> List<Payment> {
  claim follows_terms(result, cover, loss) and result.sum(it => it.paid) <= loss
  claim every payment in result {
    is_within_limit(payment) and is_honored_unless_failed(payment, failed)
  }

  amounts = cover.owed(loss)
  var payments = List<Payment>()
  for at, contract in cover.contracts {
    invariant payments.sum(it => it.paid) <= amounts[..at].sum()

    owed = amounts[at]
    payments.push(Payment {
      contract,
      owed,
      paid: if failed.has(contract.seller) { 0 } else { owed },
    })
  }

  payments
}

pub spec fn loss_of(id: CompanyId, flood: Int, payments: [Payment]) -> Int {
  from_flood = if id == policyholders { flood } else { 0 }
  from_flood + payments.sum(it => if it.contract.seller == id { it.paid } else { 0 })
}

pub spec fn left_with(id: CompanyId, flood: Int, payments: [Payment]) -> Int {
  loss_of(id, flood, payments)
    - payments.sum(it => if it.contract.buyer == id { it.paid } else { 0 })
}

pub spec fn is_within_limit(payment: Payment) -> Bool {
  match payment.contract.terms {
    :slice(slice) => payment.paid <= slice.to - slice.from
    :share(share) => if share.limit is some(limit) { payment.paid <= limit } else { true }
  }
}

pub spec fn is_honored_unless_failed(payment: Payment, failed: [CompanyId]) -> Bool {
  payment.paid == if failed.has(payment.contract.seller) { 0 } else { payment.owed }
}

pub spec fn follows_terms(claims: [Payment], cover: Cover, loss: Int) -> Bool {
  claims.size == cover.contracts.size and every at, contract in cover.contracts {
    claims[at].contract == contract
      and claims[at].owed == promised(contract.terms, loss, cover.contracts)
  }
}
