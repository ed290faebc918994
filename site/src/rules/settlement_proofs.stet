part of settlement

// A company has claimed on all its cover, and is owed no more than it received.
spec fn is_settled(id: CompanyId, market: Market, flood: Int, payments: [Payment]) -> Bool {
  claims = payments.filter(it => it.contract.buyer == id)
  left_with(id, flood, payments) >= 0
    and owed_to(id, payments) <= loss_of(id, flood, payments) <= flood
    and market.covers.get(id) is some(cover)
    and follows_terms(claims, cover, loss_of(id, flood, payments))
}

// A company holds all its loss until its turn. Nobody holds less than nothing, and what they hold
// adds up to the flood, so that loss can't be more than the flood.
proof fn loss_is_within_flood(market: Market, turn: Int, flood: Cents, payments: [Payment]) {
  require 0 <= turn < market.companies.size
  require every payment in payments {
    is_among(payment.contract.buyer, market.companies[..turn])
      and is_among(payment.contract.seller, market.companies)
  }

  require every done in market.companies[..turn] { left_with(done.id, flood, payments) >= 0 }
  claim loss_of(market.companies[turn].id, flood, payments) <= flood

  nothing_is_lost(market.companies, flood, payments)
  prove every at in turn..market.companies.size {
    left_with(market.companies[at].id, flood, payments)
      == loss_of(market.companies[at].id, flood, payments)
  }
}

// A company's claims settle it, and leave the companies before it as they were.
proof fn turn_settles(
  market: Market,
  turn: Int,
  flood: Cents,
  payments: [Payment],
  claims: [Payment],
) {
  require 0 <= turn < market.companies.size

  spec id = market.companies[turn].id

  require every payment in payments { is_among(payment.contract.buyer, market.companies[..turn]) }
  require every done in market.companies[..turn] { is_settled(done.id, market, flood, payments) }
  require follows_terms(claims, market.covers[id], loss_of(id, flood, payments))
  require claims.sum(it => it.owed) <= loss_of(id, flood, payments) <= flood
  require every payment in claims { payment.paid <= payment.owed }

  claim every done in market.companies[..turn + 1] {
    is_settled(done.id, market, flood, payments + claims)
  }

  prove every payment in claims {
    payment.contract.buyer == id and market.contracts.has(payment.contract)
  }

  own_claims_settle(id, market, flood, payments, claims)
  prove every done in market.companies[..turn] {
    is_settled(done.id, market, flood, payments + claims)
  } by {
    bystander_stays_settled(done.id, market, flood, payments, claims)
  }
}

proof fn own_claims_settle(
  id: CompanyId,
  market: Market,
  flood: Cents,
  payments: [Payment],
  claims: [Payment],
) {
  require every payment in payments { payment.contract.buyer != id }
  require every payment in claims {
    payment.contract.buyer == id and payment.contract.seller != id
  }

  require market.covers.get(id) is some(cover)
    and follows_terms(claims, cover, loss_of(id, flood, payments))
  require claims.sum(it => it.owed) <= loss_of(id, flood, payments) <= flood
  require every payment in claims { payment.paid <= payment.owed }
  claim is_settled(id, market, flood, payments + claims)

  prove loss_of(id, flood, payments + claims) == loss_of(id, flood, payments)
}

proof fn bystander_stays_settled(
  id: CompanyId,
  market: Market,
  flood: Cents,
  payments: [Payment],
  claims: [Payment],
) {
  require is_settled(id, market, flood, payments)
  require every payment in claims {
    payment.contract.buyer != id and payment.contract.seller != id
  }

  claim is_settled(id, market, flood, payments + claims)
}

// A company claims on its own contracts, which nobody has claimed on yet.
proof fn claims_are_new(market: Market, turn: Int, payments: [Payment], claims: [Payment]) {
  require 0 <= turn < market.companies.size
  require payments.all_distinct(it => it.contract.id)
  require every payment in payments {
    is_among(payment.contract.buyer, market.companies[..turn])
      and market.contracts.has(payment.contract)
  }

  spec own = market.covers[market.companies[turn].id].contracts

  require claims.size == own.size and every at, contract in own { claims[at].contract == contract }

  claim (payments + claims).all_distinct(it => it.contract.id)
  claim every payment in claims { market.contracts.has(payment.contract) }

  prove own.all_distinct(it => it.id)
}

proof fn buyers_come_first(market: Market, payments: [Payment]) {
  require every payment in payments { market.contracts.has(payment.contract) }
  claim are_buyers_first(market.companies, payments)
}

// Every contract has a buyer, so once each company is settled, each contract is too.
proof fn contracts_are_settled(market: Market, flood: Cents, payments: [Payment]) {
  require every payment in payments { is_among(payment.contract.buyer, market.companies) }
  require every company in market.companies { is_settled(company.id, market, flood, payments) }
  claim every contract in market.contracts { payments.any(it => it.contract == contract) } by {
    buyer_is_settled(contract.buyer, market, flood, payments)
  }

  claim every payment in payments { is_as_promised(payment, market, flood, payments) } by {
    buyer_is_settled(payment.contract.buyer, market, flood, payments)
  }
}

proof fn buyer_is_settled(id: CompanyId, market: Market, flood: Cents, payments: [Payment]) {
  require is_among(id, market.companies) and is_settled(id, market, flood, payments)
  claim every contract in market.contracts {
    if contract.buyer == id { payments.any(it => it.contract == contract) }
  }

  claim every payment in payments {
    if payment.contract.buyer == id { is_as_promised(payment, market, flood, payments) }
  }

  spec own = market.contracts.filter(it => it.buyer == id)
  spec claims = payments.filter(it => it.contract.buyer == id)
  prove every contract in own { claims.any(it => it.contract == contract) }
}

// Each payment takes from one company just what it gives to another.
proof fn nothing_is_lost(companies: [Company], flood: Cents, payments: [Payment]) {
  require are_distinct(companies) and is_among(policyholders, companies)
  require every payment in payments {
    is_among(payment.contract.buyer, companies) and is_among(payment.contract.seller, companies)
  }

  claim companies.sum(it => left_with(it.id, flood, payments)) == flood

  if payments.last() is some(last) {
    earlier = payments[..payments.size - 1]
    nothing_is_lost(companies, flood, earlier)

    // The last payment leaves just one company, and reaches just one.
    counted_once(companies, last.contract.seller, last.paid)
    counted_once(companies, last.contract.buyer, last.paid)
    payment_moves(companies, flood, payments)
  }
}

pub spec fn given_to(companies: [Company], id: CompanyId, amount: Int) -> Int {
  companies.sum(it => if it.id == id { amount } else { 0 })
}

proof fn payment_moves(companies: [Company], flood: Cents, payments: [Payment]) {
  require payments.size > 0

  spec last = payments[payments.size - 1]
  claim companies.sum(it => left_with(it.id, flood, payments))
    == companies.sum(it => left_with(it.id, flood, payments[..payments.size - 1]))
      + given_to(companies, last.contract.seller, last.paid)
      - given_to(companies, last.contract.buyer, last.paid)

  if companies.size > 0 {
    payment_moves(companies[..companies.size - 1], flood, payments)
  }
}

pub proof fn counted_once(companies: [Company], id: CompanyId, amount: Int) {
  require are_distinct(companies)
  claim given_to(companies, id, amount) == if is_among(id, companies) { amount } else { 0 }

  if companies.size > 0 { counted_once(companies[..companies.size - 1], id, amount) }
}

// A company keeps all that it's denied, on top of whatever its cover doesn't owe.
proof fn denied_is_kept(settlement: Settlement, id: CompanyId) {
  spec payments = settlement.payments
  claim 0 <= denied_to(id, payments) <= left_with(id, settlement.flood, payments)

  // What its cover doesn't owe is never negative, by the type's claim.
  prove left_with(id, settlement.flood, payments)
    == loss_of(id, settlement.flood, payments) - owed_to(id, payments) + denied_to(id, payments)
}

proof fn all_that_is_unpaid_falls_back(settlement: Settlement) {
  spec companies = settlement.companies
  spec payments = settlement.payments
  spec unpaid = payments.sum(it => it.owed - it.paid)
  claim companies.sum(it => denied_to(it.id, payments)) == unpaid
  claim companies.sum(it => denied_by(it.id, payments)) == unpaid
  claim unpaid <= settlement.flood

  denied_once(companies, payments)
  nothing_is_lost(companies, settlement.flood, payments)
  prove every company in companies {
    denied_to(company.id, payments) <= left_with(company.id, settlement.flood, payments)
  } by {
    denied_is_kept(settlement, company.id)
  }
}

// Each payment has just one buyer and one seller among the companies.
proof fn denied_once(companies: [Company], payments: [Payment]) {
  require are_distinct(companies)
  require every payment in payments {
    is_among(payment.contract.buyer, companies) and is_among(payment.contract.seller, companies)
  }

  claim companies.sum(it => denied_to(it.id, payments)) == payments.sum(it => it.owed - it.paid)
  claim companies.sum(it => denied_by(it.id, payments)) == payments.sum(it => it.owed - it.paid)

  adds_up_by(companies, payments, it => it.contract.buyer, it => it.owed - it.paid)
  adds_up_by(companies, payments, it => it.contract.seller, it => it.owed - it.paid)
}

// A sum over the payments can be added up company by company.
pub proof fn adds_up_by(
  companies: [Company],
  payments: [Payment],
  party: fn(Payment) -> CompanyId,
  amount: fn(Payment) -> Int,
) {
  require are_distinct(companies)
    and every payment in payments { is_among(party(payment), companies) }
  claim payments.sum(amount)
    == companies.sum(company => payments.sum(it => if party(it) == company.id {
      amount(it)
    } else {
      0
    }))

  sum_by_rows_or_columns(
    companies,
    payments,
    (company, it) => if party(it) == company.id { amount(it) } else { 0 },
    company => payments.sum(it => if party(it) == company.id { amount(it) } else { 0 }),
    amount,
  )
}
