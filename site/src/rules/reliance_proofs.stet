part of reliance

// The companies from `turn` on have been looked at. The dependents are among them, upstream of the
// target, and include each one that buys from the target or from another dependent.
spec fn are_found_from(
  turn: Int,
  target: CompanyId,
  found: [Dependent],
  settlement: Settlement,
) -> Bool {
  require 0 <= turn <= settlement.companies.size

  done = settlement.companies[turn..]
  (every dependent in found {
    dependent.id != target and is_among(dependent.id, done) and is_among(target, done)
  })
    and every payment in settlement.payments {
      (buyer, seller) = (payment.contract.buyer, payment.contract.seller)
      if is_among(buyer, done) and (seller == target or is_listed(seller, found)) {
        is_listed(buyer, found)
      }
    }
}

// A dependent's route starts along a strand, and goes on by the route of that strand's seller.
spec fn follows_a_strand(
  dependent: Dependent,
  strands: Strands,
  found: [Dependent],
  payments: [Payment],
) -> Bool {
  any payment in payments {
    contract = payment.contract
    contract.buyer == dependent.id
      and strands.has(contract.id)
      and if is_listed(contract.seller, found) {
        any next in found {
          next.id == contract.seller and dependent.through == [next.id] + next.through
        }
      } else {
        dependent.through.is_empty()
      }
  }
}

proof fn route_extends(
  target: CompanyId,
  found: [Dependent],
  dependent: Dependent,
  strands: Strands,
  payments: [Payment],
) {
  require marks_the_way(strands, target, found, payments)
  require every next in found { is_route([next.id] + next.through, target, payments) }
  require follows_a_strand(dependent, strands, found, payments)
  claim is_route([dependent.id] + dependent.through, target, payments)
}

proof fn turn_finds(
  turn: Int,
  target: CompanyId,
  found: [Dependent],
  dependent: Dependent,
  strands: Strands,
  settlement: Settlement,
) {
  require 0 <= turn < settlement.companies.size and dependent.id == settlement.companies[turn].id
  require marks_the_way(strands, target, found, settlement.payments)
  require are_found_from(turn + 1, target, found, settlement)
  require settlement.payments.any(
    it => it.contract.buyer == dependent.id and strands.has(it.contract.id)
  )
  claim dependent.id != target and not is_listed(dependent.id, found)
  claim are_found_from(turn, target, found + [dependent], settlement)

  // Its strand leads to a later company, so the target is later too, and isn't this one.
  prove is_among(target, settlement.companies[turn + 1..])
}

proof fn nobody_is_missed(target: CompanyId, found: [Dependent], settlement: Settlement) {
  require are_found_from(0, target, found, settlement)
  claim every route: List<CompanyId> {
    if is_route(route, target, settlement.payments) { is_listed(route[0], found) }
  } by {
    route_is_listed(route, 0, target, found, settlement)
  }
}

// The last company on a route is listed, and so is each one before a listed one.
proof fn route_is_listed(
  route: [CompanyId],
  at: Int,
  target: CompanyId,
  found: [Dependent],
  settlement: Settlement,
) {
  require are_found_from(0, target, found, settlement)
  require is_route(route, target, settlement.payments) and 0 <= at < route.size
  claim is_listed(route[at], found)
  decreases route.size - at

  if at + 1 < route.size { route_is_listed(route, at + 1, target, found, settlement) }
}

// A company's strands are part of what it passes on, which is part of what it receives.
proof fn traced_is_within_loss(id: CompanyId, strands: Strands, settlement: Settlement) {
  spec payments = settlement.payments

  require are_within_payments(strands, payments)

  claim 0
    <= traced_from(id, strands, payments)
    <= loss_of(id, settlement.flood, payments)
    <= settlement.flood
}

proof fn parts_are_spread(
  amount: Int,
  seller: CompanyId,
  parts: [Int],
  strands: Strands,
  settlement: Settlement,
) {
  spec incoming = settlement.payments.filter(it => it.contract.seller == seller)
  spec pool = incoming.sum(it => it.paid)

  require seller != policyholders and parts.size == incoming.size and parts.sum() == amount
  require every at, payment in incoming {
    strand_of(payment, strands) == parts[at]
      and is_in_proportion(parts[at], amount, payment.paid, pool)
  }

  claim is_spread(amount, seller, strands, settlement)

  prove pool == loss_of(seller, settlement.flood, settlement.payments)
  prove incoming.map(it => strand_of(it, strands)) == parts
  prove incoming.sum(it => strand_of(it, strands)) == amount
  prove every payment in incoming {
    is_in_proportion(strand_of(payment, strands), amount, payment.paid, pool)
  }
}

// A turn changes only the strands that come into its company, and no dependent so far buys from it.
proof fn turn_traces(
  turn: Int,
  target: CompanyId,
  found: [Dependent],
  dependent: Dependent,
  before: Strands,
  after: Strands,
  settlement: Settlement,
) {
  spec payments = settlement.payments
  spec received = loss_of(target, settlement.flood, payments)

  require 0 <= turn < settlement.companies.size and dependent.id == settlement.companies[turn].id
  require dependent.id != target and is_spread(received, target, before, settlement)
  require every other in found {
    is_among(other.id, settlement.companies[turn + 1..]) and is_traced(other, before, settlement)
  }

  require dependent.amount == traced_from(dependent.id, before, payments)
  require is_spread(dependent.amount, dependent.id, after, settlement)
  require every payment in payments {
    payment.contract.seller == dependent.id
      or strand_of(payment, after) == strand_of(payment, before)
  }

  claim is_spread(received, target, after, settlement)
  claim every other in found + [dependent] { is_traced(other, after, settlement) }

  prove every other in found + [dependent] {
    traced_from(other.id, after, payments) == traced_from(other.id, before, payments)
  }

  prove every other in found { is_spread(other.amount, other.id, after, settlement) } by {
    prove traced_to(other.id, after, payments) == traced_to(other.id, before, payments)
  }
}

// Each strand leaves one company and enters another, and as much leaves an intermediary as enters
// it. So what leaves the policyholders is what enters the target.
proof fn all_is_traced_back(
  target: CompanyId,
  found: [Dependent],
  strands: Strands,
  settlement: Settlement,
) {
  spec companies = settlement.companies
  spec payments = settlement.payments
  spec received = loss_of(target, settlement.flood, payments)
  spec sent = traced_from(policyholders, strands, payments)

  require are_found_from(0, target, found, settlement)
    and marks_the_way(strands, target, found, payments)
  require is_spread(received, target, strands, settlement)
  require every dependent in found { is_traced(dependent, strands, settlement) }

  claim target == policyholders or sent == received

  if target != policyholders {
    prove every company in companies {
      traced_from(company.id, strands, payments) + (if company.id == target { received } else { 0 })
        == traced_to(company.id, strands, payments)
          + (if company.id == policyholders { sent } else { 0 })
    } by {
      prove is_listed(company.id, found) or traced_from(company.id, strands, payments) == 0
      prove is_listed(company.id, found)
        or company.id == target
        or traced_to(company.id, strands, payments) == 0
    }

    ends_balance(target, received, sent, strands, settlement)
  }
}

proof fn ends_balance(
  target: CompanyId,
  received: Int,
  sent: Int,
  strands: Strands,
  settlement: Settlement,
) {
  spec companies = settlement.companies
  spec payments = settlement.payments

  require is_among(target, companies) or received == 0
  require every company in companies {
    traced_from(company.id, strands, payments) + (if company.id == target { received } else { 0 })
      == traced_to(company.id, strands, payments)
        + (if company.id == policyholders { sent } else { 0 })
  }

  claim sent == received

  prove companies.sum(it => traced_from(it.id, strands, payments))
      + given_to(companies, target, received)
    == companies.sum(it => traced_to(it.id, strands, payments))
      + given_to(companies, policyholders, sent)

  // Each end is just one of the companies.
  counted_once(companies, target, received)
  counted_once(companies, policyholders, sent)
  prove companies.sum(it => traced_from(it.id, strands, payments))
      == payments.sum(it => strand_of(it, strands)) by {
    adds_up_by(companies, payments, it => it.contract.buyer, it => strand_of(it, strands))
  }

  prove companies.sum(it => traced_to(it.id, strands, payments))
      == payments.sum(it => strand_of(it, strands)) by {
    adds_up_by(companies, payments, it => it.contract.seller, it => strand_of(it, strands))
  }
}
