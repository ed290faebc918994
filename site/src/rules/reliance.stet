// Traces the money that reaches one company back upstream, to everyone who relies on it.
import decimal
import ./contracts { CompanyId }
import ./market { is_among, policyholders }
import ./settlement { Payment, Settlement, adds_up_by, counted_once, given_to, loss_of, owed_to }

part reliance_proofs

pub data Dependent {
  key id: CompanyId,
  // How much of what it passes on goes on to reach the company.
  amount: Int,
  // The intermediaries on one route, which takes the largest strand at each step.
  through: List<CompanyId>,
  has_other_routes: Bool,
}

// For each contract that leads to the company, by id, how much of its payment gets there.
pub type Strands = Map<Int, Int>

pub data Reliance {
  // The highest tier comes first.
  dependents: List<Dependent>,
  strands: Strands,
}

pub fn reliance_on(target: CompanyId, settlement: Settlement) -> Reliance {
  spec payments = settlement.payments
  spec received = loss_of(target, settlement.flood, payments)
  claim never panics
  claim terminates

  // Everyone whose cover leads to the company is listed, through any number of intermediaries.
  claim every route: List<CompanyId> {
    if is_route(route, target, payments) { is_listed(route[0], result.dependents) }
  }

  // Nobody else is, nobody is listed twice, and each route that's given is a real one.
  claim result.dependents.all_distinct(it => it.id)
  claim every dependent in result.dependents {
    is_route([dependent.id] + dependent.through, target, payments)
  }

  claim marks_the_way(result.strands, target, result.dependents, payments)

  // All that the company receives is traced back, and each dependent's amount in its turn.
  claim is_spread(received, target, result.strands, settlement)
  claim every dependent in result.dependents { is_traced(dependent, result.strands, settlement) }

  // No cent is invented or lost. A strand is never more than its contract paid, and just what the
  // company receives is traced back to the policyholders.
  claim are_within_payments(result.strands, payments)
  claim target == policyholders or traced_from(policyholders, result.strands, payments) == received

  var dependents = List<Dependent>(), strands = Strands()
  spread(edit strands, settlement.received(target), target, settlement)

  // Sellers come first, so all of a company's strands are known by its turn.
  for turn, company in reverse settlement.companies {
    invariant marks_the_way(strands, target, dependents, payments)
    invariant are_found_from(turn, target, dependents, settlement)
    invariant dependents.all_distinct(it => it.id)
    invariant every dependent in dependents { is_traced(dependent, strands, settlement) }

    if as_dependent(company.id, strands, dependents, settlement) is some(dependent) {
      proof route_extends(target, dependents, dependent, strands, payments)
      proof turn_finds(turn, target, dependents, dependent, strands, settlement)
      spec before = strands
      spread(edit strands, dependent.amount, company.id, settlement)
      proof turn_traces(turn, target, dependents, dependent, before, strands, settlement)
      dependents.push(dependent)
    }
  }

  proof nobody_is_missed(target, dependents, settlement)
  proof all_is_traced_back(target, dependents, strands, settlement)
  Reliance { dependents, strands }
}

// A company is a dependent if any of its contracts has a strand. `found` has those downstream of
// it.
fn as_dependent(
  id: CompanyId,
  strands: Strands,
  found: [Dependent],
  settlement: Settlement,
) -> Dependent? {
  proved require are_within_payments(strands, settlement.payments)
  claim never panics
  claim if result is some(dependent) {
    dependent.amount == traced_from(id, strands, settlement.payments)
      and 0 <= dependent.amount <= loss_of(id, settlement.flood, settlement.payments)
  }

  claim (result is none) == every payment in settlement.payments {
    payment.contract.buyer != id or not strands.has(payment.contract.id)
  }

  claim if result is some(dependent) {
    dependent.id == id and follows_a_strand(dependent, strands, found, settlement.payments)
  }

  proof traced_is_within_loss(id, strands, settlement)
  leads = settlement.payments.filter(it => it.contract.buyer == id and strands.has(it.contract.id))
  prove leads.sum(it => strand_of(it, strands)) == traced_from(id, strands, settlement.payments)
  seller = (try leads.max_by(it => strand_of(it, strands))).contract.seller
  next: read Dependent? = found.first_where(it => it.id == seller)
  Dependent {
    id,
    amount: leads.sum(it => strand_of(it, strands)),
    through: if next is some(intermediary) { [seller] + intermediary.through } else { [] },
    has_other_routes: leads.any(it => it.contract.seller != seller)
      or next?.has_other_routes == true,
  }
}

// A company pools what it receives, so each buyer counts in proportion to what it put in.
fn spread(edit strands: Strands, amount: Int, seller: CompanyId, settlement: Settlement) {
  proved require 0 <= amount <= loss_of(seller, settlement.flood, settlement.payments)
  proved require are_within_payments(strands, settlement.payments)
  claim never panics
  claim is_spread(amount, seller, strands, settlement)
    and are_within_payments(strands, settlement.payments)
  claim every payment in settlement.payments {
    id = payment.contract.id
    if payment.contract.seller == seller {
      strands.has(id)
    } else {
      strands.get(id) == (old strands).get(id)
    }
  }

  incoming = settlement.claims_on(seller)

  // The policyholders' loss comes from the flood, and not through a contract.
  if incoming.is_empty() { return }

  parts = split(amount, incoming)
  prove incoming.all_distinct(it => it.contract.id)
  for at, payment in incoming {
    invariant every done in 0..at { strands.get(incoming[done].contract.id) == parts[done] }
    invariant every other in settlement.payments {
      other.contract.seller == seller
        or strands.get(other.contract.id) == (old strands).get(other.contract.id)
    }

    strands[payment.contract.id] = parts[at]
  }

  proof parts_are_spread(amount, seller, parts, strands, settlement)
}

fn split(amount: Int, incoming: [Payment]) -> List<Int> {
  spec pool = incoming.sum(it => it.paid)
  proved require 0 <= amount <= pool
  claim never panics
  claim result.size == incoming.size and result.sum() == amount
  claim every at, payment in incoming {
    0 <= result[at] <= payment.paid and is_in_proportion(result[at], amount, payment.paid, pool)
  }

  if amount == 0 { return List.filled(incoming.size, 0) }
  decimal.split_by_weights(amount, incoming.map(it => Int(it.paid)))
    else panic("a company that passes something on has received something")
}

fn strand_of(payment: Payment, strands: Strands) -> Int { strands.get(payment.contract.id) else 0 }

// Each company on a route has bought cover from the next, and the last from `target`.
pub spec fn is_route(route: [CompanyId], target: CompanyId, payments: [Payment]) -> Bool {
  route.size > 0
    and buys_from(route[route.size - 1], target, payments)
    and every at in 1..route.size { buys_from(route[at - 1], route[at], payments) }
}

pub spec fn buys_from(buyer: CompanyId, seller: CompanyId, payments: [Payment]) -> Bool {
  payments.any(it => it.contract.buyer == buyer and it.contract.seller == seller)
}

pub spec fn is_listed(id: CompanyId, dependents: [Dependent]) -> Bool {
  dependents.any(it => it.id == id)
}

// A contract has a strand just if its seller is the company, or relies on it.
pub spec fn marks_the_way(
  strands: Strands,
  target: CompanyId,
  dependents: [Dependent],
  payments: [Payment],
) -> Bool {
  every payment in payments {
    seller = payment.contract.seller
    strands.has(payment.contract.id) == (seller == target or is_listed(seller, dependents))
  }
}

pub spec fn are_within_payments(strands: Strands, payments: [Payment]) -> Bool {
  every payment in payments { 0 <= strand_of(payment, strands) <= payment.paid }
}

// A dependent's amount is the sum of the strands that leave it, and is spread over its own buyers.
pub spec fn is_traced(dependent: Dependent, strands: Strands, settlement: Settlement) -> Bool {
  dependent.amount == traced_from(dependent.id, strands, settlement.payments)
    and is_spread(dependent.amount, dependent.id, strands, settlement)
}

pub spec fn is_spread(
  amount: Int,
  seller: CompanyId,
  strands: Strands,
  settlement: Settlement,
) -> Bool {
  pool = loss_of(seller, settlement.flood, settlement.payments)
  (seller == policyholders or traced_to(seller, strands, settlement.payments) == amount)
    and every payment in settlement.payments {
      if payment.contract.seller == seller {
        is_in_proportion(strand_of(payment, strands), amount, payment.paid, pool)
      }
    }
}

// `part` is less than a cent from `amount * paid / pool`.
pub spec fn is_in_proportion(part: Int, amount: Int, paid: Int, pool: Int) -> Bool {
  opaque

  if pool == 0 { part == 0 } else { (part - 1) * pool < amount * paid < (part + 1) * pool }
}

pub spec fn traced_from(buyer: CompanyId, strands: Strands, payments: [Payment]) -> Int {
  payments.sum(it => if it.contract.buyer == buyer { strand_of(it, strands) } else { 0 })
}

pub spec fn traced_to(seller: CompanyId, strands: Strands, payments: [Payment]) -> Int {
  payments.sum(it => if it.contract.seller == seller { strand_of(it, strands) } else { 0 })
}
