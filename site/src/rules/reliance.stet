// Traces the money that reaches one company back upstream, to everyone who relies on it.
import decimal
import ./contracts { CompanyId }
import ./market { is_among }
import ./settlement { Payment, Settlement }

part reliance_proofs

pub data Dependent {
  key id: CompanyId,
  // How much of what it passes on goes on to reach the company.
  amount: Int,
  // The intermediaries on one route, which takes the largest strand at each step.
  through: List<CompanyId>,
  has_other_routes: Bool,
}

// For each contract that leads to the company, by id, how much of its payment gets there.
pub type Strands = Map<Int, Int>

pub data Reliance {
  // The highest tier comes first.
  dependents: List<Dependent>,
  strands: Strands,
}

pub fn reliance_on(target: CompanyId, settlement: Settlement) -> Reliance {
  spec payments = settlement.payments

  // Everyone whose cover leads to the company is listed, through any number of intermediaries.
  claim every route: List<CompanyId> {
    if is_route(route, target, payments) { is_listed(route[0], result.dependents) }
  }

  // Nobody else is, nobody is listed twice, and each route that's given is a real one.
  claim result.dependents.all_distinct(it => it.id)
  claim every dependent in result.dependents {
    is_route([dependent.id] + dependent.through, target, payments)
  }

  claim marks_the_way(result.strands, target, result.dependents, payments)

  var dependents = List<Dependent>(), strands = Strands()
  spread(edit strands, settlement.received(target), target, settlement)

  // Sellers come first, so all of a company's strands are known by its turn.
  for turn, company in reverse settlement.companies {
    invariant marks_the_way(strands, target, dependents, payments)
    invariant are_found_from(turn, target, dependents, settlement)
    invariant dependents.all_distinct(it => it.id)
    invariant every dependent in dependents {
      is_route([dependent.id] + dependent.through, target, payments)
    }

    if as_dependent(company.id, strands, dependents, settlement) is some(dependent) {
      proof route_extends(target, dependents, dependent, strands, payments)
      proof turn_finds(turn, target, dependents, dependent, strands, settlement)
      spread(edit strands, dependent.amount, company.id, settlement)
      dependents.push(dependent)
    }
  }

  proof nobody_is_missed(target, dependents, settlement)
  Reliance { dependents, strands }
}

// A company is a dependent if any of its contracts has a strand. `found` has those downstream of
// it.
fn as_dependent(
  id: CompanyId,
  strands: Strands,
  found: [Dependent],
  settlement: Settlement,
) -> Dependent? {
  claim (result is none) == every payment in settlement.payments {
    payment.contract.buyer != id or not strands.has(payment.contract.id)
  }

  claim if result is some(dependent) {
    dependent.id == id and follows_a_strand(dependent, strands, found, settlement.payments)
  }

  leads = settlement.payments.filter(it => it.contract.buyer == id and strands.has(it.contract.id))
  seller = (try leads.max_by(it => strands[it.contract.id])).contract.seller
  next: read Dependent? = found.first_where(it => it.id == seller)
  Dependent {
    id,
    amount: leads.sum(it => strands[it.contract.id]),
    through: if next is some(intermediary) { [seller] + intermediary.through } else { [] },
    has_other_routes: leads.any(it => it.contract.seller != seller)
      or next?.has_other_routes == true,
  }
}

// A company pools what it receives, so each buyer counts in proportion to what it put in.
fn spread(edit strands: Strands, amount: Int, seller: CompanyId, settlement: Settlement) {
  claim every payment in settlement.payments {
    id = payment.contract.id
    if payment.contract.seller == seller {
      strands.has(id)
    } else {
      strands.get(id) == (old strands).get(id)
    }
  }

  incoming = settlement.claims_on(seller)

  // The policyholders' loss comes from the flood, and not through a contract.
  if incoming.is_empty() { return }

  parts = split(amount, incoming)
  for at, payment in incoming { strands[payment.contract.id] = parts[at] }
}

fn split(amount: Int, incoming: [Payment]) -> List<Int> {
  if amount == 0 { return List.filled(incoming.size, 0) }
  decimal.split_by_weights(amount, incoming.map(it => Int(it.paid)))
    else panic("a company that passes something on has received something")
}

// Each company on a route has bought cover from the next, and the last from `target`.
pub spec fn is_route(route: [CompanyId], target: CompanyId, payments: [Payment]) -> Bool {
  route.size > 0
    and buys_from(route[route.size - 1], target, payments)
    and every at in 1..route.size { buys_from(route[at - 1], route[at], payments) }
}

pub spec fn buys_from(buyer: CompanyId, seller: CompanyId, payments: [Payment]) -> Bool {
  payments.any(it => it.contract.buyer == buyer and it.contract.seller == seller)
}

pub spec fn is_listed(id: CompanyId, dependents: [Dependent]) -> Bool {
  dependents.any(it => it.id == id)
}

// A contract has a strand just if its seller is the company, or relies on it.
pub spec fn marks_the_way(
  strands: Strands,
  target: CompanyId,
  dependents: [Dependent],
  payments: [Payment],
) -> Bool {
  every payment in payments {
    seller = payment.contract.seller
    strands.has(payment.contract.id) == (seller == target or is_listed(seller, dependents))
  }
}
