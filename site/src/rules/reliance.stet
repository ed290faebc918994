// Traces the money that reaches one company back upstream, to everyone who relies on it.
import ./contracts { CompanyId }
import ./settlement { Payment, Settlement }

type Dollars = Decimal(2)

pub data Dependent {
  key id: CompanyId,
  // How much of what it passes on goes on to reach the company.
  amount: Int,
  // The intermediaries on one route, which takes the largest strand at each step.
  through: List<CompanyId>,
  has_other_routes: Bool,
}

pub data Reliance {
  // The highest tier comes first.
  dependents: List<Dependent>,
  // For each contract that leads to the company, by id, how much of its payment gets there.
  strands: Map<Int, Int>,
}

pub fn reliance_on(target: CompanyId, settlement: Settlement) -> Reliance {
  var reliance = Reliance { dependents: [], strands: Map() }
  reliance.spread(settlement.received(target), settlement.claims_on(target))

  // Sellers come first, so all of a company's strands are known by its turn.
  for company in reverse settlement.companies {
    leads = settlement.claims_by(company.id)
      .map(it => it.contract)
      .filter(it => reliance.strands.has(it.id))
    largest = leads.max_by(it => reliance.strands[it.id]) else continue
    next: read Dependent? = reliance.dependents.first_where(it => it.id == largest.seller)
    dependent = Dependent {
      id: company.id,
      amount: leads.sum(it => reliance.strands[it.id]),
      through: if next is some(seller) { [seller.id] + seller.through } else { [] },
      has_other_routes: leads.any(it => it.seller != largest.seller)
        or next?.has_other_routes == true,
    }

    reliance.spread(dependent.amount, settlement.claims_on(company.id))
    reliance.dependents.push(dependent)
  }

  reliance
}

// A company pools what it receives, so each buyer counts in proportion to what it put in.
fn Reliance.spread(edit self, amount: Int, incoming: [Payment]) {
  for payment in incoming { @strands[payment.contract.id] = 0 }

  // The policyholders' loss comes from the flood, and not through a contract.
  if amount == 0 or incoming.is_empty() { return }

  parts = Dollars.units(amount).split_by_weights(incoming.map(it => Int(it.paid)))
    else panic("a company that passes something on has received something")
  for at, payment in incoming { @strands[payment.contract.id] = parts[at].units }
}
