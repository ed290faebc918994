// Everything that the modeler has entered.
import json { Json }
import ./contracts { CompanyId, Contract, Step, due, step_of }
import ./market { Company, Malformed, TooMuchCover }
import ./money { Cents, max_cents }
import ./tiers { Circle }

pub data Scenario is Json {
  flood: Cents,
  // The largest flood on the slider. It's kept, so that it holds still while the flood changes.
  scale: Cents,
  companies: List<Company>,
  contracts: List<Contract> = [],
  failed: List<CompanyId> = [],
} where 0 < scale and flood <= scale

pub type Refusal =
  | circular(Circle)
  | too_much_cover(TooMuchCover)
  | malformed(Malformed)
  | blank_name
  | name_taken(Text)
  | outdated       // What's being edited has changed since it was read.
  | missed_change  // The market on the screen wasn't the one that's saved.

// The scale changes only if the flood would be off its end, or lost at its start.
pub fn Scenario.set_flood(edit self, flood: Cents) {
  is_in_view = flood == 0 or @scale / 20 <= flood <= @scale
  self = Scenario { ..self, flood, scale: if is_in_view { @scale } else { scale_for(flood) } }
}

// A scale is 1, 2 or 5 and then some zeros, in cents. The smallest is $10, the first power of ten
// at which each of the slider's 200 notches is a whole number of cents. The largest is `max_cents`.
const smallest_scale_zeros = 3
const max_cents_zeros = 14

// The first round amount that leaves room for the flood to double.
fn scale_for(flood: Cents) -> Cents {
  for zeros in smallest_scale_zeros..max_cents_zeros {
    for lead in [1, 2, 5] {
      if lead * 10.pow(zeros) >= 2 * flood { return lead * 10.pow(zeros) }
    }
  }

  max_cents
}

pub fn Scenario.new_company_id(self) -> CompanyId {
  claim every company in @companies { company.id != result }

  unused_id(@companies.map(it => it.id))
}

pub fn Scenario.put_company(edit self, company: Company, replacing: Company?) {
  claim fails == (replacing is some(original) and not (old @companies).has(original))
  claim if succeeds { has_put(@companies, old @companies, company, replacing) }
  claim self == Scenario { ..old self, companies: @companies }

  put(edit @companies, company, replacing)
}

pub fn Scenario.remove_company(edit self, company: Company) {
  claim succeeds == (old @companies).has(company)

  // Its contracts and its failure go with it, and nobody else's do.
  claim if succeeds {
    is_permutation(@companies + [company], old @companies)
      and @contracts
        == (old @contracts).filter(it => it.buyer != company.id and it.seller != company.id)
      and @failed == (old @failed).filter(id => id != company.id)
  }

  _ = @companies.remove(@companies.find(company) else fail Refusal.outdated)
  @contracts.retain(it => not it.involves(company.id))
  @failed.retain(it => it != company.id)
}

pub fn Scenario.new_contract_id(self) -> Int {
  claim every contract in @contracts { contract.id != result }

  unused_id(@contracts.map(it => it.id))
}

// A contract as she was shown it. Its ids aren't enough, since another market can have the same.
pub data NamedContract { contract: Contract, buyer: Text, seller: Text }

pub fn Scenario.has_parties_of(self, named: NamedContract) -> Bool {
  @companies.any(it => it.id == named.contract.buyer and it.name == named.buyer)
    and @companies.any(it => it.id == named.contract.seller and it.name == named.seller)
}

// The contract is still there, and its buyer and seller still have the names that she saw.
pub spec fn is_as_shown(named: NamedContract, scenario: Scenario) -> Bool {
  scenario.contracts.has(named.contract)
    and every (id, name) in [
      (named.contract.buyer, named.buyer),
      (named.contract.seller, named.seller),
    ] {
      any company in scenario.companies { company.id == id and company.name == name }
    }
}

pub fn Scenario.put_contract(edit self, contract: Contract, replacing: NamedContract?) {
  claim fails == (replacing is some(original) and not is_as_shown(original, old self))
  claim if succeeds {
    has_put(@contracts, old @contracts, contract, replacing?.contract)
  }

  claim self == Scenario { ..old self, contracts: @contracts }

  if replacing is some(original) and not @has_parties_of(original) { fail Refusal.outdated }
  put(edit @contracts, contract, replacing?.contract)
}

pub fn Scenario.remove_contract(edit self, named: NamedContract) {
  claim succeeds == is_as_shown(named, old self)
  claim if succeeds {
    is_permutation(@contracts + [named.contract], old @contracts)
  }

  if not @has_parties_of(named) { fail Refusal.outdated }
  _ = @contracts.remove(@contracts.find(named.contract) else fail Refusal.outdated)
}

pub fn Scenario.swap_steps(edit self, buyer: CompanyId, one: Step, other: Step) {
  claim self == Scenario { ..old self, contracts: @contracts }
  claim @contracts.size == (old @contracts).size

  // All of the buyer's contracts in those two steps change places, and nothing else changes.
  claim every at, was in old @contracts {
    if was.buyer == buyer and (step_of(was) == one or step_of(was) == other) {
      step_of(@contracts[at]) == one + other - step_of(was)
        and @contracts[at] == Contract { ..was, step: @contracts[at].step }
    } else {
      @contracts[at] == was
    }
  }

  for edit contract in @contracts {
    if contract.buyer != buyer { continue }
    step = step_of(contract)
    if step == one { contract.step = other }
    if step == other { contract.step = one }
  }
}

// Returns how many contracts changed hands. It's for `Checked.of` to refuse any circle that they
// make.
pub fn Scenario.hand_over(edit self, seller: Company, successor: CompanyId) -> Int {
  spec sold = (old @contracts).count(it => it.seller == seller.id)
  claim succeeds == ((old @companies).has(seller) and sold > 0)
  claim if succeeds { result == sold } else { self == old self }

  // Nothing changes but who sells those contracts.
  claim self == Scenario { ..old self, contracts: @contracts }
  claim @contracts.size == (old @contracts).size
  claim if succeeds {
    every at, was in old @contracts {
      @contracts[at]
        == if was.seller == seller.id { Contract { ..was, seller: successor } } else { was }
    }
  }

  // The last two claims add no rule. They follow from those above, and check that those say enough:
  // no buyer loses any cover, or is left relying on the company that handed over.
  claim every at, was in old @contracts {
    @contracts[at].buyer == was.buyer
      and step_of(@contracts[at]) == step_of(was)
      and every loss: Cents { due(@contracts[at].terms, loss) == due(was.terms, loss) }
  }

  claim if succeeds and successor != seller.id { @contracts.all(it => it.seller != seller.id) }

  count = @contracts.count(it => it.seller == seller.id)
  if count == 0 or not @companies.has(seller) { fail Refusal.outdated }
  for edit contract in @contracts {
    if contract.seller == seller.id { contract.seller = successor }
  }

  count
}

// `after` has the item, and all that `before` had apart from the one that it replaces.
pub spec fn has_put<T: Equal + Copy>(after: [T], before: [T], item: T, replacing: T?) -> Bool {
  match replacing {
    some(original) => is_permutation(after + [original], before + [item])
    none => is_permutation(after, before + [item])
  }
}

fn put<T: Equal + Copy>(edit items: List<T>, take item: T, replacing: T?) {
  original = replacing else return items.push(item)
  position = items.find(original) else fail Refusal.outdated
  items[position] = item
}

fn unused_id(ids: [Int]) -> Int {
  var id: Int = ids.size
  while ids.has(id) { id += 1 }
  id
}
