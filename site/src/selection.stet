// The company that the modeler is looking at.
import ./model
import ./rules/contracts { CompanyId }
import ./rules/reliance { reliance_on }
import ./rules/settlement { settle }

var chosen: CompanyId? = none

pub live company = model.market.companies.first_where(it => it.id == @chosen)

pub live has_program = model.market.contracts.any(it => it.buyer == @chosen)

pub live dependents = @company.map(it => reliance_on(it.id, model.expected).dependents) else []

// The diagram shows the flood as it stands, so its strands allow for every other failure.
pub live strands = @company.map(target => {
  others = model.scenario.failed.filter(id => id != target.id)
  reliance_on(target.id, settle(model.market, model.scenario.flood, others)).strands
})

pub fn show(id: CompanyId) { @chosen = id }

// The focus follows, which also brings the account into view on a narrow screen.
pub fn choose(id: CompanyId) {
  show(id)
  Window.focus("inspector")
}

pub fn clear() { @chosen = none }

// Whether a company neither relies on the chosen one nor sells to it.
pub fn is_aside(id: CompanyId) -> Bool {
  target = @company?.id else return false
  sells_to_it = model.market.contracts.any(it => it.buyer == target and it.seller == id)
  id != target and not sells_to_it and not @dependents.any(it => it.id == id)
}
