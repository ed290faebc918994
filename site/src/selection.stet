// The company that the modeler is looking at.
import ./model
import ./rules/contracts { CompanyId }

var chosen: CompanyId? = none

pub live company = model.market.companies.first_where(it => it.id == @chosen)

// The focus follows, which also brings the account into view on a narrow screen.
pub fn choose(id: CompanyId) {
  @chosen = id
  Window.focus("inspector")
}

pub fn clear() { @chosen = none }
