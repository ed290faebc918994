// The scenario that's open, and the figures that follow from it. changes.stet changes it.
import locale
import ./rules/checked { Checked }
import ./rules/contracts { CompanyId, Contract }
import ./rules/forecast { Forecast, forecast }
import ./rules/market { Company, policyholders }
import ./rules/scenario { NamedContract }
import ./rules/settlement { settle }
import ./saving

pub live scenario = saving.current.scenario
pub live market = saving.current.market
pub live insurers = @market.companies.filter(it => it.id != policyholders)
pub live outcome = saving.current.outcome()

// How the flood would settle if everyone paid.
pub live expected = settle(@market, @scenario.flood, [])

pub fn has_failed(id: CompanyId) -> Bool { @scenario.failed.has(id) }

// Those who could be asked to take over a company's book, in order of name.
pub fn successors_to(id: CompanyId) -> List<Company> {
  var others = @insurers.filter(it => it.id != id)
  locale.sort_by(edit others, it => it.name)
  others
}

// What `changes.put_contract` would lead to.
pub fn forecast_with(contract: Contract, replacing: NamedContract?) -> Forecast {
  var trial = copy @scenario
  trial.put_contract(contract, replacing)
  forecast(Checked.of(trial), contract)
}
