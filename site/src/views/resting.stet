import ../model
import ../rules/market { Company }
import ../rules/money
import ../rules/solvency { shortfall }
import ./company_link { CompanyLink }

// What each company is left with, largest first, and the sum that they come to.
pub view RestingPlaces() {
  live companies = model.market.companies.sorted_by(it => -model.outcome.kept(it.id))
  live largest = model.outcome.kept(@companies[0].id)

  <h2>"Where it finally rests"</h2>
  <ol class="resting">
    for company in @companies { <Place company={company} largest={@largest}/> }
  </ol>
  <p class="total">
    <span>"Kept in all"</span>
    <output>{money.exact(@companies.sum(it => model.outcome.kept(it.id)))}</output>
  </p>
}

view Place(company: Company, largest: Int) {
  live kept = model.outcome.kept(company.id)
  live fell_back = model.outcome.fell_back(company.id)
  live over_capital = shortfall(company, model.outcome)

  fn width(cents: Int) -> F64 { 100.0 * F64(cents) / F64(max(largest, 1)) }

  <li>
    <span><CompanyLink id={company.id}/></span>
    <span class="amount">{money.exact(@kept)}</span>
    <span class="bar">
      <span class="kept" style.width="{width(@kept - @fell_back)}%"></span>
      <span class="returned" style.width="{width(@fell_back)}%"></span>
    </span>
    if model.has_failed(company.id) { <small class="note">"Failed"</small> }
    if @fell_back > 0 {
      <small class="note">"{money.rounded(@fell_back)} fell back"</small>
    }
    if @over_capital > 0 {
      <small class="note">"{money.rounded(@over_capital)} over its capital"</small>
    }
  </li>
}
