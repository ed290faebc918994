// Compares what companies keep with their capital. That only warns, and never changes a payment.
import ./market { Company, Market }
import ./settlement { Settlement }

// How much more than its capital a company keeps, or 0 if it copes or its capital isn't known.
pub fn shortfall(company: Company, settlement: Settlement) -> Int {
  capital = company.capital else return 0
  max(settlement.kept(company.id) - capital, 0)
}

// The companies that keep more than their capital, worst first.
pub fn overwhelmed(market: Market, settlement: Settlement) -> List<Company> {
  market.companies
    .filter(it => shortfall(it, settlement) > 0)
    .sorted_by(it => -shortfall(it, settlement))
}
