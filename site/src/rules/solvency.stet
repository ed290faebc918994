// Compares what companies keep with their capital. That only warns, and never changes a payment.
import ./market { Company, Market }
import ./settlement { Settlement, denied_to, left_with }

// How much more than its capital a company keeps, or 0 if it copes or its capital isn't known.
pub fn shortfall(company: Company, settlement: Settlement) -> Int {
  claim result == kept_over_capital(company, settlement)
  claim never panics

  capital = company.capital else return 0
  max(settlement.kept(company.id) - capital, 0)
}

// The companies that keep more than their capital, worst first.
pub fn overwhelmed(market: Market, settlement: Settlement) -> List<Company> {
  claim is_permutation(result, market.companies.filter(it => kept_over_capital(it, settlement) > 0))
  claim every at in 1..result.size {
    kept_over_capital(result[at - 1], settlement) >= kept_over_capital(result[at], settlement)
  }

  market.companies
    .filter(it => shortfall(it, settlement) > 0)
    .sorted_by(it => -shortfall(it, settlement))
}

// Those that a failure hurts, worst first. `expected` is the same flood if everyone paid.
pub fn victims(market: Market, failure: Settlement, expected: Settlement) -> List<Company> {
  // Nobody that it falls back on, and leaves past their capital, goes unnamed.
  claim every company in market.companies {
    if denied_to(company.id, failure.payments) > 0 and kept_over_capital(company, failure) > 0 {
      result.has(company)
    }
  }

  // Nor does anybody who would have coped if everyone paid.
  claim every company in market.companies {
    if kept_over_capital(company, expected) == 0 and kept_over_capital(company, failure) > 0 {
      result.has(company)
    }
  }

  // It isn't blamed for one that copes, or for one that's past anyway and has nothing fall back.
  claim every company in result {
    kept_over_capital(company, failure) > 0
      and (denied_to(company.id, failure.payments) > 0 or kept_over_capital(company, expected) == 0)
  }

  claim every at in 1..result.size {
    kept_over_capital(result[at - 1], failure) >= kept_over_capital(result[at], failure)
  }

  // Any two are in order, and not just neighbors, so leaving some out keeps the order.
  worst_first = overwhelmed(market, failure)
  prove every later in 0..worst_first.size {
    every earlier in 0..later {
      kept_over_capital(worst_first[earlier], failure)
        >= kept_over_capital(worst_first[later], failure)
    }
  }

  worst_first.filter(it => failure.fell_back(it.id) > 0 or shortfall(it, expected) == 0)
}

pub spec fn kept_over_capital(company: Company, settlement: Settlement) -> Int {
  kept = left_with(company.id, settlement.flood, settlement.payments)
  if company.capital is some(capital) and kept > capital { kept - capital } else { 0 }
}
