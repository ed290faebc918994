// Short ways to write a market in a test.
import ./contracts { CompanyId, Contract, Share, Slice, Terms }
import ./market { Company, Market }
import ./money { Cents, Rate }

// A buyer, its seller and their terms.
pub type Deal = (CompanyId, CompanyId, Terms)

pub fn share(rate: Rate, limit: Cents? = none) -> Terms { :share(Share { rate, limit }) }

pub fn slice(from: Cents, to: Cents) -> Terms { :slice(Slice { from, to }) }

// Each contract's id is its position.
pub fn contracts_of(deals: [Deal]) -> List<Contract> {
  List.filled_by(deals.size, id => {
    (buyer, seller, terms) = deals[id]
    Contract { id, buyer, seller, terms }
  })
}

// The policyholders are 0, and there are five companies, 1 to 5.
pub fn market_of(deals: [Deal]) -> Market {
  Market.of(List.filled_by(6, id => Company { id, name: "Company {id}" }), contracts_of(deals))
}

pub type Party = Int where 0 <= it <= 5
pub type Small = Int where 0 <= it <= 1000

// A contract for a test to generate. Its amounts are small, so that losses land inside its slices.
pub data Offer { buyer: Party, seller: Party, rate: Rate?, from: Small, limit: Small? }

// Takes each offer that the market doesn't refuse.
pub fn market_from(offers: [Offer]) -> Market {
  var deals = List<Deal>()
  for offer in offers {
    terms = match offer.rate {
      some(rate) => share(rate, limit: offer.limit)
      none => slice(offer.from, offer.from + 1 + (offer.limit else 0))
    }

    deals.push((offer.buyer, offer.seller, terms))
    _ = market_of(deals) catch _ { _ = deals.pop() }
  }

  market_of(deals)
}
