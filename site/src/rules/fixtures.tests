// Short ways to write a market in a test.
import random
import ./contracts { CompanyId, Contract, Percentage, Slice, Step, Terms }
import ./market { Company, Market }
import ./money { Cents, Rate }
import ./scenario { Scenario }

// A buyer, its seller and their terms.
pub type Deal = (CompanyId, CompanyId, Terms)

pub fn percentage(rate: Rate, limit: Cents? = none) -> Terms {
  :percentage(Percentage { rate, limit })
}

pub fn slice(from: Cents, to: Cents, rate: Rate? = none) -> Terms {
  :slice(Slice { from, to, rate })
}

// Each contract's id is its position.
pub fn contracts_of(deals: [Deal]) -> List<Contract> {
  List.filled_by(deals.size, id => {
    (buyer, seller, terms) = deals[id]
    Contract { id, buyer, seller, terms }
  })
}

// The policyholders are 0, and the insurers are numbered from 1.
pub fn market_of(deals: [Deal], insurers: Int = 5) -> Market {
  companies = List.filled_by(insurers + 1, id => Company { id, name: "Company {id}" })
  Market.of(companies, contracts_of(deals))
}

// The slider ends at the flood, unless there's a `scale`.
pub fn scenario_of(
  market: Market,
  flood: Cents = 0,
  scale: Cents? = none,
  failed: [CompanyId] = [],
) -> Scenario {
  Scenario {
    flood,
    scale: scale else max(flood, 1),
    companies: market.companies,
    contracts: market.contracts,
    failed,
  }
}

pub type Party = Int where 0 <= it <= 5
pub type Small = Int where 0 <= it <= 1000

// A contract for a test to generate. Its amounts are small, so that losses land inside its slices.
pub data Offer {
  buyer: Party,
  seller: Party,
  rate: Rate?,
  from: Small,
  limit: Small?,
  slice_rate: Rate? = none,
  step: Step? = none,
}

// Takes each offer that the market doesn't refuse.
pub fn market_from(offers: [Offer]) -> Market {
  var accepted = market_of([])
  for id, offer in offers {
    terms = match offer.rate {
      some(rate) => percentage(rate, limit: offer.limit)
      none => slice(offer.from, offer.from + 1 + (offer.limit else 0), rate: offer.slice_rate)
    }

    contract = Contract { id, buyer: offer.buyer, seller: offer.seller, terms, step: offer.step }
    accepted = Market.of(accepted.companies, accepted.contracts + [contract]) catch _ { continue }
  }

  accepted
}

// Twenty contracts for the policyholders, all below $1. They're crowded into a few steps, so that
// they often touch, share a layer, or come to just 100% or more.
pub fn crowded_offers(seed: u32) -> List<Contract> {
  var dice = random.new(seed), offers = List<Contract>()
  steps: List<Step?> = [none, some(1 + dice.below(9)), some(1 + dice.below(9))]
  for id in 0..20 {
    rate = if dice.below(4) == 0 { 1 + dice.below(10_000) } else { 1000 * (1 + dice.below(5)) }
    from = 10 * dice.below(6)
    terms = match dice.below(8) {
      0 => percentage(rate)
      1 => percentage(rate, limit: dice.below(20))
      2 => slice(from, from + 1 + dice.below(20))
      else => slice(from, from + 10 * (1 + dice.below(4)), rate: rate)
    }

    offers.push(Contract {
      id,
      buyer: 0,
      seller: 1 + dice.below(5),
      terms,
      step: steps[dice.below(3)],
    })
  }

  offers
}

// Takes each of those that the market doesn't refuse.
pub fn crowded_market(seed: u32) -> Market {
  var accepted = market_of([])
  for offer in crowded_offers(seed) {
    accepted = Market.of(accepted.companies, accepted.contracts + [offer]) catch _ { continue }
  }

  accepted
}

pub data Disaster { market: Market, flood: Cents, failed: List<CompanyId> }

// Up to 15 insurers, and a flood of any size from cents to a trillion dollars. Each buys its cover
// from the next few, on terms that suit the flood, so routes are long, and split and join again.
// Neither ids nor the order of the lists follow the money.
pub fn disaster_from(seed: u32) -> Disaster {
  var dice = random.new(seed)
  flood = dice.below(10.pow(1 + dice.below(14)) + 1)
  var insurers: List<Int> = List.filled_by(3 + dice.below(13), at => 7 * at - 20)
  dice.shuffle(edit insurers)
  ids = [0] + insurers

  var deals = List<Deal>()
  for at, buyer in ids[..ids.size - 1] {
    var unshared = 10_000, floor = 0
    for _ in 0..1 + dice.below(3) {
      seller = ids[at + 1 + dice.below(min(4, ids.size - at - 1))]
      if unshared > 0 and dice.below(3) > 0 {
        rate = unshared - dice.below(unshared)
        unshared -= rate
        deals.push(
          (
            buyer,
            seller,
            percentage(
              rate,
              limit: if dice.below(4) == 0 { dice.below(flood / 2 + 1) } else { none },
            ),
          )
        )
      } else {
        from = floor + dice.below(flood / 100 + 1)
        floor = from + 1 + dice.below(flood / 4 + 1)
        deals.push((buyer, seller, slice(from, floor)))
      }
    }
  }

  var companies = ids.map(id => Company { id, name: "Company {id}" })
  dice.shuffle(edit companies)
  dice.shuffle(edit deals)
  failed = insurers.filter(_ => dice.below(10) == 0)
  Disaster { market: Market.of(companies, contracts_of(deals)), flood, failed }
}
