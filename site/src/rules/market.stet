// A set of companies and contracts that a loss can be followed through.
import json { Json }
import ./contracts { CompanyId, Contract, Cover, ExcessCover, has_sound_cover, is_first_excess }
import ./money { Cents }
import ./tiers { Circle, Tiers, chains_descend, climbs, is_circle, rank }

// The flood falls first on the policyholders. They buy cover just as a company does, so a failed
// insurer's share comes back to them by the same rule as any other.
pub const policyholders: CompanyId = 0

// `capital` is the most that the company could keep and stay in business, if that's known.
pub data Company is Json { key id: CompanyId, name: Text, capital: Cents? = none }

pub type Malformed = no_policyholders | repeated_id | unknown_company | policyholders_sell

// This has the buyer's name, since a file that's refused has no market to look it up in.
pub data TooMuchCover { buyer: Company, excess: ExcessCover }

// Only `Market.of` makes one, so every market on the page keeps these claims.
pub type Market {
  pub readonly companies: List<Company>,
  pub readonly contracts: List<Contract>,
  pub readonly tiers: Tiers,
  pub readonly covers: Map<CompanyId, Cover>,
}
  claim are_distinct(@companies) and is_among(policyholders, @companies)
  claim @contracts.all_distinct(it => it.id)
  claim every contract in @contracts {
    is_among(contract.buyer, @companies)
      and is_among(contract.seller, @companies)
      and contract.seller != policyholders
  }
  claim every company in @companies {
    @covers.get(company.id) is some(cover)
      and cover.contracts == @contracts.filter(it => it.buyer == company.id)
  }
  // Buyers are listed before their sellers.
  claim climbs(@tiers, @contracts) and every company in @companies { @tiers.has(company.id) }
  claim every later in 0..@companies.size {
    every earlier in 0..later {
      @tiers[@companies[earlier].id] <= @tiers[@companies[later].id]
    }
  }

pub fn is_among(id: CompanyId, companies: [Company]) -> Bool {
  claim result == any company in companies { company.id == id }

  companies.any(it => it.id == id)
}

pub fn are_distinct(companies: [Company]) -> Bool {
  claim result == every later in 0..companies.size {
    every earlier in 0..later { companies[earlier].id != companies[later].id }
  }

  for at, company in companies {
    if is_among(company.id, companies[..at]) { return false }
  }

  true
}

pub fn has_repeats(ids: [Int]) -> Bool { Set.of(ids).size < ids.size }

pub spec fn is_sound_market(companies: [Company], contracts: [Contract]) -> Bool {
  has_sound_parties(companies, contracts)
    and contracts.all_distinct(it => it.id)
    and (every company in companies { has_sound_cover(company.id, contracts) })
    and every chain: List<CompanyId> { not is_circle(chain, contracts) }
}

pub spec fn has_sound_parties(companies: [Company], contracts: [Contract]) -> Bool {
  are_distinct(companies) and is_among(policyholders, companies) and every contract in contracts {
    is_among(contract.buyer, companies)
      and is_among(contract.seller, companies)
      and contract.seller != policyholders
  }
}

pub fn Market.of(companies: [Company], contracts: [Contract]) -> Market {
  claim never panics
  claim terminates
  claim succeeds == is_sound_market(companies, contracts)
  claim if succeeds {
    is_permutation(result.companies, companies) and result.contracts == contracts
  }

  claim if fails Circle(circle) { is_circle(circle.companies, contracts) }
  claim if fails TooMuchCover(found) {
    companies.has(found.buyer)
      and is_first_excess(found.excess, contracts.filter(it => it.buyer == found.buyer.id))
  }

  check_parties(companies, contracts)
  if has_repeats(contracts.map(it => it.id)) { fail Malformed.repeated_id }
  tiers = rank(companies.map(it => it.id), contracts, policyholders)
  in_order = companies.sorted_by(it => tiers[it.id])
  var covers = Map<CompanyId, Cover>()
  for buyer in in_order {
    covers[buyer.id] = Cover.of(buyer.id, contracts) catch excess {
      fail TooMuchCover { buyer, excess }
    }
  }

  proof ranked_cover_has_no_circle(contracts, tiers)
  Market { companies: in_order, contracts, tiers, covers }
}

fn check_parties(companies: [Company], contracts: [Contract]) {
  if not is_among(policyholders, companies) { fail Malformed.no_policyholders }
  if not are_distinct(companies) { fail Malformed.repeated_id }
  if contracts.any(it => it.seller == policyholders) { fail Malformed.policyholders_sell }
  if not contracts.all(it => is_among(it.buyer, companies) and is_among(it.seller, companies)) {
    fail Malformed.unknown_company
  }
}

pub fn Market.company(self, id: CompanyId) -> Company? { @companies.first_where(it => it.id == id) }

pub fn Market.name(self, id: CompanyId) -> Text {
  @company(id)?.name else panic("the id is from another market")
}

// No company covers itself, through any number of others.
pub proof fn cover_is_never_circular(market: Market, companies: [CompanyId]) {
  claim not is_circle(companies, market.contracts)

  if is_circle(companies, market.contracts) {
    chains_descend(companies, market.contracts, market.tiers)
  }
}

proof fn ranked_cover_has_no_circle(contracts: [Contract], tiers: Tiers) {
  require climbs(tiers, contracts) and every contract in contracts { tiers.has(contract.seller) }
  claim every chain: List<CompanyId> { not is_circle(chain, contracts) } by {
    if is_circle(chain, contracts) { chains_descend(chain, contracts, tiers) }
  }
}
