// Ranks companies so that a loss only ever moves to a higher tier, or finds the circle of cover
// that makes that impossible.
import ./contracts { CompanyId, Contract }

pub type Tiers = Map<CompanyId, Int>

// Each of these companies covers the next, and the last is the first again.
pub data Circle { companies: List<CompanyId> }

pub spec fn is_chain(companies: [CompanyId], all: [Contract]) -> Bool {
  every at in 1..companies.size {
    any contract in all {
      contract.seller == companies[at - 1] and contract.buyer == companies[at]
    }
  }
}

pub spec fn is_circle(companies: [CompanyId], all: [Contract]) -> Bool {
  companies.size >= 2 and companies[0] == companies[companies.size - 1] and is_chain(companies, all)
}

// Every seller that has a tier is above each of its buyers.
pub spec fn climbs(tiers: Tiers, all: [Contract]) -> Bool {
  every contract in all {
    if tiers.get(contract.seller) is some(high) {
      tiers.get(contract.buyer) is some(low) and low < high
    }
  }
}

// `source` is where the loss begins. It alone can be in tier 0.
pub fn rank(companies: [CompanyId], all: [Contract], source: CompanyId) -> Tiers {
  proved require every contract in all { companies.has(contract.buyer) }
  claim never panics
  claim terminates
  claim if succeeds {
    climbs(result, all) and every id in companies { result.has(id) }
  }

  claim if fails Circle(circle) { is_circle(circle.companies, all) }

  var tiers = Tiers()
  for id in companies {
    invariant every _, tier in tiers { 0 <= tier <= tiers.size }

    if tiers.has(id) { continue }

    // Each company on the trail is waiting for the next, which is one of its buyers.
    var trail: List<CompanyId> = [id]
    while trail.last() is some(seller) {
      invariant is_chain(trail, all) and (tiers.has(id) or trail.first() == id)
      invariant every _, tier in tiers { 0 <= tier <= tiers.size }
      invariant trail.all_distinct(it => it) and trail.size <= companies.size
      invariant every waiting in trail { companies.has(waiting) and not tiers.has(waiting) }

      // Each pass either ranks a company, or puts a new one on the trail.
      decreases (companies.count(it => not tiers.has(it)), companies.size - trail.size)

      if all.first_where(it => it.seller == seller and not tiers.has(it.buyer)) is some(unranked) {
        if trail.find(unranked.buyer) is some(start) {
          fail Circle { companies: trail[start..] + [unranked.buyer] }
        }

        trail.push(unranked.buyer)
        proof pigeonhole(trail, it => it, companies)
      } else {
        lowest = if seller == source { 0 } else { 1 }
        tiers[seller] = max(lowest, above_buyers(seller, all, tiers))
        _ = trail.pop()
      }
    }
  }

  tiers
}

fn above_buyers(seller: CompanyId, all: [Contract], tiers: Tiers) -> Int {
  proved require every _, tier in tiers { tier <= tiers.size }
  claim never panics
  claim 0 <= result <= tiers.size + 1
  claim every contract in all {
    if contract.seller == seller and tiers.get(contract.buyer) is some(below) { below < result }
  }

  var tier = 0
  for contract in all {
    if contract.seller == seller and tiers.get(contract.buyer) is some(below) {
      tier = max(tier, below + 1)
    }
  }

  tier
}

// Tiers fall all along a chain of cover, so it can't come back to where it began.
pub proof fn chains_descend(chain: [CompanyId], all: [Contract], tiers: Tiers) {
  require climbs(tiers, all) and every contract in all { tiers.has(contract.seller) }
  require chain.size >= 2 and is_chain(chain, all)
  claim tiers.get(chain[0]) is some(high)
    and tiers.get(chain[chain.size - 1]) is some(low)
    and low < high

  if chain.size > 2 { chains_descend(chain[..chain.size - 1], all, tiers) }
}
