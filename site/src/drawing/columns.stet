// Decides what goes in each column of the flow diagram, and in what order. It looks at no amounts,
// so nothing swaps places as the flood changes.
import ../rules/contracts { CompanyId, Contract }
import ../rules/market { Market }

// A contract that skips a tier gets a lane through it, so that it never runs under a company.
pub type Slot = company(CompanyId) | lane(contract_id: Int, tier: Int)

pub fn arrange(market: Market) -> List<List<Slot>> {
  last_tier = market.tiers.values().max() else 0
  var columns = List<List<Slot>>()
  for tier in 0..=last_tier {
    var slots = slots_in(market, tier)
    if columns.last() is some(previous) {
      slots.sort_by(slot => pull(market, slot, tier, previous))
    }

    columns.push(slots)
  }

  columns
}

// Where a contract is in one tier, or none if it doesn't reach that tier.
pub fn slot_of(market: Market, contract: Contract, tier: Int) -> Slot? {
  (first, last) = (market.tiers[contract.buyer], market.tiers[contract.seller])
  if tier == first { return :company(contract.buyer) }
  if tier == last { return :company(contract.seller) }
  if first < tier < last { :lane(contract.id, tier) } else { none }
}

fn slots_in(market: Market, tier: Int) -> List<Slot> {
  companies = market.companies.filter(it => market.tiers[it.id] == tier)
  lanes =
    market.contracts.filter_map(it => slot_of(market, it, tier)).filter(it => it is :lane(_, _))
  companies.map(it => Slot.company(it.id)) + lanes
}

// The average position of what feeds a slot, in thousandths. Sorting by it keeps crossings few.
fn pull(market: Market, slot: Slot, tier: Int, previous: [Slot]) -> Int {
  feeders = market.contracts.filter(it => slot == :company(it.seller) or slot == :lane(it.id, tier))
  positions = feeders.filter_map(it => previous.find(try slot_of(market, it, tier - 1)))
  if positions.is_empty() { return 1000 * previous.size }
  1000 * positions.sum() / positions.size
}
