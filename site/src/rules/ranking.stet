// The order in which the page lists those who rely on a company.
import unicode
import ./market { Market }
import ./reliance { Dependent }

// Cover leads to the company from those that are `spared` too, but none of this flood follows it.
pub data Ranking { exposed: List<Dependent>, spared: List<Dependent> }

// The largest amount comes first, and ties go by name.
pub fn rank_dependents(dependents: [Dependent], market: Market) -> Ranking {
  claim is_permutation(result.exposed, dependents.filter(it => it.amount != 0))
  claim is_permutation(result.spared, dependents.filter(it => it.amount == 0))
  claim every at in 1..result.exposed.size {
    result.exposed[at - 1].amount >= result.exposed[at].amount
  }

  by_name = dependents.sorted_by(it => unicode.name_key(market.name(it.id)))
  Ranking {
    exposed: by_name.filter(it => it.amount != 0).sorted_by(it => -it.amount),
    spared: by_name.filter(it => it.amount == 0),
  }
}
