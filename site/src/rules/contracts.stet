// Contracts, and what they owe on one company's loss.
import json { Json }
import ./money { Cents, Rate, whole }

pub type CompanyId = Int

// A percentage of a loss, up to a limit if there is one.
pub data Share is Json { rate: Rate, limit: Cents? = none }

// The part of a loss that lies between two amounts.
pub data Slice is Json { from: Cents, to: Cents } where from < to

pub type Terms = share(Share) | slice(Slice)
pub Terms is Json { tag = :member("kind") }

// The buyer passes part of its loss to the seller.
pub data Contract is Json { key id: Int, buyer: CompanyId, seller: CompanyId, terms: Terms }

pub fn Contract.involves(self, id: CompanyId) -> Bool { @buyer == id or @seller == id }

pub fn Terms.limit(self) -> Cents? {
  // The limit that's shown for a slice is just what it would owe on the largest loss.
  claim if self is :slice(_) {
    result is some(limit) and limit == in_slice(self, money.max_cents)
  }

  match self {
    :share(share) => share.limit
    :slice(slice) => slice.to - slice.from
  }
}

// The percentage that a contract takes, which is nothing for a slice.
pub fn rate_of(contract: Contract) -> Int {
  if contract.terms is :share(share) { share.rate } else { 0 }
}

// The part of a loss that's in a contract's slice, which is nothing for a percentage.
pub fn sliced(contract: Contract, loss: Cents) -> Cents {
  :slice(slice) = contract.terms else return 0
  loss.clamp(slice.from, slice.to) - slice.from
}

fn overlap(a: Contract, b: Contract) -> Bool {
  claim result == any cent: Int { covers_cent(a, cent) and covers_cent(b, cent) }

  // If they share any cent, they share the one where the later of them starts.
  prove if a.terms is :slice(one)
      and b.terms is :slice(other)
      and one.from < other.to
      and other.from < one.to {
    covers_cent(a, max(one.from, other.from)) and covers_cent(b, max(one.from, other.from))
  }

  a.terms is :slice(one)
    and b.terms is :slice(other)
    and one.from < other.to
    and other.from < one.to
}

spec fn covers_cent(contract: Contract, cent: Int) -> Bool {
  contract.terms is :slice(slice) and slice.from <= cent < slice.to
}

// Two slices would pay for the same dollars.
pub data Overlap { first: Contract, second: Contract }

// A company's percentages add up to `rate`, which is more than all of its loss.
pub data TooMuchShared { buyer: CompanyId, rate: Int }

// All the contracts that one company has bought. They never cover a dollar twice.
pub type Cover { pub readonly contracts: List<Contract> }
  claim are_apart(@contracts)
  claim @contracts.sum(rate_of) <= whole

pub spec fn are_apart(contracts: [Contract]) -> Bool {
  every later in 0..contracts.size {
    every earlier in 0..later { not overlap(contracts[earlier], contracts[later]) }
  }
}

// A buyer's slices don't overlap, and its percentages come to 100% at most.
pub spec fn has_sound_cover(buyer: CompanyId, all: [Contract]) -> Bool {
  own = all.filter(it => it.buyer == buyer)
  are_apart(own) and own.sum(it => if it.terms is :share(share) { share.rate } else { 0 }) <= 10_000
}

pub fn Cover.of(buyer: CompanyId, all: [Contract]) -> Cover {
  claim succeeds == has_sound_cover(buyer, all)
  claim if succeeds { result.contracts == all.filter(it => it.buyer == buyer) }

  contracts = all.filter(it => it.buyer == buyer)
  for at, second in contracts {
    for first in contracts[..at] {
      if overlap(first, second) { fail Overlap { first, second } }
    }
  }

  rate = contracts.sum(rate_of)
  if rate > whole { fail TooMuchShared { buyer, rate } }
  Cover { contracts }
}

// Slices pay first, and the percentages apply to what they leave.
pub fn Cover.left_by_slices(self, loss: Cents) -> Cents {
  claim result == loss - @contracts.sum(it => in_slice(it.terms, loss))
  claim never panics

  proof slices_fit(@contracts, loss)
  loss - @contracts.sum(it => sliced(it, loss))
}

// What each contract owes on a loss. A percentage rounds down, so the buyer keeps any odd cent.
pub fn Cover.owed(self, loss: Cents) -> List<Cents> {
  claim result.size == @contracts.size
  claim every at, contract in @contracts {
    result[at] == promised(contract.terms, loss, @contracts)
  }

  // Nobody makes money from a flood.
  claim result.sum() <= loss

  left = @left_by_slices(loss)
  var amounts = List<Cents>()
  for at, contract in @contracts {
    invariant (amounts.sum() - @contracts[..at].sum(it => sliced(it, loss))) * whole
      <= left * @contracts[..at].sum(rate_of)

    amounts.push(match contract.terms {
      :slice(_) => sliced(contract, loss)
      :share(share) => min(left * share.rate / whole, share.limit else left)
    })
  }

  amounts
}

// What a contract's wording promises on a loss, given all the cover that its buyer has.
pub spec fn promised(terms: Terms, loss: Int, cover: [Contract]) -> Int {
  :share(share) = terms else return in_slice(terms, loss)
  part = (loss - cover.sum(it => in_slice(it.terms, loss))) * share.rate / 10_000
  if share.limit is some(limit) and part > limit { limit } else { part }
}

pub spec fn in_slice(terms: Terms, loss: Int) -> Int {
  if terms is :slice(slice) { min(max(loss - slice.from, 0), slice.to - slice.from) } else { 0 }
}

// Slices that don't overlap take at most the whole loss, since each cent is in at most one.
proof fn slices_fit(contracts: [Contract], loss: Cents) {
  require are_apart(contracts)
  claim contracts.sum(it => sliced(it, loss)) <= loss

  if loss > 0 { slices_fit(contracts, loss - 1) }
}
