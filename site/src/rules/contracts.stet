// Contracts, and what they owe on one company's loss.
import json { Json }
import ./money { Cents, Rate, whole }

part contracts_proofs
part old_cover_proofs

pub type CompanyId = Int

pub const last_step = 9

// A buyer's cover pays in steps, lowest first.
pub type Step = Int where 1 <= it <= last_step

// A percentage of a loss, up to a limit if there is one.
pub data Percentage is Json { rate: Rate, limit: Cents? = none }

// The part of a loss that lies between two amounts, or a share of that part if there's a `rate`.
pub data Slice is Json { from: Cents, to: Cents, rate: Rate? = none } where from < to

pub type Terms = percentage(Percentage) | slice(Slice)

// What has been saved and downloaded calls a percentage a "share", so that has to stay.
pub Terms is Json {
  tag = :member("kind")
  percentage as "share"
}

// The buyer passes part of its loss to the seller.
pub data Contract is Json {
  key id: Int,
  buyer: CompanyId,
  seller: CompanyId,
  terms: Terms,
  step: Step? = none,
}

pub fn Contract.involves(self, id: CompanyId) -> Bool { @buyer == id or @seller == id }

pub fn step_of(contract: Contract) -> Step {
  claim if contract.step is some(given) { result == given }
  claim if contract.step is none and contract.terms is :slice(_) { result == 1 }
  claim if contract.step is none and contract.terms is :percentage(_) { result == 2 }

  contract.step else if contract.terms is :slice(_) { 1 } else { 2 }
}

// How much the seller takes of each dollar that it covers.
pub fn Terms.rate(self) -> Rate {
  match self {
    :percentage(percentage) => percentage.rate
    :slice(slice) => slice.rate else whole
  }
}

pub fn Terms.limit(self) -> Cents? {
  // The limit that's shown for a slice is just what it would owe on the largest loss.
  claim if self is :slice(_) {
    result is some(limit) and limit == due(self, money.max_cents)
  }

  match self {
    :percentage(percentage) => percentage.limit
    :slice(slice) => (slice.to - slice.from) * @rate() / whole
  }
}

// This rounds down, so the buyer keeps any odd cent.
pub fn Terms.owed(self, loss: Cents) -> Cents {
  claim result == due(self, loss)
  claim never panics

  match self {
    :percentage(percentage) => min(loss * percentage.rate / whole, percentage.limit else loss)
    :slice(slice) => (loss.clamp(slice.from, slice.to) - slice.from) * @rate() / whole
  }
}

// In this step, cover first passes 100% at the amount `from`, where it comes to `rate`.
pub data ExcessCover { step: Step, from: Cents, rate: Int }

// All the contracts that one company has bought. They never cover a dollar twice.
pub type Cover { pub readonly contracts: List<Contract> }
  claim covers_once(@contracts)

pub fn Cover.of(buyer: CompanyId, all: [Contract]) -> Cover {
  spec own = all.filter(it => it.buyer == buyer)
  claim succeeds == has_sound_cover(buyer, all)
  claim if succeeds { result.contracts == own }
  claim if fails ExcessCover(excess) { is_first_excess(excess, own) }

  contracts = all.filter(it => it.buyer == buyer)
  for step in 1..=last_step {
    if find_excess(step, contracts) is some(excess) { fail excess }
  }

  Cover { contracts }
}

fn find_excess(step: Step, contracts: [Contract]) -> ExcessCover? {
  claim if result is some(excess) { excess.step == step and is_first_excess(excess, contracts) }
  claim if result is none {
    every cent: Cents { cover_over(cent, step, contracts) <= 10_000 }
  }

  // Cover only rises where a contract starts.
  prove every cent: Cents {
    if cover_over(cent, step, contracts) > 10_000 { has_excess_by(cent, step, contracts) }
  } by {
    excess_begins_at_a_start(cent, step, contracts)
  }

  first = try contracts
    .filter(it => step_of(it) == step and total_rate(start_of(it), step, contracts) > whole)
    .min_by(start_of)
  ExcessCover { step, from: start_of(first), rate: total_rate(start_of(first), step, contracts) }
}

// The lowest amount that a contract covers.
pub fn start_of(contract: Contract) -> Cents {
  if contract.terms is :slice(slice) { slice.from } else { 0 }
}

fn total_rate(cent: Cents, step: Step, contracts: [Contract]) -> Int {
  claim result == cover_over(cent, step, contracts)

  contracts.sum(it => if step_of(it) == step and it.terms.spans(cent) {
    it.terms.rate()
  } else {
    0
  })
}

// Whether this counts toward the 100% at an amount. A percentage does, whatever its limit.
pub fn Terms.spans(self, cent: Cents) -> Bool {
  if self is :slice(slice) { slice.from <= cent < slice.to } else { true }
}

// The nearest earlier step that's in use.
pub fn Cover.step_before(self, step: Step) -> Step? {
  claim if result is some(found) { found < step and @contracts.any(it => step_of(it) == found) }
  claim every contract in @contracts {
    step_of(contract) >= step or (result is some(found) and step_of(contract) <= found)
  }

  @contracts.map(step_of).filter(it => it < step).max()
}

// What goes into each step from 1 on, whether or not it's in use, and then what the last leaves.
pub fn Cover.losses_by_step(self, loss: Cents) -> List<Cents> {
  claim result.size == last_step + 1
  claim every at, left in result { left == going_into(at + 1, loss, @contracts) }
  claim never panics

  var losses: List<Cents> = [loss]
  for step in 1..=last_step {
    invariant losses.size == step
    invariant every at, seen in losses { seen == going_into(at + 1, loss, @contracts) }

    left = losses[step - 1]
    losses.push(left - @owed_in(step, left))
  }

  losses
}

fn Cover.owed_in(self, step: Step, loss: Cents) -> Cents {
  claim result == due_in(step, loss, @contracts) and result <= loss
  claim never panics

  proof no_step_owes_more_than_goes_in(step, loss, @contracts)
  @contracts.sum(it => if step_of(it) == step { it.terms.owed(loss) } else { 0 })
}

// What each contract owes, when this much reaches its buyer.
pub fn Cover.owed(self, loss: Cents) -> List<Cents> {
  claim result.size == @contracts.size
  claim every at, contract in @contracts { result[at] == promised(contract, loss, @contracts) }

  // Nobody makes money from a flood.
  claim result.sum() <= loss

  losses = @losses_by_step(loss)
  proof a_step_sees_what_is_not_yet_owed(last_step + 1, loss, @contracts)
  @contracts.map(it => it.terms.owed(losses[step_of(it) - 1]))
}

// What a contract's wording promises on a loss, given all the cover that its buyer has.
pub spec fn promised(contract: Contract, loss: Int, cover: [Contract]) -> Int {
  due(contract.terms, going_into(step_of(contract), loss, cover))
}

// What some terms owe on the loss that they see.
pub spec fn due(terms: Terms, loss: Int) -> Int {
  part = unrounded(terms, loss) / 10_000
  if terms is :percentage(percentage) and percentage.limit is some(limit) and part > limit {
    limit
  } else {
    part
  }
}

// This counts in ten-thousandths of a cent, and leaves out a percentage's limit.
pub spec fn unrounded(terms: Terms, loss: Int) -> Int {
  match terms {
    :percentage(percentage) => loss * percentage.rate
    :slice(slice) =>
      min(max(loss - slice.from, 0), slice.to - slice.from) * (slice.rate else 10_000)
  }
}

// Step 1 sees all the loss, and each of the others sees what the one before it leaves.
pub spec fn going_into(step: Int, loss: Int, cover: [Contract]) -> Int {
  if step <= 1 { return loss }
  before = going_into(step - 1, loss, cover)
  before - due_in(step - 1, before, cover)
}

// What one step owes on the loss that goes into it.
pub spec fn due_in(step: Int, loss: Int, cover: [Contract]) -> Int {
  cover.sum(it => if step_of(it) == step { due(it.terms, loss) } else { 0 })
}

pub spec fn has_sound_cover(buyer: CompanyId, all: [Contract]) -> Bool {
  covers_once(all.filter(it => it.buyer == buyer))
}

pub spec fn covers_once(cover: [Contract]) -> Bool {
  every step: Step {
    every cent: Cents { cover_over(cent, step, cover) <= 10_000 }
  }
}

// The shares of a step's slices over one cent, plus all its percentages, whatever their limits.
pub spec fn cover_over(cent: Int, step: Int, cover: [Contract]) -> Int {
  cover.sum(it => if step_of(it) == step { rate_over(cent, it.terms) } else { 0 })
}

pub spec fn rate_over(cent: Int, terms: Terms) -> Int {
  match terms {
    :percentage(percentage) => percentage.rate
    :slice(slice) => if slice.from <= cent < slice.to { slice.rate else 10_000 } else { 0 }
  }
}

pub spec fn is_first_excess(excess: ExcessCover, cover: [Contract]) -> Bool {
  excess.rate == cover_over(excess.from, excess.step, cover)
    and excess.rate > 10_000
    and every cent in 0..excess.from { cover_over(cent, excess.step, cover) <= 10_000 }
}
