part of contracts

// Cover that was saved before there were shares and steps is still accepted, and owes the same.
pub proof fn old_cover_is_unchanged(cover: [Contract], loss: Cents) {
  require has_no_shares_or_steps(cover) and was_accepted(cover)
  claim covers_once(cover)
  claim every contract in cover {
    promised(contract, loss, cover) == was_promised(contract.terms, loss, cover)
  }

  // Step 1 has just the slices, so the percentages see what those leave.
  prove due_in(1, loss, cover) == cover.sum(it => in_slice(it.terms, loss))
}

spec fn has_no_shares_or_steps(cover: [Contract]) -> Bool {
  every contract in cover {
    contract.step is none
      and if contract.terms is :slice(slice) { slice.rate is none } else { true }
  }
}

// Slices couldn't overlap, and percentages came to 100% at most.
spec fn was_accepted(cover: [Contract]) -> Bool {
  are_apart(cover)
    and cover.sum(it => if it.terms is :percentage(percentage) { percentage.rate } else { 0 })
      <= 10_000
}

spec fn are_apart(cover: [Contract]) -> Bool {
  every later in 0..cover.size {
    every earlier in 0..later {
      if cover[earlier].terms is :slice(one) and cover[later].terms is :slice(other) {
        one.to <= other.from or other.to <= one.from
      }
    }
  }
}

// Slices paid first, and percentages applied to what they left.
spec fn was_promised(terms: Terms, loss: Int, cover: [Contract]) -> Int {
  :percentage(percentage) = terms else return in_slice(terms, loss)
  part = (loss - cover.sum(it => in_slice(it.terms, loss))) * percentage.rate / 10_000
  if percentage.limit is some(limit) and part > limit { limit } else { part }
}

spec fn in_slice(terms: Terms, loss: Int) -> Int {
  if terms is :slice(slice) { min(max(loss - slice.from, 0), slice.to - slice.from) } else { 0 }
}
