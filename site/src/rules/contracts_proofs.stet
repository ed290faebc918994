part of contracts

pub proof fn no_step_owes_more_than_goes_in(step: Step, loss: Cents, cover: [Contract]) {
  require covers_once(cover)
  claim 0 <= due_in(step, loss, cover) <= loss

  // Rounding and limits only lower what's owed.
  shares_fit(step, loss, cover)
}

spec fn unrounded_in(step: Int, loss: Int, cover: [Contract]) -> Int {
  cover.sum(it => if step_of(it) == step { unrounded(it.terms, loss) } else { 0 })
}

// Each further cent of loss adds at most a cent to what a step owes.
proof fn shares_fit(step: Step, loss: Cents, cover: [Contract]) {
  require covers_once(cover)
  claim unrounded_in(step, loss, cover) <= loss * 10_000

  if loss > 0 {
    shares_fit(step, loss - 1, cover)
    a_cent_adds_its_cover(step, loss - 1, cover)
  }
}

proof fn a_cent_adds_its_cover(step: Step, cent: Cents, cover: [Contract]) {
  claim unrounded_in(step, cent + 1, cover)
    == unrounded_in(step, cent, cover) + cover_over(cent, step, cover)

  if cover.last() is some(last) { a_cent_adds_its_cover(step, cent, cover[..cover.size - 1]) }
}

// A step sees all the loss that reaches the buyer, less what the earlier steps owe.
pub proof fn a_step_sees_what_is_not_yet_owed(step: Int, loss: Cents, cover: [Contract]) {
  claim going_into(step, loss, cover)
    == loss - cover.sum(it => if step_of(it) < step { promised(it, loss, cover) } else { 0 })

  if step > 1 { a_step_sees_what_is_not_yet_owed(step - 1, loss, cover) }
}

// Cover passes 100% where one of the step's contracts starts, at this cent or below.
spec fn has_excess_by(cent: Int, step: Int, cover: [Contract]) -> Bool {
  any contract in cover {
    step_of(contract) == step
      and start_of(contract) <= cent
      and cover_over(start_of(contract), step, cover) > 10_000
  }
}

proof fn excess_begins_at_a_start(cent: Cents, step: Step, cover: [Contract]) {
  claim if cover_over(cent, step, cover) > 10_000 { has_excess_by(cent, step, cover) }

  if cent > 0 and not cover.any(it => step_of(it) == step and start_of(it) == cent) {
    // Nothing starts here, so the cent below has at least as much cover.
    prove cover_over(cent, step, cover) <= cover_over(cent - 1, step, cover)
    excess_begins_at_a_start(cent - 1, step, cover)
  }
}
