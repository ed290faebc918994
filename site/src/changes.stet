// The ways to change the scenario. Each starts from the latest one, with any typed flood applied,
// and then goes into the history and is saved.
import ./history
import ./model
import ./rules/checked { Checked }
import ./rules/contracts { CompanyId, Contract, Step }
import ./rules/market { Company }
import ./rules/money { Cents }
import ./rules/scenario { NamedContract, Refusal, Scenario }
import ./saving
import ./typed_flood

pub fn slide_flood(flood: Cents) {
  var slid = apply_flood_and_catch_up()
  history.record_slide(slid)
  slid.slide_flood(flood)
  saving.save(slid)
}

pub fn set_failed(id: CompanyId, is_failed: Bool) {
  change_as_shown(it => it.set_failed(id, is_failed))
}

pub fn restore_all() { change_as_shown(it => it.restore_all()) }

pub fn put_company(company: Company, replacing: Company?) {
  propose(it => it.put_company(company, replacing))
}

pub fn remove_company(company: Company) { propose(it => it.remove_company(company)) }

pub fn put_contract(contract: Contract, replacing: NamedContract?) {
  propose(it => it.put_contract(contract, replacing))
}

pub fn remove_contract(named: NamedContract) { propose(it => it.remove_contract(named)) }

pub fn swap_steps(buyer: CompanyId, one: Step, other: Step) {
  propose(it => it.swap_steps(buyer, one, other))
}

// Returns how many contracts changed hands.
pub fn hand_over(seller: Company, successor: CompanyId) -> Int {
  var count = 0
  propose(it => count = it.hand_over(seller, successor))
  count
}

pub fn replace_scenario(next: Checked) { change_as_shown(it => it = next) }

// `agreed` is the rival as it was when she was asked.
pub fn replace_rival(agreed: Str) {
  saving.give_up_rival(agreed)
  hers = apply_flood_and_catch_up()
  history.end_slide()
  saving.save(hers)
  if saving.rival is not none { fail Refusal.missed_change }
}

pub fn undo() {
  var earlier = apply_flood_and_catch_up()
  if history.undo(edit earlier) { saving.save(earlier) }
}

pub fn redo() {
  var later = apply_flood_and_catch_up()
  if history.redo(edit later) { saving.save(later) }
}

// Returns the scenario on her screen, with any typed flood applied.
pub fn prepare_download() -> Scenario {
  typed_flood.apply()
  model.scenario
}

// Makes a change only if the scenario would still keep every rule.
fn propose(make_change: fn(edit Scenario) fails Refusal) {
  change_as_shown(it => {
    var proposed = copy it.scenario
    make_change(edit proposed)
    it = Checked.of(proposed)
  })
}

// For a change that's about the market on her screen. In another, the same ids mean other things.
// If the closure fails, nothing changes.
fn change_as_shown(make_change: fn(edit Checked) fails Refusal) {
  shown = model.market
  var changed = apply_flood_and_catch_up()
  if changed.market != shown { fail Refusal.missed_change }
  history.change(edit changed, make_change)
  saving.save(changed)
}

// Returns the scenario that a change has to start from. Getting there can itself change the flood
// and save it, or replace what's on the screen with another tab's work.
pub fn apply_flood_and_catch_up() -> Checked {
  typed_flood.apply()
  saving.catch_up()
  saving.current
}
