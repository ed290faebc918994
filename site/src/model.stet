// The scenario that's open, all that follows from it, and the ways to change it.
import locale
import extra/undo { History }
import ./rules/checked { Checked }
import ./rules/contracts { CompanyId, Contract, Step }
import ./rules/forecast { Forecast, forecast }
import ./rules/market { Company, policyholders }
import ./rules/money { Cents }
import ./rules/scenario { NamedContract, Refusal, Scenario }
import ./rules/settlement { settle }
import ./saving

pub var history = History<Checked>.new(max_steps: 200)

// True while the newest step in the history is a move of the slider that hasn't ended.
var is_sliding = false

// A flood that she has typed, while it waits for a press to end. It goes ahead of any other change.
pub var typed_flood: Cents? = none

pub live scenario = saving.current.scenario
pub live market = saving.current.market
pub live insurers = @market.companies.filter(it => it.id != policyholders)
pub live outcome = saving.current.outcome()

// How the flood would settle if everyone paid.
pub live expected = settle(@market, @scenario.flood, [])

pub fn has_failed(id: CompanyId) -> Bool { @scenario.failed.has(id) }

// Those who could be asked to take over a company's book, in order of name.
pub fn successors_to(id: CompanyId) -> List<Company> {
  var others = @insurers.filter(it => it.id != id)
  locale.sort_by(edit others, it => it.name)
  others
}

// What `put_contract` would lead to.
pub fn forecast_with(contract: Contract, replacing: NamedContract?) -> Forecast {
  var trial = copy @scenario
  trial.put_contract(contract, replacing)
  forecast(Checked.of(trial), contract)
}

pub fn type_flood(flood: Cents) { @typed_flood = flood }

pub fn apply_typed_flood() {
  flood = @typed_flood.take() else return
  saving.catch_up()
  var changed = copy saving.current
  @history.change(edit changed, it => it.set_flood(flood))
  keep(changed)
}

// A whole drag, or a key that's held down, is one step to undo.
pub fn slide_flood(flood: Cents) {
  var slid = newest()
  if not @is_sliding { @history.record(slid) }
  @is_sliding = true
  slid.slide_flood(flood)
  saving.save(slid)
}

pub fn end_slide() { @is_sliding = false }

pub fn set_failed(id: CompanyId, is_failed: Bool) {
  change_as_shown(it => it.set_failed(id, is_failed))
}

pub fn restore_all() { change_as_shown(it => it.restore_all()) }

pub fn put_company(company: Company, replacing: Company?) {
  propose(it => it.put_company(company, replacing))
}

pub fn remove_company(company: Company) { propose(it => it.remove_company(company)) }

pub fn put_contract(contract: Contract, replacing: NamedContract?) {
  propose(it => it.put_contract(contract, replacing))
}

pub fn remove_contract(named: NamedContract) { propose(it => it.remove_contract(named)) }

pub fn swap_steps(buyer: CompanyId, one: Step, other: Step) {
  propose(it => it.swap_steps(buyer, one, other))
}

// Returns how many contracts changed hands.
pub fn hand_over(seller: Company, successor: CompanyId) -> Int {
  var count = 0
  propose(it => count = it.hand_over(seller, successor))
  count
}

pub fn replace_scenario(next: Checked) { change_as_shown(it => it = next) }

// `agreed` is the rival as it was when she was asked.
pub fn replace_rival(agreed: Str) {
  saving.give_up_rival(agreed)
  keep(newest())
  if saving.rival is not none { fail Refusal.missed_change }
}

pub fn undo() {
  var earlier = newest()
  if @history.undo(edit earlier) { keep(earlier) }
}

pub fn redo() {
  var later = newest()
  if @history.redo(edit later) { keep(later) }
}

// Makes a change only if the scenario would still keep every rule.
fn propose(make_change: fn(edit Scenario) fails Refusal) {
  change_as_shown(it => {
    var proposed = copy it.scenario
    make_change(edit proposed)
    it = Checked.of(proposed)
  })
}

// For a change that's about the market on her screen. In another, the same ids mean other things.
// If the closure fails, nothing changes.
fn change_as_shown(make_change: fn(edit Checked) fails Refusal) {
  shown = @market
  var changed = newest()
  if changed.market != shown { fail Refusal.missed_change }
  @history.change(edit changed, make_change)
  keep(changed)
}

// What a change starts from, with any typed flood applied.
pub fn newest() -> Checked {
  apply_typed_flood()
  saving.catch_up()
  saving.current
}

fn keep(next: Checked) {
  end_slide()
  saving.save(next)
}

// Undo would erase another tab's work, so the history ends where that begins.
pub fn forget_history() {
  end_slide()
  @history.clear()
}
