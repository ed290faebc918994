// The scenario that's open, all that follows from it, and the ways to change it.
import storage
import extra/undo { History }
import ./examples
import ./rules/contracts { CompanyId, Contract }
import ./rules/market { Company, policyholders }
import ./rules/money { Cents }
import ./rules/scenario { Refusal, Scenario }
import ./rules/settlement { Settlement, settle }

pub var history = History<Scenario>.new(max_steps: 200)

// True while the newest step in the history is a drag of the slider that hasn't ended.
var is_sliding = false

// Undo would erase another tab's work, so the history ends where that begins.
live saved = storage.slot(
  "scenario",
  examples.river_valley(),
  from_text: read_saved,
  on.outside_change: forget_history(),
)

pub live scenario = @saved.value
pub live is_unreadable = @saved.is_unreadable
pub live market = @scenario.market() catch _ { panic("a scenario is checked before it's kept") }
pub live insurers = @market.companies.filter(it => it.id != policyholders)
pub live outcome = settle(@market, @scenario.flood, @scenario.failed)

// How the flood would settle if everyone paid.
pub live expected = settle(@market, @scenario.flood, [])

pub fn has_failed(id: CompanyId) -> Bool { @scenario.failed.has(id) }

// What `put_contract` would lead to.
pub fn outcome_with(contract: Contract, replacing: Contract?) -> Settlement {
  var trial = copy @scenario
  trial.put_contract(contract, replacing)
  settle(trial.market(), trial.flood, trial.failed)
}

pub fn set_flood(flood: Cents) { change(it => it.set_flood(flood)) }

// A whole drag is one step to undo.
pub fn slide_flood(flood: Cents) {
  @saved.read_again()
  if not @is_sliding { @history.record(@scenario) }
  @is_sliding = true
  @saved.set(Scenario { ..@scenario, flood, scale: max(flood, @scenario.scale) })
}

pub fn end_slide() { @is_sliding = false }

pub fn set_failed(id: CompanyId, is_failed: Bool) { change(it => it.set_failed(id, is_failed)) }

pub fn restore_all() { change(it => it.failed.clear()) }

pub fn put_company(company: Company, replacing: Company?) {
  propose(it => it.put_company(company, replacing))
}

pub fn remove_company(company: Company) { propose(it => it.remove_company(company)) }

pub fn put_contract(contract: Contract, replacing: Contract?) {
  propose(it => it.put_contract(contract, replacing))
}

pub fn remove_contract(contract: Contract) { propose(it => it.remove_contract(contract)) }

// `next` has to be an example, or to come from `Scenario.read`.
pub fn replace_scenario(next: Scenario) { change(it => it = next) }

pub fn undo() {
  var earlier = newest()
  if @history.undo(edit earlier) { keep(earlier) }
}

pub fn redo() {
  var later = newest()
  if @history.redo(edit later) { keep(later) }
}

// Makes a change only if the scenario would still keep every rule.
fn propose(make_change: fn(edit Scenario) fails Refusal) {
  change(it => {
    make_change(edit it)
    it.check()
  })
}

// If the closure fails, nothing changes.
fn change<E>(make_change: fn(edit Scenario) fails E) fails E {
  var changed = newest()
  @history.change(edit changed, make_change)
  keep(changed)
}

// A tab that was asleep may not have heard of another tab's changes yet.
fn newest() -> Scenario {
  @saved.read_again()
  @scenario
}

fn keep(next: Scenario) {
  end_slide()
  @saved.set(next)
}

fn forget_history() {
  end_slide()
  @history.clear()
}

fn read_saved(text: Str) -> Scenario? {
  Scenario.read(text) catch _ { return none }
}
