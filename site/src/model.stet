// The scenario that's open, all that follows from it, and the ways to change it.
import ./examples
import ./rules/contracts { CompanyId }
import ./rules/money { Cents }
import ./rules/settlement { settle }

pub var scenario = examples.river_valley()

pub live market = @scenario.market() catch _ { panic("a scenario is checked before it's kept") }
pub live outcome = settle(@market, @scenario.flood, @scenario.failed)

// How the flood would settle if everyone paid.
pub live expected = settle(@market, @scenario.flood, [])

pub fn set_flood(flood: Cents) { @scenario.set_flood(flood) }

pub fn slide_flood(flood: Cents) { @scenario.flood = flood }

pub fn set_failed(id: CompanyId, is_failed: Bool) { @scenario.set_failed(id, is_failed) }

pub fn restore_all() { @scenario.failed.clear() }

pub fn has_failed(id: CompanyId) -> Bool { @scenario.failed.has(id) }
