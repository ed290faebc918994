// A scenario that's known to keep every rule. The page shows and saves no other kind.
import json
import unicode
import ./contracts { CompanyId }
import ./market {
  Company, Malformed, Market, TooMuchCover, has_repeats, is_among, is_sound_market, policyholders,
}
import ./money { Cents }
import ./scenario { Refusal, Scenario }
import ./settlement { Settlement, is_honored_unless_failed, settle }
import ./tiers { Circle }

// Only this file can make or change one.
pub type Checked { pub readonly scenario: Scenario, pub readonly market: Market }
  claim is_sound(@scenario)
  claim is_permutation(@market.companies, @scenario.companies)
  claim @market.contracts == @scenario.contracts

pub spec fn is_sound(scenario: Scenario) -> Bool {
  is_sound_market(scenario.companies, scenario.contracts)
    and has_sound_names(scenario.companies)
    and scenario.failed.all_distinct(id => id)
    and every id in scenario.failed { id != policyholders and is_among(id, scenario.companies) }
}

pub spec fn has_sound_names(companies: [Company]) -> Bool {
  companies.all_distinct(it => unicode.name_key(it.name))
    and every company in companies { not unicode.name_key(company.name).is_blank() }
}

pub fn Checked.of(take scenario: Scenario) -> Checked {
  claim never panics
  claim terminates
  claim succeeds == is_sound(scenario)
  claim if succeeds { result.scenario == scenario }

  market = Market.of(scenario.companies, scenario.contracts) catch reason {
    fail match reason {
      Circle(circle) => Refusal.circular(circle)
      TooMuchCover(found) => Refusal.too_much_cover(found)
      Malformed(flaw) => Refusal.malformed(flaw)
    }
  }

  check_names(scenario.companies)
  if has_repeats(scenario.failed) { fail Refusal.malformed(:repeated_id) }

  if not scenario.failed.all(id => can_fail(id, scenario.companies)) {
    fail Refusal.malformed(:unknown_company)
  }

  Checked { scenario, market }
}

// An unknown field is refused, since it may be a limit that's misspelled or misplaced.
pub fn Checked.read(text: Str) -> Checked { Checked.of(json.decode_strict<Scenario>(text)) }

pub fn Checked.outcome(self) -> Settlement {
  claim result.flood == @scenario.flood
  claim every payment in result.payments { is_honored_unless_failed(payment, @scenario.failed) }

  settle(@market, @scenario.flood, @scenario.failed)
}

fn check_names(companies: [Company]) {
  claim succeeds == has_sound_names(companies)

  var seen = Set<Text>()
  for at, company in companies {
    invariant has_sound_names(companies[..at])
    invariant every key: Text {
      seen.has(key) == any earlier in 0..at { unicode.name_key(companies[earlier].name) == key }
    }

    name = unicode.name_key(company.name)
    if name.is_blank() { fail Refusal.blank_name }
    if seen.has(name) { fail Refusal.name_taken(company.name) }
    seen.add(name)
  }
}

fn can_fail(id: CompanyId, companies: [Company]) -> Bool {
  id != policyholders and is_among(id, companies)
}

pub fn Checked.set_flood(edit self, flood: Cents) {
  claim @scenario == Scenario { ..old @scenario, flood, scale: @scenario.scale }

  @scenario.set_flood(flood)
}

// Unlike `set_flood`, this never shrinks the scale, which would move the slider under her hand.
pub fn Checked.slide_flood(edit self, flood: Cents) {
  claim @scenario == Scenario { ..old @scenario, flood, scale: @scenario.scale }

  @scenario = Scenario { ..@scenario, flood, scale: max(flood, @scenario.scale) }
}

// Another tab may just have removed the company, and then there's nothing to mark.
pub fn Checked.set_failed(edit self, id: CompanyId, is_failed: Bool) {
  claim @scenario == Scenario { ..old @scenario, failed: @scenario.failed }
  claim if id != policyholders and is_among(id, @scenario.companies) {
    @scenario.failed.has(id) == is_failed
  }

  claim every other: CompanyId {
    other == id or @scenario.failed.has(other) == (old @scenario).failed.has(other)
  }

  @scenario.failed.retain(it => it != id)
  if is_failed and can_fail(id, @scenario.companies) { @scenario.failed.push(id) }
}

pub fn Checked.restore_all(edit self) {
  claim @scenario == Scenario { ..old @scenario, failed: [] }

  @scenario.failed.clear()
}
