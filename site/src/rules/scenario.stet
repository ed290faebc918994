// Everything that the modeler has entered.
import json { Json }
import unicode
import ./contracts { CompanyId, Contract }
import ./market { Company, Malformed, Market, is_among, policyholders }
import ./money { Cents, max_cents }

pub data Scenario is Json {
  flood: Cents,
  // The largest flood on the slider. It's kept, so that it holds still while the flood changes.
  scale: Cents,
  companies: List<Company>,
  contracts: List<Contract> = [],
  failed: List<CompanyId> = [],
} where 0 < scale and flood <= scale

pub type BadName = blank | taken(Text)

pub fn Scenario.read(text: Str) -> Scenario {
  scenario = json.decode<Scenario>(text)
  scenario.check()
  scenario
}

// Fails unless the page can show this scenario.
fn Scenario.check(self) {
  _ = @market()
  check_names(@companies)
  if has_repeats(@contracts.map(it => it.id)) or has_repeats(@failed) { fail Malformed.repeated_id }
  if @failed.any(id => id == policyholders or not is_among(id, @companies)) {
    fail Malformed.unknown_company
  }
}

fn check_names(companies: [Company]) {
  var seen = Set<Text>()
  for company in companies {
    name = unicode.name_key(company.name)
    if name.is_blank() { fail BadName.blank }
    if seen.has(name) { fail BadName.taken(company.name) }
    seen.add(name)
  }
}

fn has_repeats(ids: [Int]) -> Bool { Set.of(ids).size < ids.size }

// Fails if the companies and contracts break one of the market's rules.
pub fn Scenario.market(self) -> Market { Market.of(@companies, @contracts) }

// The scale changes only if the flood would be off its end, or lost at its start.
pub fn Scenario.set_flood(edit self, flood: Cents) {
  is_in_view = flood == 0 or @scale / 20 <= flood <= @scale
  self = Scenario { ..self, flood, scale: if is_in_view { @scale } else { scale_for(flood) } }
}

// The first round amount that leaves room for the flood to double.
fn scale_for(flood: Cents) -> Cents {
  for zeros in 3..14 {
    for lead in [1, 2, 5] {
      if lead * 10.pow(zeros) >= 2 * flood { return lead * 10.pow(zeros) }
    }
  }

  max_cents
}

pub fn Scenario.set_failed(edit self, id: CompanyId, is_failed: Bool) {
  @failed.retain(it => it != id)
  if is_failed { @failed.push(id) }
}
