// Everything that the modeler has entered.
import ./contracts { CompanyId, Contract }
import ./market { Company, Market }
import ./money { Cents, max_cents }

pub data Scenario {
  flood: Cents,
  // The largest flood on the slider. It's kept, so that it holds still while the flood changes.
  scale: Cents,
  companies: List<Company>,
  contracts: List<Contract> = [],
  failed: List<CompanyId> = [],
} where 0 < scale and flood <= scale

// Fails if the companies and contracts break one of the market's rules.
pub fn Scenario.market(self) -> Market { Market.of(@companies, @contracts) }

// The scale changes only if the flood would be off its end, or lost at its start.
pub fn Scenario.set_flood(edit self, flood: Cents) {
  is_in_view = flood == 0 or @scale / 20 <= flood <= @scale
  self = Scenario { ..self, flood, scale: if is_in_view { @scale } else { scale_for(flood) } }
}

// The first round amount that leaves room for the flood to double.
fn scale_for(flood: Cents) -> Cents {
  for zeros in 3..14 {
    for lead in [1, 2, 5] {
      if lead * 10.pow(zeros) >= 2 * flood { return lead * 10.pow(zeros) }
    }
  }

  max_cents
}

pub fn Scenario.set_failed(edit self, id: CompanyId, is_failed: Bool) {
  @failed.retain(it => it != id)
  if is_failed { @failed.push(id) }
}
