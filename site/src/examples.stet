// Markets to start from. The companies are made up.
import ./rules/checked { Checked }
import ./rules/contracts { CompanyId, Contract, Percentage, Slice, Step, Terms }
import ./rules/market { Company, policyholders }
import ./rules/money { million }
import ./rules/scenario { Scenario }

pub table Example | title: Str {
  valley          | "A river valley"
  tower           | "A tower of slices"
  program         | "A percentage, then shared layers"
  basket          | "All eggs in one basket"
  empty           | "An empty market"
}

pub fn Example.checked(self) -> Checked {
  Checked.of(@scenario()) catch _ { panic("every example keeps the rules") }
}

fn Example.scenario(self) -> Scenario {
  match self {
    :valley => river_valley()
    :tower => tower()
    :program => shared_layers()
    :basket => one_basket()
    :empty => blank()
  }
}

// Whether some example has just these companies and contracts.
pub fn has_market_of(scenario: Scenario) -> Bool {
  Example.all
    .map(it => it.scenario())
    .any(it => it.companies == scenario.companies and it.contracts == scenario.contracts)
}

// If Atlas fails, each tier in turn is left with more than its capital.
pub fn river_valley() -> Scenario {
  var it = blank()
  riverside = company(edit it, "Riverside Mutual", 90)
  levee = company(edit it, "Levee & County", 80)
  harbor = company(edit it, "Harbor Home", 60)
  meridian = company(edit it, "Meridian Re", 150)
  northgate = company(edit it, "Northgate Re", 110)
  alpine = company(edit it, "Alpine Retro", 120)
  atlas = company(edit it, "Atlas Fund", 200)
  buy(edit it, policyholders, riverside, percentage(40))
  buy(edit it, policyholders, levee, percentage(30))
  buy(edit it, policyholders, harbor, percentage(20))
  buy(edit it, riverside, meridian, slice(40, 220))
  buy(edit it, levee, meridian, slice(100, 200))
  buy(edit it, levee, northgate, percentage(60))
  buy(edit it, harbor, northgate, slice(30, 130))
  buy(edit it, meridian, alpine, slice(60, 260))
  buy(edit it, northgate, alpine, percentage(50, up_to: 80))
  buy(edit it, northgate, atlas, slice(100, 160))
  buy(edit it, alpine, atlas, slice(70, 270))
  it
}

fn tower() -> Scenario {
  var it = Scenario { ..blank(), flood: 450 * million }
  delta = company(edit it, "Delta Mutual", 200)
  buy(edit it, policyholders, delta, slice(25, 1000))
  for (name, from, to) in [
    ("Rooftop Re", 525, 725),
    ("Third Floor Re", 325, 525),
    ("Second Floor Re", 175, 325),
    ("First Floor Re", 75, 175),
  ] {
    seller = company(edit it, name, 250)
    buy(edit it, delta, seller, slice(from, to))
  }

  it
}

// The layers see only what the percentage leaves, and 5% of the lower one found no seller.
fn shared_layers() -> Scenario {
  var it = blank()
  estuary = company(edit it, "Estuary Mutual", 150)
  quay = company(edit it, "Quay Re", 250)
  lighthouse = company(edit it, "Lighthouse Re", 160)
  ferry = company(edit it, "Ferry Re", 60)
  summit = company(edit it, "Summit Re", 180)
  buy(edit it, policyholders, estuary, percentage(90), step: 1)
  buy(edit it, estuary, quay, percentage(30), step: 1)
  buy(edit it, estuary, lighthouse, slice(50, 150, percent: 60), step: 2)
  buy(edit it, estuary, ferry, slice(50, 150, percent: 35), step: 2)
  buy(edit it, estuary, lighthouse, slice(150, 400, percent: 40), step: 2)
  buy(edit it, estuary, summit, slice(150, 400, percent: 60), step: 2)
  it
}

// An insurer spreads its risk over three reinsurers, who have all gone to the same company.
fn one_basket() -> Scenario {
  var it = blank()
  prudent = company(edit it, "Prudent Mutual", 180)
  ash = company(edit it, "Ash Re", 70)
  birch = company(edit it, "Birch Re", 90)
  cedar = company(edit it, "Cedar Re", 120)
  keystone = company(edit it, "Keystone Retro", 350)
  buy(edit it, policyholders, prudent, percentage(100))
  buy(edit it, prudent, ash, percentage(30))
  buy(edit it, prudent, birch, percentage(30))
  buy(edit it, prudent, cedar, percentage(20))
  buy(edit it, ash, keystone, slice(30, 230))
  buy(edit it, birch, keystone, percentage(80))
  buy(edit it, cedar, keystone, slice(20, 170))
  it
}

fn blank() -> Scenario {
  Scenario {
    flood: 500 * million,
    scale: 1000 * million,
    companies: [Company { id: policyholders, name: "Policyholders" }],
  }
}

// These helpers take amounts in millions of dollars.
fn company(edit scenario: Scenario, name: Str, capital: Int) -> CompanyId {
  id = scenario.companies.size
  scenario.companies.push(Company { id, name, capital: capital * million })
  id
}

fn buy(
  edit scenario: Scenario,
  buyer: CompanyId,
  seller: CompanyId,
  terms: Terms,
  step: Step? = none,
) {
  scenario.contracts.push(Contract { id: scenario.contracts.size, buyer, seller, terms, step })
}

fn percentage(percent: Int, up_to: Int? = none) -> Terms {
  :percentage(Percentage { rate: percent * 100, limit: up_to.map(it => it * million) })
}

fn slice(from: Int, to: Int, percent: Int? = none) -> Terms {
  :slice(Slice { from: from * million, to: to * million, rate: percent.map(it => it * 100) })
}
